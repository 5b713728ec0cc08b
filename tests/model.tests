// Runs a register and a checker through generated histories, beside a model that keeps every
// permit in a Map. This sees only what a user of the package would.

import cascade { Answer, Change, Checker, Exceptions, Status }

// There are few permits and saved tables, so that steps often name the same one.
type Serial = Int where 0 <= it < 6
type Step = set(Serial, Status) | publish | download(u8) | restore(u8) | rebuild

type Permit { issued: Moment, status: Status }

// A table, and the register as it stood when the table was published.
type Published { bytes: List<u8>, build: Int, history: List<Change>, register: Map<Text, Permit> }

fn file_for(register: Map<Text, Permit>, cutoff: Moment) -> List<u8> {
  cascade.build(
    register.filter((_, permit) => permit.status == :valid).keys(),
    register.filter((_, permit) => permit.status == :revoked).keys(),
    cutoff,
  )
}

fn expected_answer(known: Map<Text, Permit>, number: Str) -> Answer {
  permit = known.get(number) else return :not_covered
  if permit.status == :revoked { :revoked } else { :valid }
}

test "a checker shows the register as of its newest download" (steps: List<Step>) { play(steps) }

test "an exception that agrees with the file still makes a table newer" {
  play([:set(0, :valid), :rebuild, :publish, :set(0, :valid), :publish, :download(0), :download(1)])
}

test "a register that goes back to a backup looks late, and then diverges" {
  lost: List<Step> = [:publish, :set(0, :revoked), :publish, :download(0), :restore(1)]
  play(lost + [:publish, :download(0), :set(1, :revoked), :publish, :download(0), :rebuild])
}

fn play(steps: [Step]) {
  var now = Moment.epoch(), register = Map<Text, Permit>()
  var file = file_for(register, now), changes = Exceptions.new(file), checker = Checker.open(file)
  var published = List<Published>(), build = 0
  var history = List<Change>()  // What has been recorded since the last build
  var known = Map<Text, Permit>(), known_history = List<Change>()

  for step in steps {
    match step {
      :set(serial, status) => {
        number = "P{serial}"
        if history.last_where(change => change.number == number)?.status != status {
          history.push(Change { number, status })
        }

        register.get_or_insert(number, Permit { issued: now, status }).status = status
        changes.record(number, status)
      }
      :publish => published.push(Published { bytes: changes.encode(), build, history, register })
      :download(age) => {
        sent = published.get(published.size - 1 - age % 3) else continue
        arrived = Exceptions.decode(sent.bytes)
        if sent.build != build {
          expect checker.update(arrived) fails :other_file
        } else if sent.history.first_items(known_history.size) == known_history {
          checker.update(arrived)
          (known, known_history) = (sent.register, sent.history)
        } else if known_history.first_items(sent.history.size) == sent.history {
          expect checker.update(arrived) fails :out_of_date
        } else {
          expect checker.update(arrived) fails :diverged
        }
      }
      :restore(age) => {
        backup = published.get(published.size - 1 - age % 3) else continue
        if backup.build != build { continue }
        changes = Exceptions.decode(backup.bytes)
        (register, history) = (backup.register, backup.history)
      }
      :rebuild => {
        // The next permit is then issued exactly at the cutoff.
        now += 1us
        file = file_for(register, now)
        changes = Exceptions.new(file)
        checker = Checker.open(file)
        history.clear()
        build += 1
        (known, known_history) = (register, history)
      }
    }

    // After a restore, the checker may know of a permit that the register has lost.
    for permits in [register, known] {
      for number, permit in permits {
        expect checker.check(number, permit.issued) == expected_answer(known, number)
      }
    }
  }
}
