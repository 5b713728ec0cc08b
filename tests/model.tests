// Runs a register and a checker through generated histories, beside a model that keeps every
// permit in a Map. This sees only what a user of the package would.

import cascade { Answer, Checker, Exceptions, Status }

// There are few permits and saved tables, so that steps often name the same one.
type Serial = Int where 0 <= it < 6
type Step = set(Serial, Status) | publish | download(u8) | rebuild

type Permit { issued: Moment, status: Status }

// A table, and the register as it stood when the table was published.
type Published { bytes: List<u8>, build: Int, change_count: Int, register: Map<Text, Permit> }

fn file_for(register: Map<Text, Permit>, cutoff: Moment) -> List<u8> {
  cascade.build(
    register.filter((_, permit) => permit.status == :valid).keys(),
    register.filter((_, permit) => permit.status == :revoked).keys(),
    cutoff,
  )
}

fn expected_answer(known: Map<Text, Permit>, number: Str) -> Answer {
  permit = known.get(number) else return :not_covered
  if permit.status == :revoked { :revoked } else { :valid }
}

test "a checker shows the register as of its newest download" (steps: List<Step>) { play(steps) }

test "an exception that agrees with the file still makes a table newer" {
  play([:set(0, :valid), :rebuild, :publish, :set(0, :valid), :publish, :download(0), :download(1)])
}

fn play(steps: [Step]) {
  var now = Moment.epoch(), register = Map<Text, Permit>()
  var file = file_for(register, now), changes = Exceptions.new(file), checker = Checker.open(file)
  var published = List<Published>(), build = 0, change_count = 0
  var recorded = Map<Text, Status>()  // What has been recorded since the last build
  var known = Map<Text, Permit>(), known_count = 0

  for step in steps {
    match step {
      :set(serial, status) => {
        number = "P{serial}"
        if recorded.get(number) != status { change_count += 1 }
        recorded[number] = status
        register.get_or_insert(number, Permit { issued: now, status }).status = status
        changes.record(number, status)
      }
      :publish =>
        published.push(Published { bytes: changes.encode(), build, change_count, register })
      :download(age) => {
        sent = published.get(published.size - 1 - age % 3) else continue
        arrived = Exceptions.decode(sent.bytes)
        if sent.build != build {
          expect checker.update(arrived) fails :other_file
        } else if sent.change_count < known_count {
          expect checker.update(arrived) fails :out_of_date
        } else {
          checker.update(arrived)
          (known, known_count) = (sent.register, sent.change_count)
        }
      }
      :rebuild => {
        // The next permit is then issued exactly at the cutoff.
        now += 1us
        file = file_for(register, now)
        changes = Exceptions.new(file)
        checker = Checker.open(file)
        recorded.clear()
        build += 1
        (known, known_count) = (register, change_count)
      }
    }

    for number, permit in register {
      expect checker.check(number, permit.issued) == expected_answer(known, number)
    }
  }
}
