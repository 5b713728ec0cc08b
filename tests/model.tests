// Runs a register and a checker through generated histories, beside a model that keeps every
// permit in a Map. This sees only what a user of the package would.

import cascade { Answer, Change, Checker, Exceptions, Mismatch, Status, Supplement }

// There are few permits and saved tables, so that steps often name the same one.
type Serial = Int where 0 <= it < 6
type Count = Int where 0 <= it < 6
type Request = whole_table | supplement_after(Count) | from_own_count
type Step = set(Serial, Status) | publish | download(u8, Request) | restore(u8) | rebuild

type Permit { issued: Moment, status: Status }

// A table, and the register as it stood when the table was published.
type Published { bytes: List<u8>, build: Int, history: List<Change>, register: Map<Text, Permit> }

fn file_for(register: Map<Text, Permit>, cutoff: Moment) -> List<u8> {
  cascade.build(
    register.filter((_, permit) => permit.status == :valid).keys(),
    register.filter((_, permit) => permit.status == :revoked).keys(),
    cutoff,
  )
}

fn expected_answer(known: Map<Text, Permit>, number: Str) -> Answer {
  permit = known.get(number) else return :not_covered
  if permit.status == :revoked { :revoked } else { :valid }
}

// Gives a checker what it asked for of a published table, and returns why that was refused.
fn fetch(edit checker: Checker, published: [u8], request: Request) -> Mismatch? {
  whole = Exceptions.decode(published)
  count = match request {
    :whole_table => {
      checker.update(whole) catch mismatch { return mismatch }
      return none
    }
    :supplement_after(given) => given
    :from_own_count => checker.exceptions.changes.size
  }

  arrived = Supplement.decode(whole.supplement_after(count).encode())
  checker.apply(arrived) catch mismatch { return mismatch }
  none
}

// A supplement that leaves no gap is judged as its whole table is.
fn expected_refusal(known: [Change], sent: [Change], request: Request) -> Mismatch? {
  if request is :supplement_after(count) and count > known.size and sent.size > known.size {
    return :gap
  }

  if sent.first_items(known.size) == known { return none }
  if known.first_items(sent.size) == sent { :out_of_date } else { :diverged }
}

test "a checker shows the register as of its newest download" (steps: List<Step>) { play(steps) }

test "an exception that agrees with the file still makes a table newer" {
  request: Request = each(:whole_table, :supplement_after(0), :from_own_count)
  before: List<Step> = [:set(0, :valid), :rebuild, :publish, :set(0, :valid), :publish]
  play(before + [:download(0, request), :download(1, request)])
}

test "a register that goes back to a backup looks late, and then diverges" {
  download = Step.download(0, each(:whole_table, :supplement_after(0), :from_own_count))
  lost: List<Step> = [:publish, :set(0, :revoked), :publish, download, :restore(1)]
  play(lost + [:publish, download, :set(1, :revoked), :publish, download, :rebuild])
}

// Generated histories seldom diverge, so this tries every way that two short ones can.
test "every supplement of a short table is judged rightly by every checker of another" {
  var histories: List<List<Step>> = [[]]
  for at in 0..1 + 4 + 16 {
    for serial in 0..2 {
      for status in Status.all { histories.push(histories[at] + [:set(serial, status)]) }
    }
  }

  lost = histories[each(0..histories.size)]
  for kept in histories {
    for count in 0..=4 {
      play(
        [Step.publish]
          + lost
          + [:publish, :download(0, :supplement_after(0)), :restore(1)]
          + kept
          + [:publish, :download(0, :supplement_after(count))]
      )
    }
  }
}

fn play(steps: [Step]) {
  var now = Moment.epoch(), register = Map<Text, Permit>()
  var file = file_for(register, now), changes = Exceptions.new(file), checker = Checker.open(file)
  var published = List<Published>(), build = 0
  var history = List<Change>()  // What has been recorded since the last build
  var known = Map<Text, Permit>(), known_history = List<Change>()

  for step in steps {
    match step {
      :set(serial, status) => {
        number = "P{serial}"
        if history.last_where(change => change.number == number)?.status != status {
          history.push(Change { number, status })
        }

        register.get_or_insert(number, Permit { issued: now, status }).status = status
        changes.record(number, status)
      }
      :publish => published.push(Published { bytes: changes.encode(), build, history, register })
      :download(age, request) => {
        sent = published.get(published.size - 1 - age % 3) else continue
        refusal = fetch(edit checker, sent.bytes, request)
        if sent.build != build {
          expect refusal == :other_file
        } else {
          expect refusal == expected_refusal(known_history, sent.history, request)
        }

        if refusal is none {
          expect checker.exceptions.encode() == sent.bytes
          (known, known_history) = (sent.register, sent.history)
        }

        expect checker.exceptions.changes == known_history
      }
      :restore(age) => {
        backup = published.get(published.size - 1 - age % 3) else continue
        if backup.build != build { continue }
        changes = Exceptions.decode(backup.bytes)
        (register, history) = (backup.register, backup.history)
      }
      :rebuild => {
        // The next permit is then issued exactly at the cutoff.
        now += 1us
        file = file_for(register, now)
        changes = Exceptions.new(file)
        checker = Checker.open(file)
        history.clear()
        build += 1
        (known, known_history) = (register, history)
      }
    }

    // After a restore, the checker may know of a permit that the register has lost.
    for permits in [register, known] {
      for number, permit in permits {
        expect checker.check(number, permit.issued) == expected_answer(known, number)
      }
    }
  }
}
