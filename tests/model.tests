// Runs a register and a checker through generated histories, beside a model that keeps every
// permit in a Map. This sees only what a user of the package would.

import cascade { Answer, Change, Checker, Exceptions, Mismatch, Status, Supplement }

// There are few permits and saved tables, so that steps often name the same one.
type Serial = Int where 0 <= it < 6
type Count = Int where 0 <= it < 6
type Lag = Int where -2 <= it <= 2
type Request = whole_table | supplement_after(Count) | from_own_count

type Step =
  | set(Serial, Status)
  | publish
  | download(u8, Request)
  | restore(u8)
  | rebuild  // The device opens the new file at once.
  | publish_later_file
  | publish_file_with_same_cutoff
  | publish_mistyped_file   // Its cutoff is years ahead, and the register carries on without it.
  | set_clock(Lag)          // The device's clock is now 24 hours and this many microseconds behind.
  | download_pair(u8, u8?)  // With a second age, the table is fetched at another time.

type Permit { issued: Moment, status: Status }

type File { bytes: List<u8>, cutoff: Moment }

// A table, and the register as it stood when the table was published.
type Published { bytes: List<u8>, file: File, history: List<Change>, register: Map<Text, Permit> }

fn file_for(register: Map<Text, Permit>, cutoff: Moment) -> File {
  bytes = cascade.build(
    register.filter((_, permit) => permit.status == :valid).keys(),
    register.filter((_, permit) => permit.status == :revoked).keys(),
    cutoff,
  )

  File { bytes, cutoff }
}

fn expected_answer(known: Map<Text, Permit>, number: Str) -> Answer {
  permit = known.get(number) else return :not_covered
  if permit.status == :revoked { :revoked } else { :valid }
}

// Gives a checker what it asked for of a published table, and returns why that was refused.
fn fetch(edit checker: Checker, published: [u8], request: Request) -> Mismatch? {
  whole = Exceptions.decode(published)
  count = match request {
    :whole_table => {
      checker.update(whole) catch mismatch { return mismatch }
      return none
    }
    :supplement_after(given) => given
    :from_own_count => checker.exceptions.changes.size
  }

  arrived = Supplement.decode(whole.supplement_after(count).encode())
  checker.apply(arrived) catch mismatch { return mismatch }
  none
}

// A supplement that leaves no gap is judged as its whole table is.
fn expected_refusal(known: [Change], sent: [Change], request: Request) -> Mismatch? {
  if request is :supplement_after(count) and count > known.size and sent.size > known.size {
    return :gap
  }

  if sent.first_items(known.size) == known { return none }
  if known.first_items(sent.size) == sent { :out_of_date } else { :diverged }
}

fn fetch_pair(edit checker: Checker, file: File, sent: Published, now: Moment) -> Mismatch? {
  checker.take_pair(file.bytes, Exceptions.decode(sent.bytes), now) catch Mismatch(mismatch) {
    return mismatch
  }

  none
}

fn expected_pair_refusal(known: Published, file: File, sent: Published, now: Moment) -> Mismatch? {
  if sent.file != file { return :other_file }
  if file.cutoff > now + 24h { return :future_cutoff }
  if file == known.file {
    return expected_refusal(known.history, sent.history, :whole_table)
  }

  if file.cutoff == known.file.cutoff { return :same_cutoff }
  if file.cutoff < known.file.cutoff { :older_file } else { none }
}

test "a checker shows the register as of its newest download" (steps: List<Step>) { play(steps) }

test "an exception that agrees with the file still makes a table newer" {
  request: Request = each(:whole_table, :supplement_after(0), :from_own_count)
  before: List<Step> = [:set(0, :valid), :rebuild, :publish, :set(0, :valid), :publish]
  play(before + [:download(0, request), :download(1, request)])
}

test "a register that goes back to a backup looks late, and then diverges" {
  download = Step.download(0, each(:whole_table, :supplement_after(0), :from_own_count))
  lost: List<Step> = [:publish, :set(0, :revoked), :publish, download, :restore(1)]
  play(lost + [:publish, download, :set(1, :revoked), :publish, download, :rebuild])
}

// Generated histories seldom diverge, so this tries every way that two short ones can.
test "every supplement of a short table is judged rightly by every checker of another" {
  var histories: List<List<Step>> = [[]]
  for at in 0..1 + 4 + 16 {
    for serial in 0..2 {
      for status in Status.all { histories.push(histories[at] + [:set(serial, status)]) }
    }
  }

  lost = histories[each(0..histories.size)]
  for kept in histories {
    for count in 0..=4 {
      play(
        [Step.publish]
          + lost
          + [:publish, :download(0, :supplement_after(0)), :restore(1)]
          + kept
          + [:publish, :download(0, :supplement_after(count))]
      )
    }
  }
}

// Generated histories seldom repeat a file, so this tries every order of a few pairs.
test "pairs are judged rightly however they're lost, repeated or reordered" {
  first: List<Step> = [:set(0, :valid), :set(1, :valid), :publish_later_file]
  next: Step = each(:publish, :publish_later_file, :publish_file_with_same_cutoff)
  restored: List<Step> = each([], [:restore(1)])
  published = first + [:set(0, :revoked), :publish] + restored + [:set(1, :revoked), next]
  play(published + List.filled_by(4, _ => Step.download_pair(u8(each(0..3)), none)))
}

test "pairs are judged rightly beside a mistyped one, or on a clock that's about a day behind" {
  next: Step = each(:publish, :publish_later_file, :publish_mistyped_file)
  published: List<Step> = [:set(0, :valid), :publish_later_file, :set(0, :revoked), next]
  downloads = List.filled_by(2, _ => Step.download_pair(u8(each(0..3)), none))
  play(published + [:publish_later_file, :set_clock(each(-1..=2))] + downloads)
}

// One of the last three tables that were published.
fn recent(published: [Published], age: u8) -> read Published? {
  published.get(published.size - 1 - age % 3)
}

type Register {
  file: File,
  changes: Exceptions,
  history: List<Change> = [],  // What has been recorded since the cutoff
  permits: Map<Text, Permit>,
}

fn Register.new(take permits: Map<Text, Permit>, cutoff: Moment) -> Register {
  file = file_for(permits, cutoff)
  Register { changes: Exceptions.new(file.bytes), file, permits }
}

fn Register.publish(self) -> Published {
  Published { bytes: @changes.encode(), file: @file, history: @history, register: @permits }
}

fn play(steps: [Step]) {
  var register = Register.new(Map(), Moment.epoch()), published = List<Published>()
  var checker = Checker.open(register.file.bytes), known = register.publish(), lag = 0s

  for step in steps {
    // Each permit is issued exactly at the cutoff.
    now = register.file.cutoff
    match step {
      :set(serial, status) => {
        number = "P{serial}"
        if register.history.last_where(change => change.number == number)?.status != status {
          register.history.push(Change { number, status })
        }

        register.permits.get_or_insert(number, Permit { issued: now, status }).status = status
        register.changes.record(number, status)
      }
      :publish => published.push(register.publish())
      :download(age, request) => {
        sent = recent(published, age) else continue
        refusal = fetch(edit checker, sent.bytes, request)
        if sent.file != known.file {
          expect refusal == :other_file
        } else {
          expect refusal == expected_refusal(known.history, sent.history, request)
        }

        if refusal is none { known = sent }
      }
      :restore(age) => {
        backup = recent(published, age) else continue
        if backup.file != register.file { continue }
        register.changes = Exceptions.decode(backup.bytes)
        (register.permits, register.history) = (backup.register, backup.history)
      }
      :rebuild => {
        register = Register.new(register.permits, now + 1us)
        checker = Checker.open(register.file.bytes)
        known = register.publish()
      }
      :publish_later_file => {
        register = Register.new(register.permits, now + 1us)
        published.push(register.publish())
      }
      :publish_file_with_same_cutoff => {
        register = Register { ..Register.new(register.permits, now), history: register.history }
        for change in register.history { register.changes.record(change.number, change.status) }
        published.push(register.publish())
      }
      :publish_mistyped_file =>
        published.push(Register.new(register.permits, now + 24h * 3_653).publish())
      :set_clock(micros) => lag = 24h + 1us * micros
      :download_pair(file_age, table_age) => {
        file = (recent(published, file_age) else continue).file
        sent = recent(published, table_age else file_age) else continue
        refusal = fetch_pair(edit checker, file, sent, now - lag)
        expect refusal == expected_pair_refusal(known, file, sent, now - lag)
        if refusal is none { known = sent }
      }
    }

    expect checker.cutoff() == known.file.cutoff
    expect checker.exceptions.encode() == known.bytes
    expect checker.exceptions.changes == known.history

    // After a restore, the checker may know of a permit that the register has lost.
    for permits in [register.permits, known.register] {
      for number, permit in permits {
        expect checker.check(number, permit.issued) == expected_answer(known.register, number)
      }
    }
  }
}
