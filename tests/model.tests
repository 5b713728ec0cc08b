// Runs a register and a checker through generated histories, beside a model that keeps every
// permit in a Map. This sees only what a user of the package would.
//
// The register and the device call the package. The judge says what the device should have got.

import cascade { Answer, Change, Checker, Exceptions, Mismatch, Status, Supplement }

// There are few permits and saved tables, so that steps often name the same one.
type Serial = Int where 0 <= it < 6
type Count = Int where 0 <= it < 6
type Lag = Int where -2 <= it <= 2
type Request = whole_table | supplement_after(Count) | from_own_count

type Step =
  | set(Serial, Status)
  | publish
  | download(u8, Request)
  | restore(u8)
  | rebuild  // The device opens the new file at once.
  | publish_later_file
  | publish_file_with_same_cutoff
  | publish_mistyped_file   // Its cutoff is years ahead, and the register carries on without it.
  | set_clock(Lag)          // The device's clock is now 24 hours and this many microseconds behind.
  | download_pair(u8, u8?)  // With a second age, the table is fetched at another time.

fn play(steps: [Step]) {
  var register = Register.new(Map(), Moment.epoch())
  var device = Device { checker: Checker.open(register.file.bytes) }
  var judge = Judge { known: register.snapshot() }

  for step in steps {
    match step {
      :set(serial, status) => register.set("P{serial}", status)
      :publish => register.publish()
      :restore(age) => register.restore(age)
      :publish_later_file => register.publish_later_file()
      :publish_file_with_same_cutoff => register.publish_file_with_same_cutoff()
      :publish_mistyped_file => register.publish_mistyped_file()
      :set_clock(micros) => device.lag = 24h + 1us * micros
      :rebuild => {
        register.rebuild(register.file.cutoff + 1us)
        device.checker = Checker.open(register.file.bytes)
        judge.known = register.snapshot()
      }
      :download(age, request) => {
        sent = register.recent(age) else continue
        judge.download(sent, request, device.download(sent, request))
      }
      :download_pair(file_age, table_age) => {
        file = (register.recent(file_age) else continue).file
        sent = register.recent(table_age else file_age) else continue
        device_time = register.file.cutoff - device.lag
        judge.pair(file, sent, device_time, device.download_pair(file, sent, device_time))
      }
    }

    judge.inspect(device.checker, register.permits)
  }
}

// ## The register

type Permit { issued: Moment, status: Status }

type File { bytes: List<u8>, cutoff: Moment }

// A table, and the register as it stood when the table was published.
type Published { bytes: List<u8>, file: File, history: List<Change>, permits: Map<Text, Permit> }

// The true time is always its file's cutoff, so time only passes when it builds a later file.
type Register {
  file: File,
  changes: Exceptions,
  history: List<Change> = [],  // What has been recorded since the cutoff
  permits: Map<Text, Permit>,
  published: List<Published> = [],
}

fn Register.new(take permits: Map<Text, Permit>, cutoff: Moment) -> Register {
  bytes = cascade.build(
    permits.filter((_, permit) => permit.status == :valid).keys(),
    permits.filter((_, permit) => permit.status == :revoked).keys(),
    cutoff,
  )

  Register { changes: Exceptions.new(bytes), file: File { bytes, cutoff }, permits }
}

// A new permit is issued exactly at the cutoff.
fn Register.set(edit self, number: Str, status: Status) {
  if @history.last_where(change => change.number == number)?.status != status {
    @history.push(Change { number, status })
  }

  @permits.get_or_insert(number, Permit { issued: @file.cutoff, status }).status = status
  @changes.record(number, status)
}

fn Register.snapshot(self) -> Published {
  Published { bytes: @changes.encode(), file: @file, history: @history, permits: @permits }
}

fn Register.publish(edit self) { @published.push(@snapshot()) }

// One of the last three tables that were published.
fn Register.recent(self, age: u8) -> Published? { @published.get(@published.size - 1 - age % 3) }

// Goes back to a recent table, if it's for the current file.
fn Register.restore(edit self, age: u8) {
  backup = @recent(age) else return
  if backup.file != @file { return }
  @changes = Exceptions.decode(backup.bytes)
  (@permits, @history) = (backup.permits, backup.history)
}

// Starts a new file, with an empty table.
fn Register.rebuild(edit self, cutoff: Moment) {
  self = Register { ..Register.new(@permits, cutoff), published: @published }
}

fn Register.publish_later_file(edit self) {
  @rebuild(@file.cutoff + 1us)
  @publish()
}

// The new table has all the changes of the old one, since the cutoff hasn't moved.
fn Register.publish_file_with_same_cutoff(edit self) {
  history = @history
  @rebuild(@file.cutoff)
  for change in history { @changes.record(change.number, change.status) }
  @history = history
  @publish()
}

fn Register.publish_mistyped_file(edit self) {
  @published.push(Register.new(@permits, @file.cutoff + 24h * 3_653).snapshot())
}

// ## The device

type Device {
  checker: Checker,
  lag: Duration = 0s,  // How far its clock is behind
}

// Gives the checker what it asked for of a published table, and returns why that was refused.
fn Device.download(edit self, sent: Published, request: Request) -> Mismatch? {
  whole = Exceptions.decode(sent.bytes)
  count = match request {
    :whole_table => {
      @checker.update(whole) catch mismatch { return mismatch }
      return none
    }
    :supplement_after(given) => given
    :from_own_count => @checker.exceptions.changes.size
  }

  arrived = Supplement.decode(whole.supplement_after(count).encode())
  @checker.apply(arrived) catch mismatch { return mismatch }
  none
}

fn Device.download_pair(edit self, file: File, sent: Published, now: Moment) -> Mismatch? {
  @checker.take_pair(file.bytes, Exceptions.decode(sent.bytes), now) catch Mismatch(mismatch) {
    return mismatch
  }

  none
}

// ## The judge

type Judge {
  known: Published,  // The last table that the checker accepted
}

fn Judge.download(edit self, sent: Published, request: Request, refusal: Mismatch?) {
  expect refusal == expected_refusal(@known, sent, request)
  if refusal is none { @known = sent }
}

fn Judge.pair(edit self, file: File, sent: Published, now: Moment, refusal: Mismatch?) {
  expect refusal == expected_pair_refusal(@known, file, sent, now)
  if refusal is none { @known = sent }
}

// Expects the checker to show the register as it stood when the known table was published.
fn Judge.inspect(self, checker: Checker, current: Map<Text, Permit>) {
  expect checker.cutoff() == @known.file.cutoff
  expect checker.exceptions.encode() == @known.bytes
  expect checker.exceptions.changes == @known.history

  // After a restore, the checker may know of a permit that the register has lost.
  for permits in [current, @known.permits] {
    for number, permit in permits {
      expect checker.check(number, permit.issued) == expected_answer(@known, number)
    }
  }
}

// A supplement that leaves no gap is judged as its whole table is.
fn expected_refusal(known: Published, sent: Published, request: Request) -> Mismatch? {
  if sent.file != known.file { return :other_file }

  (ours, theirs) = (known.history, sent.history)
  if request is :supplement_after(count) and count > ours.size and theirs.size > ours.size {
    return :gap
  }

  if theirs.first_items(ours.size) == ours { return none }
  if ours.first_items(theirs.size) == theirs { :out_of_date } else { :diverged }
}

fn expected_pair_refusal(known: Published, file: File, sent: Published, now: Moment) -> Mismatch? {
  if sent.file != file { return :other_file }
  if file.cutoff > now + 24h { return :future_cutoff }
  if file == known.file { return expected_refusal(known, sent, :whole_table) }
  if file.cutoff == known.file.cutoff { return :same_cutoff }
  if file.cutoff < known.file.cutoff { :older_file } else { none }
}

fn expected_answer(known: Published, number: Str) -> Answer {
  permit = known.permits.get(number) else return :not_covered
  if permit.status == :revoked { :revoked } else { :valid }
}

// ## Histories

test "a checker shows the register as of its newest download" (steps: List<Step>) { play(steps) }

test "an exception that agrees with the file still makes a table newer" {
  request: Request = each(:whole_table, :supplement_after(0), :from_own_count)
  before: List<Step> = [:set(0, :valid), :rebuild, :publish, :set(0, :valid), :publish]
  play(before + [:download(0, request), :download(1, request)])
}

test "a register that goes back to a backup looks late, and then diverges" {
  download = Step.download(0, each(:whole_table, :supplement_after(0), :from_own_count))
  lost: List<Step> = [:publish, :set(0, :revoked), :publish, download, :restore(1)]
  play(lost + [:publish, download, :set(1, :revoked), :publish, download, :rebuild])
}

// Generated histories seldom diverge, so this tries every way that two short ones can.
test "every supplement of a short table is judged rightly by every checker of another" {
  var histories: List<List<Step>> = [[]]
  for at in 0..1 + 4 + 16 {
    for serial in 0..2 {
      for status in Status.all { histories.push(histories[at] + [:set(serial, status)]) }
    }
  }

  lost = histories[each(0..histories.size)]
  for kept in histories {
    for count in 0..=4 {
      play(
        [Step.publish]
          + lost
          + [:publish, :download(0, :supplement_after(0)), :restore(1)]
          + kept
          + [:publish, :download(0, :supplement_after(count))]
      )
    }
  }
}

// Generated histories seldom repeat a file, so this tries every order of a few pairs.
test "pairs are judged rightly however they're lost, repeated or reordered" {
  first: List<Step> = [:set(0, :valid), :set(1, :valid), :publish_later_file]
  next: Step = each(:publish, :publish_later_file, :publish_file_with_same_cutoff)
  restored: List<Step> = each([], [:restore(1)])
  published = first + [:set(0, :revoked), :publish] + restored + [:set(1, :revoked), next]
  play(published + List.filled_by(4, _ => Step.download_pair(u8(each(0..3)), none)))
}

test "pairs are judged rightly beside a mistyped one, or on a clock that's about a day behind" {
  next: Step = each(:publish, :publish_later_file, :publish_mistyped_file)
  published: List<Step> = [:set(0, :valid), :publish_later_file, :set(0, :revoked), next]
  downloads = List.filled_by(2, _ => Step.download_pair(u8(each(0..3)), none))
  play(published + [:publish_later_file, :set_clock(each(-1..=2))] + downloads)
}
