// Keeps a checker up to date by supplements alone, and prints their sizes and times.
// An argument sets the size of the recall, which is otherwise a million.

import cascade { Checker, Exceptions, Mismatch, Supplement }

const cutoff = Moment.from_seconds(1_798_761_600)
const rounds = 10_000

// Each number is new to the table, and has 16 characters.
fn revoke_more(edit changes: Exceptions, count: Size) {
  for _ in 0..count {
    changes.record("PERMIT-{changes.changes.size.zero_pad(9)}", :revoked)
  }
}

// Returns the size of the download.
fn catch_up(edit checker: Checker, changes: Exceptions) -> Size {
  download = changes.supplement_after(checker.exceptions.changes.size).encode()
  checker.apply(Supplement.decode(download))
  download.size
}

fn check_same(checker: Checker, changes: Exceptions) {
  if checker.exceptions.encode() != changes.encode() { panic("the two tables differ") }
}

// One pass over a million changes in each round would take far longer than this allows.
fn report_time(what: Str, start: MonotonicTime) {
  elapsed = Clock.monotonic() - start
  Console.print("{rounds.with_commas()} {what} in {elapsed.ms()} ms")
  if elapsed > 3s { panic("that's too slow") }
}

fn try_month(edit checker: Checker, edit changes: Exceptions) {
  var total = 0
  for _ in 0..30 {
    revoke_more(edit changes, 500)
    total += catch_up(edit checker, changes)
  }

  Console.print("30 days of 500 changes: {total.with_commas()} bytes")
  if total > 271_920 { panic("the downloads are too large") }
  check_same(checker, changes)
}

fn try_recall(edit checker: Checker, edit changes: Exceptions, recall_size: Size) {
  start = Clock.monotonic()
  revoke_more(edit changes, recall_size)
  size = catch_up(edit checker, changes)
  Console.print(
    "A recall of {recall_size.with_commas()}: {size.with_commas()} bytes, "
      + "recorded and applied in {(Clock.monotonic() - start).ms()} ms"
  )

  if size > 18 * recall_size + 64 { panic("the download is too large") }
  check_same(checker, changes)
}

fn try_single_changes(edit checker: Checker, edit changes: Exceptions) {
  start = Clock.monotonic()
  for _ in 0..rounds {
    revoke_more(edit changes, 1)
    if catch_up(edit checker, changes) > 18 + 64 { panic("a download is too large") }
  }

  report_time("changes recorded, sent and taken one at a time", start)
  check_same(checker, changes)
}

fn refusal(edit checker: Checker, supplement: Supplement) -> Mismatch? {
  checker.apply(supplement) catch mismatch { return mismatch }
  none
}

// A short supplement is quick to refuse too, and to make from a checker's own table.
fn try_refusals(edit checker: Checker, file: [u8], edit changes: Exceptions) {
  count = changes.changes.size

  // One table stops after the first change, and the other disagrees with just that one.
  var older = Exceptions.new(file), other = Exceptions.new(file)
  revoke_more(edit older, 1)
  other.record("PERMIT-000000000", :valid)
  revoke_more(edit other, count)
  revoke_more(edit changes, 1)

  start = Clock.monotonic()
  for _ in 0..rounds {
    if refusal(edit checker, older.supplement_after(0)) != :out_of_date
        or refusal(edit checker, other.supplement_after(count)) != :diverged
        or refusal(edit checker, changes.supplement_after(count + 1)) != :gap
        or refusal(edit checker, checker.exceptions.supplement_after(count - 1)) is not none {
      panic("a supplement was judged wrongly")
    }
  }

  // Most of this time goes to freeing `other`, once.
  report_time("rounds of late, diverged, early and repeated supplements", start)
}

fn main() {
  recall_size = match Env.args() {
    [] => 1_000_000
    [given] => given.to_int() else panic("the argument has to be a number of changes")
    else => panic("there can only be one argument")
  }

  file = cascade.build(["A-1", "A-2", "A-3"], ["A-4"], cutoff)
  var checker = Checker.open(file), changes = Exceptions.new(file)
  try_month(edit checker, edit changes)
  try_recall(edit checker, edit changes, recall_size)
  try_single_changes(edit checker, edit changes)
  try_refusals(edit checker, file, edit changes)
}
