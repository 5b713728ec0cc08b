// The rules that span several calls, from the register's lists to an inspector's answer. This file
// is only here for its proofs, and makes the same calls that a user would.
//
// Each `pub` function is a rule, and the comment above it says which. A helper that only one rule
// needs comes right after it.

import leb128
import ./cascade { Answer, Change, Checker, Exceptions, Mismatch, Supplement, build }
import ./encoding { file_id_of }
import ./envelope { differs_only_at }
import ./exceptions { change_bytes, collide, last_status, with_change }

// ## Files

// A file can always be opened, and gives every permit that it was built from the right answer.
pub proof fn known_permits_get_the_right_answer(
  valid: [Str],
  revoked: [Str],
  cutoff: Moment,
  issued: Moment,
) {
  require issued < cutoff
  claim if build(valid, revoked, cutoff) returns file {
    checker = Checker.open(file)
    (every number in valid { checker.check(number, issued) == :valid })
      and (every number in revoked { checker.check(number, issued) == :revoked })
  }
}

// A checker has the cutoff that `build` was given, and covers just the permits issued before it.
pub proof fn newer_permits_are_not_covered(
  valid: [Str],
  revoked: [Str],
  cutoff: Moment,
  number: Str,
  issued: Moment,
) {
  claim if build(valid, revoked, cutoff) returns file {
    checker = Checker.open(file)
    checker.cutoff() == cutoff
      and (checker.check(number, issued) == :not_covered) == (issued >= cutoff)
  }
}

// A permit that shows only its date is checked with that day's last moment. Wherever the cutoff
// falls, it gets no wrong answer: it's not covered unless its whole day was before the cutoff.
pub proof fn dates_get_no_wrong_answer(
  valid: [Str],
  revoked: [Str],
  cutoff: Moment,
  number: Str,
  issued: Moment,
  end_of_day: Moment,
) {
  require issued <= end_of_day
  require if issued < cutoff { valid.has(number) or revoked.has(number) }
  claim if build(valid, revoked, cutoff) returns file {
    match Checker.open(file).check(number, end_of_day) {
      :valid => issued < cutoff and valid.has(number)
      :revoked => issued < cutoff and revoked.has(number)
      :not_covered => end_of_day >= cutoff
    }
  }

  if end_of_day < cutoff {
    known_permits_get_the_right_answer(valid, revoked, cutoff, end_of_day)
  }
}

// ## Tables

// A table is read back as it was written.
pub proof fn tables_read_back(sent: Exceptions) {
  claim Exceptions.decode(sent.encode()).file_id == sent.file_id
  claim Exceptions.decode(sent.encode()).changes == sent.changes
}

// A table that was started for one file is refused by a checker of another, if their ids differ.
pub fn download_for_other_file(file: [u8], other_file: [u8], history: [Change]) {
  claim if Checker.open(file) succeeds and Checker.open(other_file) succeeds {
    if file_id_of(file) == file_id_of(other_file) { succeeds } else { fails Mismatch.other_file }
  }

  var checker = Checker.open(file)
  checker.update(Exceptions.decode(published(other_file, history)))
}

// ## Supplements

// A supplement holds the changes after its start, and takes at most 64 bytes more than they do.
pub proof fn supplements_are_small(whole: Exceptions, count: Int) {
  require count >= 0

  spec rest = whole.changes[min(count, whole.changes.size)..]

  claim Supplement.decode(whole.supplement_after(count).encode()).changes == rest
  claim whole.supplement_after(count).encode().size <= rest.flat_map(change_bytes).size + 64

  // Only two other fields vary in length. One is the start.
  sizes_are_short(whole.changes.size - rest.size)

  // The other is the count of changes.
  sizes_are_short(rest.size)
}

proof fn sizes_are_short(size: Size) { claim leb128.encoding(size).size <= 9 }

// One copy of a checker downloads a table's supplement, and another gets the whole table. Unless
// there's a gap, or the history hash misses a disagreement, both fail in the same way or neither
// does, and they then save the same bytes.
pub fn supplement_acts_as_its_table(checker: Checker, whole: Exceptions, count: Int) -> Bool {
  require count >= 0
  spec start = min(count, whole.changes.size)
  spec known = checker.exceptions.changes

  claim if start <= known.size and not collide(known, whole.changes, start) { succeeds and result }

  var by_supplement = copy checker, by_table = copy checker
  var supplement_refusal: Mismatch? = none, table_refusal: Mismatch? = none
  arrived = Supplement.decode(whole.supplement_after(count).encode())
  by_supplement.apply(arrived) catch mismatch { supplement_refusal = mismatch }
  by_table.update(whole) catch mismatch { table_refusal = mismatch }

  supplement_refusal == table_refusal
    and by_supplement.exceptions.encode() == by_table.exceptions.encode()
}

// A device that asks with its own count never gets a gap, whatever table answers. If that table
// continues the device's, the device ends up with all of it.
pub fn ask_with_own_count(edit checker: Checker, whole: Exceptions) {
  spec known = old checker.exceptions

  claim if fails Mismatch(mismatch) { mismatch != :gap }
  claim if whole.file_id == known.file_id and whole.changes.starts_with(known.changes) {
    succeeds and checker.exceptions.changes == whole.changes
  }

  download = whole.supplement_after(checker.exceptions.changes.size).encode()
  checker.apply(Supplement.decode(download))
}

// ## Tables and supplements in any order

// The table as it stood once `made` changes had been made. If some are to be left out, it's that
// table's supplement instead.
pub data Download { made: Size, left_out: Size? = none }

// The register makes the changes in `history`, and publishes a table after each. A checker then
// downloads some of those or their supplements, in any order.
//
// It answers as of the newest download that left no gap, so a late one never undoes a revocation.
// Only a number in both lists can make any of this fail, so the checker is never told that it has
// diverged.
pub fn answer_after_downloads(
  valid: [Str],
  revoked: [Str],
  cutoff: Moment,
  history: [Change],
  downloads: [Download],
  number: Str,
  issued: Moment,
) -> Answer {
  require every download in downloads { download.made <= history.size }
  spec received = history[..newest(history, downloads)]

  claim fails == valid.any(each => revoked.has(each))
  claim if succeeds {
    is_right_answer(result, valid, revoked, cutoff, received, number, issued)
  }

  file = build(valid, revoked, cutoff)
  var checker = Checker.open(file)
  for at, download in downloads {
    invariant checker.exceptions.changes == recorded(history[..newest(history, downloads[..at])])

    proof later_tables_continue(history, download.made, newest(history, downloads[..at]))
    proof later_tables_continue(history, newest(history, downloads[..at]), download.made)
    whole = Exceptions.decode(published(file, history[..download.made]))
    if download.left_out is some(count) {
      arrived = Supplement.decode(whole.supplement_after(count).encode())
      checker.apply(arrived) catch :out_of_date | :gap {}
    } else {
      checker.update(whole) catch :out_of_date {}
    }
  }

  checker.check(number, issued)
}

// How many changes had been made by the newest of the downloads that left no gap.
spec fn newest(history: [Change], downloads: [Download]) -> Int {
  require every download in downloads { download.made <= history.size }
  claim every download in downloads {
    if download.left_out is none { download.made <= result }
  }

  claim result == 0 or any download in downloads { download.made == result }

  last = downloads.last() else return 0
  before = newest(history, downloads[..downloads.size - 1])
  if leaves_gap(recorded(history[..before]), recorded(history[..last.made]), last.left_out) {
    before
  } else {
    max(before, last.made)
  }
}

spec fn leaves_gap(known: [Change], whole: [Change], left_out: Size?) -> Bool {
  left_out is some(count) and min(count, whole.size) > known.size
}

proof fn later_tables_continue(history: [Change], earlier: Int, later: Int) {
  claim if 0 <= earlier <= later <= history.size {
    recorded(history[..earlier]).is_prefix_of(recorded(history[..later]))
  }
}

// ## Pairs

// A checker that has accepted a pair can't be told from a new one that was given the same file and
// table, whatever it had before. So it never answers from one file with another file's table.
pub fn pair_acts_as_a_new_checker(
  edit checker: Checker,
  file: [u8],
  its_table: Exceptions,
  now: Moment,
  number: Str,
  issued: Moment,
) -> Bool {
  claim if succeeds { result }

  checker.take_pair(file, its_table, now)
  var fresh = Checker.open(file) catch _ { return false }
  fresh.update(its_table) catch _ { return false }
  checker == fresh and checker.check(number, issued) == fresh.check(number, issued)
}

// The register builds a file, makes the changes in `history`, and publishes the two as a pair. Any
// checker with an earlier cutoff accepts that, from a day before the new cutoff on, and then
// answers from it alone.
pub fn answer_after_pair(
  edit checker: Checker,
  valid: [Str],
  revoked: [Str],
  cutoff: Moment,
  history: [Change],
  now: Moment,
  number: Str,
  issued: Moment,
) -> Answer {
  require checker.cutoff() < cutoff and cutoff - now <= 24h

  claim fails == valid.any(each => revoked.has(each))
  claim if succeeds {
    is_right_answer(result, valid, revoked, cutoff, history, number, issued)
  }

  file = build(valid, revoked, cutoff)
  proof if issued < cutoff {
    known_permits_get_the_right_answer(valid, revoked, cutoff, issued)
  }

  checker.take_pair(file, Exceptions.decode(published(file, history)), now)
  prove if last_status(history, number) is none {
    checker.check(number, issued) == Checker.open(file).check(number, issued)
  }

  checker.check(number, issued)
}

pub data Pair { file: List<u8>, its_table: Exceptions, taken_at: Moment }

// A device hands its checker any pairs in any order, and ignores the failures. Its cutoff doesn't
// move back, and is at least that of every file that came whole, with its own table, and no more
// than a day early.
pub fn take_pairs(edit checker: Checker, pairs: [Pair]) {
  claim checker.cutoff() >= (old checker).cutoff()
  claim every pair in pairs { has_reached(checker, pair) }

  // Whatever the pairs hold, they can't shut out a file that's built more than a day after them.
  claim every later: Moment {
    if later > (old checker).cutoff() and pairs.all(pair => later - pair.taken_at > 24h) {
      later > checker.cutoff()
    }
  }

  for pair in pairs {
    checker.take_pair(pair.file, pair.its_table, pair.taken_at) catch _ {}
  }
}

spec fn has_reached(checker: Checker, pair: Pair) -> Bool {
  if Checker.open(pair.file) returns opened {
    if pair.its_table.file_id == file_id_of(pair.file) and opened.cutoff() - pair.taken_at <= 24h {
      checker.cutoff() >= opened.cutoff()
    }
  }
}

// ## Damage

// A file, a table or a supplement is refused if any one of its bytes has changed.
pub proof fn damage_is_refused(bytes: [u8], damaged: [u8], at: Size) {
  require differs_only_at(bytes, damaged, at)
  claim if Checker.open(bytes) succeeds { Checker.open(damaged) fails }
  claim if Exceptions.decode(bytes) succeeds { Exceptions.decode(damaged) fails }
  claim if Supplement.decode(bytes) succeeds { Supplement.decode(damaged) fails }

  // A file is read through its envelope.
  envelope.one_wrong_byte_shows(bytes, damaged, at, :file)

  // So is a table.
  envelope.one_wrong_byte_shows(bytes, damaged, at, :exceptions)

  // And so is a supplement.
  envelope.one_wrong_byte_shows(bytes, damaged, at, :supplement)
}

// ## What several rules share

// Whether an answer is right for a file of these lists, once the changes in `history` are known.
spec fn is_right_answer(
  answer: Answer,
  valid: [Str],
  revoked: [Str],
  cutoff: Moment,
  history: [Change],
  number: Str,
  issued: Moment,
) -> Bool {
  match last_status(history, number) {
    some(:valid) => answer == :valid
    some(:revoked) => answer == :revoked
    none if issued >= cutoff => answer == :not_covered
    none => (if valid.has(number) { answer == :valid })
      and (if revoked.has(number) { answer == :revoked })
  }
}

// The table that the register publishes once it has made these changes.
fn published(file: [u8], history: [Change]) -> List<u8> {
  claim if Checker.open(file) succeeds { succeeds }
  claim if succeeds {
    Exceptions.decode(result).file_id == file_id_of(file)
      and Exceptions.decode(result).changes == recorded(history)
  }

  var changes = Exceptions.new(file)
  for at, change in history {
    invariant changes.file_id == file_id_of(file) and changes.changes == recorded(history[..at])

    changes.record(change.number, change.status)
  }

  changes.encode()
}

// What a table keeps of a history.
spec fn recorded(history: [Change]) -> [Change] {
  claim every number: Text { last_status(result, number) == last_status(history, number) }

  last = history.last() else return []
  with_change(recorded(history[..history.size - 1]), last)
}
