// Tells an offline checker exactly which issued permits have been revoked.
//
//     file = cascade.build(valid, revoked, cutoff)     // At the register
//     checker = cascade.Checker.open(file)             // On the inspector's device
//     answer = checker.check("PERMIT-1042", issued)
//
//     checker.update(cascade.Exceptions.decode(bytes)) // The changes since the file was built
//     checker.apply(cascade.Supplement.decode(more))   // Just the changes that it lacks
//     checker.take_pair(next_file, its_table, now)     // A file and its table, in one step
//
// A permit's number is any text, and is compared byte for byte.

pub module

// No download can crash a checker.
must not panic

import ./encoding { File, file_id_of }
import ./envelope
import ./exceptions { collide, last_status }
import ./stack

pub type Status = stack.Status
pub type Exceptions = exceptions.Exceptions
pub type Supplement = exceptions.Supplement
pub type Change = exceptions.Change
pub type Conflict = stack.Conflict
pub type Unreadable = envelope.Unreadable

pub type Answer = valid | revoked | not_covered

// ## Building a file, and checking permits

// Returns the file for checkers to download. Between them, the two lists have to hold every permit
// that was issued before `cutoff`. Their order doesn't matter.
pub fn build(valid: [Str], revoked: [Str], cutoff: Moment) -> List<u8> fails Conflict {
  // A register is refused only if it has a number in both lists, and that number is named.
  claim fails == valid.any(number => revoked.has(number))
  claim if fails conflict { valid.has(conflict.number) and revoked.has(conflict.number) }
  claim terminates

  encoding.write_file(cutoff, stack.build(valid, revoked))
}

pub type Checker { file: File, pub readonly exceptions: Exceptions }
  claim @exceptions.file_id == @file.id

// Reads a file that `build` made. The checker starts with no exceptions.
//
// Careful: this takes any cutoff, even one that's years in the future.
pub fn Checker.open(bytes: [u8]) -> Checker fails Unreadable {
  claim if succeeds { result.exceptions.changes.is_empty() }
  claim if succeeds { result.exceptions.file_id == file_id_of(bytes) }
  claim terminates

  file = encoding.read_file(bytes)
  Checker { exceptions: exceptions.empty(file.id), file }
}

// The file covers the permits that were issued before this.
pub fn Checker.cutoff(self) -> Moment { @file.cutoff }

// Returns the status of the permit that has this number and was issued at this time. If only the
// date is known, pass the last moment of that day.
//
// Careful: this can't spot a forgery. A number that was never issued may be called valid.
pub fn Checker.check(self, number: Str, issued: Moment) -> Answer {
  spec changed_to = last_status(@exceptions.changes, number)

  claim if changed_to == :valid { result == :valid }
  claim if changed_to == :revoked { result == :revoked }
  claim (result == :not_covered) == (changed_to is none and issued >= @cutoff())
  claim if changed_to is none and issued < @cutoff() {
    (result == :revoked) == (@file.stack.status(number) == :revoked)
  }

  claim never allocates
  claim terminates

  if @exceptions.status(number) is some(status) { return answer_for(status) }
  if issued >= @file.cutoff { return :not_covered }
  answer_for(@file.stack.status(number))
}

table answer_for(status: Status) -> Answer {
  :valid   => :valid
  :revoked => :revoked
}

// ## Keeping a checker up to date

// Why a checker refused a table, a supplement or a pair. A refusal changes nothing, and README.md
// says what a device does about each.
pub type Mismatch =
  // The table or supplement wasn't made for the checker's file, or for the file in its pair.
  | other_file
  // The table has just the first few of the checker's changes, or none, so it's safe to ignore.
  | out_of_date
  // The table and the checker's have different changes at some position, so a new file is needed.
  | diverged
  // The supplement starts after more changes than the checker has.
  | gap
  // The pair's file has an earlier cutoff than the checker's.
  | older_file
  // The pair's file differs from the checker's but has its cutoff, so they can't be put in order.
  | same_cutoff
  // The pair's cutoff is over 24 hours after the time given, so the file or the clock is wrong.
  | future_cutoff

Mismatch is Shown {
  fn text(self) -> Text {
    match self {
      :other_file => "the exception table was made for another file"
      :out_of_date => "the exception table is older than the one that the checker has"
      :diverged =>
        "the exception table disagrees with the one that the checker has, so a new file is needed"
      :gap => "the supplement starts after changes that the checker doesn't have"
      :older_file => "the file is older than the one that the checker has"
      :same_cutoff =>
        "the file differs from the checker's but has the same cutoff, so a new file is needed"
      :future_cutoff => "the file's cutoff is in the future"
    }
  }
}

// Takes a later exception table for the same file. It's fine to skip tables, or to repeat the last.
pub fn Checker.update(edit self, take later: Exceptions) fails Mismatch {
  claim succeeds
    == (later.file_id == @file.id and later.changes.starts_with(old @exceptions.changes))
  claim if succeeds {
    identical(@exceptions, later) and identical(@file, old @file)
  }

  claim if fails { identical(self, old self) }

  spec known = old @exceptions.changes

  claim (fails :other_file) == (later.file_id != @file.id)

  // A table has diverged just when the two have different changes at some position.
  claim (fails :diverged)
    == (later.file_id == @file.id
      and any at in 0..min(known.size, later.changes.size) { later.changes[at] != known[at] })

  // Devices ignore this failure, so the table mustn't hold anything new.
  claim if fails :out_of_date {
    later.changes.size < known.size and known.starts_with(later.changes)
  }

  claim if fails mismatch { mismatch is :other_file | :out_of_date | :diverged }

  if later.file_id != @file.id { fail :other_file }
  fail_unless_continued(@exceptions.changes, later.changes)
  @exceptions = later
}

// Takes the end of a later table, and does what `update` would with the whole of it. It may overlap
// the checker's changes, but can't start after them.
pub fn Checker.apply(edit self, supplement: Supplement) fails Mismatch {
  spec known = old @exceptions.changes

  claim (fails :other_file) == (supplement.file_id != @file.id)
  claim (fails :gap) == (supplement.file_id == @file.id and supplement.start > known.size)
  claim every whole: Exceptions {
    if supplement.is_end_of(whole)
        and supplement.file_id == @file.id
        and supplement.start <= known.size
        and not collide(known, whole.changes, supplement.start) {
      if whole.changes.starts_with(known) {
        succeeds and @exceptions.changes == whole.changes
      } else if known.starts_with(whole.changes) {
        fails :out_of_date
      } else {
        fails :diverged
      }
    }
  }

  // Even if the history hash misses a disagreement, the checker loses nothing that it had.
  claim @exceptions.changes.starts_with(known) and identical(@file, old @file)
  claim if fails { identical(self, old self) }
  claim if fails mismatch { mismatch is :other_file | :out_of_date | :diverged | :gap }
  claim terminates

  start = supplement.start
  if supplement.file_id != @file.id { fail :other_file }
  if start > @exceptions.changes.size { fail :gap }
  if supplement.checksum_before != @exceptions.hash_before(start) { fail :diverged }
  fail_unless_continued(@exceptions.changes[start..], supplement.changes)

  overlap = @exceptions.changes.size - start
  @exceptions.record_all(supplement.changes[overlap..])
}

// Fails unless `later` begins with all of `known`, since it could otherwise undo a revocation.
fn fail_unless_continued(known: [Change], later: [Change]) fails Mismatch {
  if later.starts_with(known) { return }
  if known.starts_with(later) { fail :out_of_date }
  fail :diverged
}

// How far a pair's cutoff may be ahead of the device's time. A checker's cutoff never moves back,
// so one that's mistyped as years ahead would shut out every real file. The margin allows for a
// clock that's a little behind.
//
// The claims give the figure themselves, so that they'd fail if this were changed by mistake.
const max_cutoff_lead = 24h

// Takes a file and its whole table together. A file with a later cutoff replaces all that the
// checker has. With the checker's own file, this does what `update` would with the table. `now`
// is the device's present time, and a cutoff that's more than 24 hours after it is refused.
pub fn Checker.take_pair(edit self, bytes: [u8], take its_table: Exceptions, now: Moment)
    fails Unreadable | Mismatch {
  spec known = old @exceptions.changes

  claim if Checker.open(bytes) fails unreadable { fails Unreadable(same) and same == unreadable }
  claim if Checker.open(bytes) returns opened {
    if its_table.file_id != file_id_of(bytes) {
      fails Mismatch.other_file
    } else if opened.cutoff() - now > 24h {
      fails Mismatch.future_cutoff
    } else if opened.cutoff() < (old self).cutoff() {
      fails Mismatch.older_file
    } else if opened.cutoff() > (old self).cutoff() {
      succeeds and identical(@file, opened.file) and identical(@exceptions, its_table)
    } else if opened.file != old @file {
      fails Mismatch.same_cutoff
    } else if its_table.changes.starts_with(known) {
      succeeds and @file == opened.file and identical(@exceptions, its_table)
    } else if known.starts_with(its_table.changes) {
      fails Mismatch.out_of_date
    } else {
      fails Mismatch.diverged
    }
  }

  // Even if the order above is wrong, no accepted pair leaves the cutoff over a day ahead.
  claim if succeeds { @cutoff() - now <= 24h }

  // The cutoff never moves back, and until it moves on, the checker loses nothing that it had.
  claim @cutoff() > (old self).cutoff()
    or (identical(@file, old @file) and @exceptions.changes.starts_with(known))
  claim if fails { identical(self, old self) }
  claim terminates

  file = encoding.read_file(bytes)
  if its_table.file_id != file.id { fail Mismatch.other_file }
  if file.cutoff - now > max_cutoff_lead { fail Mismatch.future_cutoff }
  if file.cutoff < @file.cutoff { fail Mismatch.older_file }

  if file.cutoff > @file.cutoff {
    self = Checker { file, exceptions: its_table }
  } else if file == @file {
    // Starting afresh would let a pair that arrives late undo a revocation.
    @update(its_table)
  } else {
    fail Mismatch.same_cutoff
  }
}
