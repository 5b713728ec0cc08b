// Tells an offline checker exactly which issued permits have been revoked.
//
//     file = cascade.build(valid, revoked, cutoff)     // At the register
//     checker = cascade.Checker.open(file)             // On the inspector's device
//     answer = checker.check("PERMIT-1042", issued)
//
// A permit's number is any text, and is compared byte for byte.

pub module

// No download can crash a checker.
must not panic

import ./encoding { File }
import ./envelope
import ./stack

pub type Conflict = stack.Conflict
pub type Unreadable = envelope.Unreadable

pub type Answer = valid | revoked | not_covered

// Returns the file for checkers to download. Between them, the two lists have to hold every permit
// that was issued before `cutoff`. Their order doesn't matter.
pub fn build(valid: [Str], revoked: [Str], cutoff: Moment) -> List<u8> fails Conflict {
  encoding.write_file(cutoff, stack.build(valid, revoked))
}

pub type Checker { file: File }

// Reads a file that `build` made.
pub fn Checker.open(file: [u8]) -> Checker fails Unreadable {
  claim terminates

  Checker { file: encoding.read_file(file) }
}

// The file covers the permits that were issued before this.
pub fn Checker.cutoff(self) -> Moment { @file.cutoff }

// Returns the status of the permit that has this number and was issued at this time. If only the
// date is known, pass the last moment of that day.
//
// Careful: this can't spot a forgery. A number that was never issued may be called valid.
pub fn Checker.check(self, number: Str, issued: Moment) -> Answer {
  claim (result == :not_covered) == (issued >= @cutoff())
  claim never allocates
  claim terminates

  if issued >= @file.cutoff { return :not_covered }
  answer_for(@file.stack.status(number))
}

table answer_for(status: stack.Status) -> Answer {
  :valid   => :valid
  :revoked => :revoked
}
