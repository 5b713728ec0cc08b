// The rules that span several calls, from the register's lists to an inspector's answer. This file
// is only here for its proofs, and makes the same calls that a user would.

import ./cascade { Checker, build }

// A file can always be opened, and gives every permit that it was built from the right answer.
pub proof fn known_permits_get_the_right_answer(
  valid: [Str],
  revoked: [Str],
  cutoff: Moment,
  issued: Moment,
) {
  require issued < cutoff
  claim if build(valid, revoked, cutoff) returns file {
    checker = Checker.open(file)
    (every number in valid { checker.check(number, issued) == :valid })
      and (every number in revoked { checker.check(number, issued) == :revoked })
  }
}

// A checker has the cutoff that `build` was given, and covers just the permits issued before it.
pub proof fn newer_permits_are_not_covered(
  valid: [Str],
  revoked: [Str],
  cutoff: Moment,
  number: Str,
  issued: Moment,
) {
  claim if build(valid, revoked, cutoff) returns file {
    checker = Checker.open(file)
    checker.cutoff() == cutoff
      and (checker.check(number, issued) == :not_covered) == (issued >= cutoff)
  }
}
