// Building a file, and checking permits against it alone. Tables, supplements, pairs, formats and
// failures' texts each have a file in tests/, and what they all share is in helpers.tests.

import ./helpers { dec_31, jan_1, january_file }
import ./samples { numbered, twins }

type Count = Int where 1 <= it <= 300
type Doublings = Int where 0 <= it <= 6

// Makes a list 2^doublings times as long, by repeating its first few numbers.
fn with_repeats(numbers: [Text], repeated: Count, doublings: Doublings) -> List<Text> {
  List.filled_by(numbers.size << doublings, at => {
    numbers[if at < numbers.size { at } else { at % min(repeated, numbers.size) }]
  })
}

// ## Files

test "every known permit gets the right answer from the file" {
  valid = numbered("V", each(0, 40, 600)) + [twins[0].0, "", "Straße 7"]
  revoked = numbered("R", each(0, 40, 600)) + [twins[0].1, "v1", "V1 "]
  checker = Checker.open(build(valid, revoked, jan_1))
  expect valid.all(number => checker.check(number, dec_31) == :valid)
  expect revoked.all(number => checker.check(number, dec_31) == :revoked)
}

test "a permit issued at the cutoff or later isn't covered" (number: Text) {
  checker = Checker.open(january_file())
  expect checker.cutoff() == jan_1
  expect checker.check("A-4", jan_1 - 1us) == :revoked
  expect checker.check(number, jan_1) == :not_covered
  expect checker.check(number, jan_1 + 24h * 365_000) == :not_covered
}

test "an empty register makes a file" {
  expect Checker.open(build([], [], jan_1)).check("A-1", jan_1) == :not_covered
}

test "a permit that's in both lists is named" {
  expect build(["A-1", "A-2"], ["A-2"], jan_1) fails Conflict { number: "A-2" }
}

test "the order of the lists doesn't show in the file" {
  valid = numbered("V", 300) + twins.map(pair => pair.0)
  revoked = numbered("R", 50) + twins.map(pair => pair.1)
  expect build(valid, revoked, jan_1) == build(valid.reversed(), revoked.reversed(), jan_1)
}

test "a rebuild with the same cutoff can give the same file, even from other lists" {
  expect build(["A-1", "A-2"], ["A-4"], jan_1) == january_file()
}

// ## Repeated numbers

test "a revoked list that its repeats make the longer one still gives a small file" {
  valid = numbered("V", 1_000)
  revoked = [each("R0", "R1", "R2")]
  expect build(valid, revoked.repeat(1_100), jan_1).size == build(valid, revoked, jan_1).size
}

test "repeats in the smaller group don't change the file" (
  count: Count,
  extra: Count,
  repeated: Count,
  doublings: Doublings,
) {
  (few, many) = (numbered("S", count), numbered("L", count + extra))
  longer = with_repeats(few, repeated, doublings)
  expect build(many, longer, jan_1) == build(many, few, jan_1)
  expect build(longer, many, jan_1) == build(few, many, jan_1)
}

test "repeats in the larger group cost little" (repeated: Count, doublings: Doublings) {
  // A twin gets through every layer, so it's the costliest number to repeat.
  few = [twins[0].0] + numbered("S", 400)
  many = [twins[0].1] + numbered("L", 500)
  longer = with_repeats(many, repeated, doublings)

  // Each doubling may add a bit and a half for each number of the smaller group.
  allowance = doublings * few.size * 3 / 16
  expect build(longer, few, jan_1).size <= build(many, few, jan_1).size + allowance
  expect build(few, longer, jan_1).size <= build(few, many, jan_1).size + allowance
}
