import ./samples { numbered, twins }

fn checked_stack(valid: [Text], revoked: [Text]) -> Stack {
  stack = build(valid, revoked)
  expect valid.all(number => stack.status(number) == :valid)
  expect revoked.all(number => stack.status(number) == :revoked)
  stack
}

test "every known number gets the right answer" (register: Map<Text, Status>) {
  _ = checked_stack(
    register.filter((_, status) => status == :valid).keys(),
    register.filter((_, status) => status == :revoked).keys(),
  )
}

test "the first layer is over the smaller group, whichever that is" {
  valid_count = each(0, 1, 2, 30, 400)
  revoked_count = each(0, 1, 2, 30, 400)
  stack = checked_stack(numbered("V", valid_count), numbered("R", revoked_count))
  expect stack.smaller_group == if valid_count < revoked_count { :valid } else { :revoked }
}

test "ordinary numbers take many layers, and none is stored exactly" {
  stack = checked_stack(numbered("V", 3_000), numbered("R", 1_000))
  expect stack.layers.size > 8 and stack.exact.is_empty()
}

test "numbers that no layer can part are stored exactly, and no others are" {
  var valid = numbered("V", 500), revoked = numbered("R", each(0, 50, 1_000))
  for (left, right) in twins {
    expect fingerprint_of(left) == fingerprint_of(right)
    valid.push(left)
    revoked.push(right)
  }

  exact = checked_stack(valid, revoked).exact
  expect exact.size == 3 and twins.all(((left, right)) => exact.has(left) != exact.has(right))
}

test "a first layer that stops nothing is left out" {
  stack = checked_stack([twins[0].0], [twins[0].1])
  expect stack.layers.is_empty() and stack.exact.keys() == [twins[0].1]
}

test "a number may be repeated within its group" {
  _ = checked_stack(List.filled(100, "a") + numbered("V", 20), numbered("R", 50).repeat(each(2, 9)))
}

test "a number in both groups is refused" {
  valid = numbered("V", each(0, 500)) + ["both"]
  revoked = ["both"] + numbered("R", each(0, 100))
  expect build(valid, revoked) fails Conflict { number: "both" }
}

// A group that's split into two whole parts and a short one, with `number` at one of their ends.
fn three_parts_with(prefix: Str, number: Str) -> List<Text> {
  var numbers = numbered(prefix, 2 * part_size + 2)
  numbers[each(0, part_size - 1, part_size, 2 * part_size, numbers.size - 1)] = number
  numbers
}

test "a number in both groups is refused, whichever part it's in" {
  large = three_parts_with("L", "both")
  small = numbered("S", 100) + ["both"]
  expect build(large, small) fails Conflict { number: "both" }
  expect build(small, large) fails Conflict { number: "both" }
}

test "a number that no layer can part is stored exactly, whichever part it's in" {
  (left, right) = twins[0]
  exact = checked_stack(three_parts_with("V", left), numbered("R", 100) + [right]).exact
  expect exact.size == 1 and exact.has(left) != exact.has(right)
}

test "a number in both groups is refused when later layers are split into parts too" {
  set_time_limit(120s)
  valid = numbered("V", 2 * part_size + 1_000) + ["both"]
  revoked = numbered("R", 2 * part_size) + ["both"]
  expect build(valid, revoked) fails Conflict { number: "both" }
}
