// The stack of filters that tells two groups of numbers apart.
//
// Layer 0 holds the smaller group. Layer 1 holds the numbers of the larger group that layer 0 lets
// through, layer 2 holds those of the smaller group that layer 1 lets through, and so on. So the
// first layer that says no to a number gives its group. The exact set acts as a last layer that
// makes no mistakes.

must not panic

import parallel
import xxh
import ./bloom { Filter }

// How many numbers a core tests against a layer at a time.
const part_size = 1 << 14

pub type Status = valid | revoked

// A number that was given as both valid and revoked.
pub data Conflict { number: Text }

Conflict is Shown {
  fn text(self) -> Text { "permit {@number} is listed as both valid and revoked" }
}

pub data Stack {
  smaller_group: Status,
  layers: List<Filter>,
  exact: Set<Text>,  // It's empty unless the layers stopped shrinking the mistakes.
}

// Returns the status of a number that the stack was built from. Any other gets an arbitrary one.
pub fn Stack.status(self, number: Str) -> Status {
  spec stop = stop_depth(@layers, number)

  claim result
    == if stop == @layers.size and @exact.has(number) {
      @group_at(stop)
    } else {
      opposite(@group_at(stop))
    }

  fingerprint = fingerprint_of(number)
  for depth, layer in @layers {
    if not layer.may_have(fingerprint) { return opposite(@group_at(depth)) }
  }

  last_group = @group_at(@layers.size)
  if @exact.has(number) { last_group } else { opposite(last_group) }
}

// The depth of the first layer that says no to a number, or the number of layers if none does.
spec fn stop_depth(layers: [Filter], number: Str) -> Int {
  claim 0 <= result <= layers.size
  claim every depth in 0..result { layers[depth].may_have(fingerprint_of(number)) }
  claim result == layers.size or not layers[result].may_have(fingerprint_of(number))

  last = layers.last() else return 0
  stop = stop_depth(layers[..layers.size - 1], number)
  if stop == layers.size - 1 and last.may_have(fingerprint_of(number)) { stop + 1 } else { stop }
}

// Returns the group whose numbers a layer holds.
fn Stack.group_at(self, depth: Size) -> Status {
  if depth % 2 == 0 { @smaller_group } else { opposite(@smaller_group) }
}

table opposite(status: Status) -> Status {
  :valid   => :revoked
  :revoked => :valid
}

// All layers share one fingerprint, so that a check hashes its number once. No layer can part two
// numbers that have the same one, so those end up in the exact set.
fn fingerprint_of(number: Str) -> u64 { xxh.xxh64(number) }

// How many different numbers a list has.
spec fn group_size(numbers: [Str]) -> Int {
  claim 0 <= result <= numbers.size

  last = numbers.last() else return 0
  earlier = numbers[..numbers.size - 1]
  group_size(earlier) + if earlier.has(last) { 0 } else { 1 }
}

pub fn build(valid: [Str], revoked: [Str]) -> Stack fails Conflict {
  claim fails == valid.any(number => revoked.has(number))
  claim if fails conflict { valid.has(conflict.number) and revoked.has(conflict.number) }
  claim if succeeds {
    every number in valid { result.status(number) == :valid }
  }

  claim if succeeds {
    every number in revoked { result.status(number) == :revoked }
  }

  claim if succeeds { are_numbered(result.layers) }
  claim if succeeds {
    (result.smaller_group == :revoked) == (group_size(revoked) <= group_size(valid))
  }

  // The smaller group is always under this limit, so there's no need to count all of the larger.
  limit = min(valid.size, revoked.size) + 1
  distinct_valid = first_distinct(valid, limit)
  distinct_revoked = first_distinct(revoked, limit)
  if distinct_revoked.size <= distinct_valid.size {
    separate(distinct_revoked, valid, :revoked)
  } else {
    separate(distinct_valid, revoked, :valid)
  }
}

// Returns the numbers without their repeats, and stops once it has `limit` of them.
fn first_distinct(numbers: [Str], limit: Size) -> List<Str> {
  from numbers
  claim result.size == min(group_size(numbers), limit)
  claim every number in result { numbers.has(number) }
  claim if result.size < limit {
    every number in numbers { result.has(number) }
  }

  var seen = Set<Str>()
  seen.reserve(min(numbers.size, limit))
  for at, number in numbers {
    invariant seen.size <= limit and seen.size == group_size(numbers[..at])
    invariant every other: Text { seen.has(other) == numbers[..at].has(other) }

    if seen.size == limit { break }
    seen.add(number)
  }

  seen.into_list()
}

fn separate(smaller: [Str], larger: [Str], smaller_group: Status) -> Stack fails Conflict {
  claim if fails conflict { smaller.has(conflict.number) and larger.has(conflict.number) }
  claim if succeeds {
    every number in smaller { result.status(number) == smaller_group }
  }

  claim if succeeds {
    every number in larger { result.status(number) == opposite(smaller_group) }
  }

  claim if succeeds {
    are_numbered(result.layers) and result.smaller_group == smaller_group
  }

  claim terminates

  // Each layer has to say yes to `members`, and should say no to `others`. After the first layer,
  // those are the members of the one before. The larger group is never copied.
  var layers = List<Filter>(), members = copy smaller, previous = List<Str>()
  loop {
    decreases members.size + if layers.is_empty() { larger.size } else { previous.size }

    spec to_stop = if layers.is_empty() { larger } else { previous[..] }
    spec is_smallers_turn = layers.size % 2 == 0

    invariant is_sorted_out(
      smaller,
      0,
      layers,
      if is_smallers_turn { members[..] } else { to_stop },
    )
    invariant is_sorted_out(larger, 1, layers, if is_smallers_turn { to_stop } else { members[..] })

    if members.is_empty() { return Stack { smaller_group, layers, exact: Set() } }
    others = if layers.is_empty() { larger } else { previous[..] }
    layer = layer_over(members, layers.size, others.size)
    var mistakes = mistakes_of(layer, others)
    if mistakes.size >= others.size {
      return Stack { smaller_group, layers, exact: exact_set(members, others) }
    }

    // Only the larger group's list can have repeats, and they mustn't swell the later layers.
    if layers.is_empty() { mistakes = Set.of(mistakes).into_list() }
    layers.push(layer)
    previous = replace(edit members, mistakes)
  }
}

// Whether `left` comes from a group, and a layer of the other group stops all the rest of it. The
// group's own layers are every second one, from `first_depth` on.
spec fn is_sorted_out(group: [Str], first_depth: Int, layers: [Filter], left: [Str]) -> Bool {
  (every number in left { group.has(number) }) and every number in group {
    stop = stop_depth(layers, number)
    if stop == layers.size { left.has(number) } else { stop % 2 != first_depth }
  }
}

// A file doesn't store a layer's depth, so that has to be its position.
pub spec fn are_numbered(layers: [Filter]) -> Bool {
  every depth, layer in layers { layer.depth == depth }
}

fn layer_over(members: [Str], depth: Size, other_count: Size) -> Filter {
  claim every member in members { result.may_have(fingerprint_of(member)) }
  claim result.depth == depth

  var layer = Filter.new(depth, members.size, other_count)
  for member in members { layer.add(fingerprint_of(member)) }
  layer
}

// Returns the numbers that a layer lets through, using all cores.
fn mistakes_of(layer: Filter, others: [Str]) -> List<Str> {
  from others
  claim result == others.filter(number => layer.may_have(fingerprint_of(number)))

  parts = parallel.filled_by(others.size.ceil_div(part_size), part => {
    layer.matches(others.chunk_up_to(part, part_size), fingerprint_of)
  })

  // No number is lost or repeated where two parts meet.
  prove every count in 0..=parts.size {
    done = others[..min(count * part_size, others.size)]
    parts[..count].flat_map(part => part)
      == done.filter(number => layer.may_have(fingerprint_of(number)))
  }

  parts.flatten()
}

// A number that's in both groups gets through every layer, so this is the only place to look.
fn exact_set(members: [Str], others: [Str]) -> Set<Text> fails Conflict {
  claim if fails conflict { members.has(conflict.number) and others.has(conflict.number) }
  claim if succeeds {
    every number in members { result.has(number) }
  }

  claim if succeeds {
    every number in others { not result.has(number) }
  }

  // Sorting keeps the order of the input from showing in the file.
  var exact = Set<Text>()
  for number in members.sorted() { exact.add(number) }

  for number in others {
    if exact.has(number) { fail Conflict { number } }
  }

  exact
}
