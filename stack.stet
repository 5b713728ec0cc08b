// The stack of filters that tells two groups of numbers apart.
//
// Layer 0 holds the smaller group. Layer 1 holds the numbers of the larger group that layer 0 lets
// through, layer 2 holds those of the smaller group that layer 1 lets through, and so on. So the
// first layer that says no to a number gives its group. The exact set acts as a last layer that
// makes no mistakes.

must not panic

import parallel
import xxh
import ./bloom { Filter }

// How many numbers a core tests against a layer at a time.
const part_size = 1 << 14

pub type Status = valid | revoked

// A number that was given as both valid and revoked.
pub data Conflict { number: Text }

Conflict is Shown {
  fn text(self) -> Text { "permit {@number} is listed as both valid and revoked" }
}

pub data Stack {
  smaller_group: Status,
  layers: List<Filter>,
  exact: Set<Text>,  // It's empty unless the layers stopped shrinking the mistakes.
}

// Returns the status of a number that the stack was built from. Any other gets an arbitrary one.
pub fn Stack.status(self, number: Str) -> Status {
  fingerprint = fingerprint_of(number)
  for depth, layer in @layers {
    if not layer.may_have(fingerprint) { return opposite(@group_at(depth)) }
  }

  last_group = @group_at(@layers.size)
  if @exact.has(number) { last_group } else { opposite(last_group) }
}

// Returns the group whose numbers a layer holds.
fn Stack.group_at(self, depth: Size) -> Status {
  if depth % 2 == 0 { @smaller_group } else { opposite(@smaller_group) }
}

table opposite(status: Status) -> Status {
  :valid   => :revoked
  :revoked => :valid
}

// All layers share one fingerprint, so that a check hashes its number once. No layer can part two
// numbers that have the same one, so those end up in the exact set.
fn fingerprint_of(number: Str) -> u64 { xxh.xxh64(number) }

pub fn build(valid: [Str], revoked: [Str]) -> Stack fails Conflict {
  tested claim fails == Set.of(valid).has_any(Set.of(revoked))
  tested claim if succeeds { valid.all(number => result.status(number) == :valid) }
  tested claim if succeeds { revoked.all(number => result.status(number) == :revoked) }

  if revoked.size <= valid.size {
    separate(revoked, valid, :revoked)
  } else {
    separate(valid, revoked, :valid)
  }
}

fn separate(smaller: [Str], larger: [Str], smaller_group: Status) -> Stack fails Conflict {
  claim terminates

  // Each layer has to say yes to `members`, and should say no to `others`. After the first layer,
  // those are the members of the one before. The larger group is never copied.
  var layers = List<Filter>(), members = copy smaller, previous = List<Str>()
  loop {
    decreases members.size + if layers.is_empty() { larger.size } else { previous.size }

    if members.is_empty() { return Stack { smaller_group, layers, exact: Set() } }
    others = if layers.is_empty() { larger } else { previous[..] }
    layer = layer_over(members, layers.size, others.size)
    mistakes = mistakes_of(layer, others)
    if mistakes.size >= others.size {
      return Stack { smaller_group, layers, exact: exact_set(members, others) }
    }

    layers.push(layer)
    previous = replace(edit members, mistakes)
  }
}

fn layer_over(members: [Str], depth: Size, other_count: Size) -> Filter {
  var layer = Filter.new(depth, members.size, other_count)
  for member in members { layer.add(fingerprint_of(member)) }
  layer
}

// Returns the numbers that a layer lets through, using all cores.
fn mistakes_of(layer: Filter, others: [Str]) -> List<Str> {
  from others
  claim result == others.filter(number => layer.may_have(fingerprint_of(number)))

  parts = parallel.filled_by(others.size.ceil_div(part_size), part => {
    layer.matches(others.chunk_up_to(part, part_size), fingerprint_of)
  })

  // No number is lost or repeated where two parts meet.
  prove every count in 0..=parts.size {
    done = others[..min(count * part_size, others.size)]
    parts[..count].flat_map(part => part)
      == done.filter(number => layer.may_have(fingerprint_of(number)))
  }

  parts.flatten()
}

// A number that's in both groups gets through every layer, so this is the only place to look.
fn exact_set(members: [Str], others: [Str]) -> Set<Text> fails Conflict {
  // Sorting keeps the order of the input from showing in the file.
  var exact = Set<Text>()
  for number in members.sorted() { exact.add(number) }

  for number in others {
    if exact.has(number) { fail Conflict { number } }
  }

  exact
}
