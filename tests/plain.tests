// A slow and obvious builder, which shares no code with the package. The real one has to write the
// same bytes, however it's tuned.

import cascade
import crc
import leb128
import splitmix
import xxh
import ../samples { numbered, twins }

fn bits_of(number: Str, depth: Int, probe_count: Int, byte_count: Int) -> List<Int> {
  List.filled_by(probe_count, probe => {
    hash = splitmix.mix(xxh.xxh64(number) +% u64(64 * depth + probe + 1) *% splitmix.increment)
    8 * Int((i128(hash) * byte_count) >> 64) + Int(hash % 8)
  })
}

fn plain_build(valid: [Text], revoked: [Text], cutoff: Moment) -> List<u8> {
  is_revoked_first = Set.of(revoked).size <= Set.of(valid).size
  var members = copy revoked, others = copy valid
  if not is_revoked_first { swap(edit members, edit others) }

  var layers = List<u8>(), depth = 0
  while members.size > 0 {
    members = Set.of(members).keys()

    var probe_count = 1
    while others.size / (1 << probe_count) > members.size { probe_count += 1 }
    byte_count = max((members.size * probe_count * 23).ceil_div(128), 8)

    set_bits = Set.of(members.flat_map(number => bits_of(number, depth, probe_count, byte_count)))
    mistakes = others.filter(number => {
      bits_of(number, depth, probe_count, byte_count).all(bit => set_bits.has(bit))
    })

    if mistakes.size == others.size { break }

    var bytes = List.filled(byte_count, u8(0))
    for bit in set_bits { bytes[bit / 8] += u8(1 << (bit % 8)) }
    layers.push(u8(probe_count))
    leb128.put(edit layers, u64(byte_count))
    layers.extend(bytes)

    (members, others) = (mistakes, members)
    depth += 1
  }

  var file = concat(["RVKF", [1]])
  file.put_le_i64(cutoff.micros())
  file.push(u8(Int(is_revoked_first)))
  leb128.put(edit file, u64(depth))
  file.extend(layers)

  exact = members.sorted()
  leb128.put(edit file, u64(exact.size))
  for number in exact {
    leb128.put(edit file, u64(number.size))
    file.extend(number)
  }

  file.put_le64(crc.crc64(0, file))
  file
}

test "any register gives the plain file" (register: Map<Text, Bool>, cutoff: Moment) {
  valid = register.filter((_, is_valid) => is_valid).keys()
  revoked = register.filter((_, is_valid) => not is_valid).keys()
  expect cascade.build(valid, revoked, cutoff) == plain_build(valid, revoked, cutoff)
}

type Copies = Int where 1 <= it <= 50

test "so does one with repeats" (register: Map<Text, (Bool, Copies)>) {
  var valid = List<Text>(), revoked = List<Text>()
  for number, (is_valid, copies) in register {
    edit group = if is_valid { valid } else { revoked }
    group.grow_by(copies, number)
  }

  expect cascade.build(valid, revoked, Moment.epoch())
    == plain_build(valid, revoked, Moment.epoch())
}

test "so do larger ones, with and without numbers that have to be stored exactly" {
  inseparable = twins[..each(0, 3)]
  valid = numbered("V", each(5, 255, 256, 257, 2_000)) + inseparable.map(pair => pair.0)
  revoked = numbered("R", each(1, 256)) + inseparable.map(pair => pair.1)
  expect cascade.build(valid, revoked, Moment.epoch())
    == plain_build(valid, revoked, Moment.epoch())
}

// The real builder splits a group into parts of this many numbers.
const part_size = 16_384

test "so does a group that ends just before, at or just after the end of a part" {
  set_time_limit(120s)

  // A twin gets through every layer, so losing a number at either end would change the file.
  size = each(part_size - 1, part_size, part_size + 1, 2 * part_size)
  valid = [twins[0].0] + numbered("V", size - 2) + [twins[1].0]
  revoked = numbered("R", 200) + [twins[0].1, twins[1].1]
  expect cascade.build(valid, revoked, Moment.epoch())
    == plain_build(valid, revoked, Moment.epoch())
}

test "so do two groups that are each split into parts" {
  set_time_limit(120s)
  valid = numbered("V", 2 * part_size) + twins.map(pair => pair.0)
  revoked = numbered("R", 2 * part_size + 1_000) + twins.map(pair => pair.1)
  expect cascade.build(valid, revoked, Moment.epoch())
    == plain_build(valid, revoked, Moment.epoch())
}
