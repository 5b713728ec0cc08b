// The bytes of a revocation file, inside the wrapping that envelope.stet describes. A count or a
// size is a LEB128 varint.
//
//   8 bytes   the cutoff in microseconds since 1970, signed and little-endian
//   1 byte    the status of the smaller group: 0 for valid, or 1 for revoked
//   count     of layers, each a byte with its number of probes, a size, and that many bytes of bits
//   count     of numbers that are stored exactly, each a size and that many bytes of UTF-8
//
// Each part has a spec function that gives its bytes. Its writer claims to append those, and its
// reader claims that if they come next, it returns the same value and moves past them.

must not panic

import cursor { Cursor }
import leb128
import ./bloom { Filter, ProbeCount }
import ./envelope { Unreadable }
import ./stack { Stack, Status }

pub data File { id: u64, cutoff: Moment, stack: Stack }

// Tables and supplements name their file by its id, which is the CRC at the end of its bytes.
pub spec fn file_id_of(bytes: [u8]) -> Int { envelope.stored_crc(bytes) }

pub fn write_file(cutoff: Moment, filters: Stack) -> List<u8> {
  claim envelope.wraps(result, :file, file_bytes(cutoff, filters))

  var body = List<u8>()
  write_word(edit body, u64.wrap(cutoff.micros()))
  write_status(edit body, filters.smaller_group)
  write_layers(edit body, filters.layers)
  write_exact(edit body, filters.exact)
  envelope.seal(:file, body)
}

pub fn read_file(bytes: [u8]) -> File fails Unreadable {
  claim every cutoff: Moment, filters: Stack {
    if envelope.wraps(bytes, :file, file_bytes(cutoff, filters))
        and stack.are_numbered(filters.layers) {
      succeeds and result.cutoff == cutoff and result.stack == filters
    }
  }

  claim if succeeds { result.id == file_id_of(bytes) }

  contents = envelope.open(:file, bytes)
  read_whole(contents.body, (edit input) => {
    cutoff =
      Moment.checked_from_micros(Int.wrap(read_word(edit input))) else fail Unreadable.damaged
    smaller_group = read_status(edit input)
    layers = read_layers(edit input)
    exact = read_exact(edit input)
    File { id: contents.crc, cutoff, stack: Stack { smaller_group, layers, exact } }
  })
}

pub spec fn file_bytes(cutoff: Moment, filters: Stack) -> List<u8> {
  word_bytes(u64.wrap(cutoff.micros()))
    + status_bytes(filters.smaller_group)
    + layers_bytes(filters.layers)
    + exact_bytes(filters.exact)
}

// Runs a reader that has to use up the body exactly.
pub fn read_whole<T: Owned>(
  body: [u8],
  reader: fn(edit Cursor) -> T fails Unreadable | cursor.Error,
) -> T fails Unreadable {
  var input = cursor.new(body)
  value = reader(edit input) catch cursor.Error(_) { fail :damaged }
  if not input.is_at_end() { fail :damaged }
  value
}

// ## The layers

spec fn layers_bytes(layers: [Filter]) -> List<u8> {
  leb128.encoding(layers.size) + layers.flat_map(layer_bytes)
}

fn write_layers(edit body: List<u8>, layers: [Filter]) {
  claim body == old body + layers_bytes(layers)

  leb128.put(edit body, u64(layers.size))
  for depth, layer in layers {
    invariant body
      == old body + leb128.encoding(layers.size) + layers[..depth].flat_map(layer_bytes)

    body.push(u8(layer.probe_count))
    cursor.put_length_prefixed(edit body, layer.bits)
  }
}

// Nothing is reserved by a count, so a false one runs out of input before it costs memory.
fn read_layers(edit input: Cursor) -> List<Filter> {
  claim every layers: List<Filter> {
    if (old input.rest).starts_with(layers_bytes(layers)) and stack.are_numbered(layers) {
      succeeds and result == layers and old input.rest == layers_bytes(layers) + input.rest
    }
  }

  count = input.varint_size()
  var found = List<Filter>()
  for depth in 0..count {
    invariant every layers: List<Filter> {
      if (old input.rest).starts_with(layers_bytes(layers)) and stack.are_numbered(layers) {
        count == layers.size
          and found == layers[..depth]
          and old input.rest
            == leb128.encoding(count) + layers[..depth].flat_map(layer_bytes) + input.rest
      }
    }

    found.push(read_layer(edit input, depth))
  }

  found
}

spec fn layer_bytes(layer: Filter) -> List<u8> {
  [u8(layer.probe_count)] + leb128.encoding(layer.bits.size) + layer.bits
}

fn read_layer(edit input: Cursor, depth: Size) -> Filter {
  claim every layer: Filter {
    if (old input.rest).starts_with(layer_bytes(layer)) and layer.depth == depth {
      succeeds and result == layer and old input.rest == layer_bytes(layer) + input.rest
    }
  }

  probe_count = ProbeCount.of(input.u8()) else fail Unreadable.damaged
  bits = input.length_prefixed()
  if bits.is_empty() { fail Unreadable.damaged }
  Filter { depth, probe_count, bits }
}

// ## The numbers that are stored exactly

spec fn exact_bytes(exact: Set<Text>) -> List<u8> {
  leb128.encoding(exact.size) + exact.keys().flat_map(number_bytes)
}

fn write_exact(edit body: List<u8>, exact: Set<Text>) {
  claim body == old body + exact_bytes(exact)

  leb128.put(edit body, u64(exact.size))
  for number in exact { cursor.put_length_prefixed(edit body, number) }
}

fn read_exact(edit input: Cursor) -> Set<Text> {
  claim every exact: Set<Text> {
    if (old input.rest).starts_with(exact_bytes(exact)) {
      succeeds and result == exact and old input.rest == exact_bytes(exact) + input.rest
    }
  }

  count = input.varint_size()
  var found = Set<Text>()
  for at in 0..count {
    invariant every exact: Set<Text> {
      if (old input.rest).starts_with(exact_bytes(exact)) {
        count == exact.size
          and found.keys() == exact.keys()[..at]
          and old input.rest
            == leb128.encoding(count) + exact.keys()[..at].flat_map(number_bytes) + input.rest
      }
    }

    found.add(read_number(edit input))
  }

  found
}

// ## The fields that an exception table has too

pub spec fn word_bytes(word: u64) -> List<u8> {
  claim result.size == 8 and little_endian(result) == word

  big_endian_bytes(Int(word), 8).reversed()
}

pub fn write_word(edit body: List<u8>, word: u64) {
  claim body == old body + word_bytes(word)

  body.put_le64(word)
}

pub fn read_word(edit input: Cursor) -> u64 {
  claim every word: u64 {
    if (old input.rest).starts_with(word_bytes(word)) {
      succeeds and result == word and old input.rest == word_bytes(word) + input.rest
    }
  }

  input.le64()
}

pub spec fn status_bytes(status: Status) -> List<u8> {
  if status == :revoked { [1] } else { [0] }
}

pub fn write_status(edit body: List<u8>, status: Status) {
  claim body == old body + status_bytes(status)

  body.push(match status {
    :valid => 0
    :revoked => 1
  })
}

pub fn read_status(edit input: Cursor) -> Status {
  claim every status: Status {
    if (old input.rest).starts_with(status_bytes(status)) {
      succeeds and result == status and old input.rest == status_bytes(status) + input.rest
    }
  }

  match input.u8() {
    0 => :valid
    1 => :revoked
    else => fail Unreadable.damaged
  }
}

pub spec fn number_bytes(number: Text) -> List<u8> { leb128.encoding(number.size) + number.bytes }

pub fn read_number(edit input: Cursor) -> Text {
  claim every number: Text {
    if (old input.rest).starts_with(number_bytes(number)) {
      succeeds and result == number and old input.rest == number_bytes(number) + input.rest
    }
  }

  input.length_prefixed().utf8() else fail Unreadable.damaged
}
