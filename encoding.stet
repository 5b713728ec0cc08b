// The bytes of a revocation file, inside the wrapping that envelope.stet describes. A count or a
// size is a LEB128 varint.
//
//   8 bytes   the cutoff in microseconds since 1970, signed and little-endian
//   1 byte    the status of the smaller group: 0 for valid, or 1 for revoked
//   count     of layers, each a byte with its number of probes, a size, and that many bytes of bits
//   count     of numbers that are stored exactly, each a size and that many bytes of UTF-8

must not panic

import cursor { Cursor }
import leb128
import ./bloom { Filter, ProbeCount }
import ./envelope { Unreadable }
import ./stack { Stack, Status }

pub data File {
  id: u64,  // This is its checksum.
  cutoff: Moment,
  stack: Stack,
}

pub fn write_file(cutoff: Moment, filters: Stack) -> List<u8> {
  var body = List<u8>()
  body.put_le_i64(cutoff.micros())
  write_status(edit body, filters.smaller_group)

  leb128.put(edit body, u64(filters.layers.size))
  for layer in filters.layers {
    body.push(u8(layer.probe_count))
    cursor.put_length_prefixed(edit body, layer.bits)
  }

  leb128.put(edit body, u64(filters.exact.size))
  for number in filters.exact { cursor.put_length_prefixed(edit body, number) }

  envelope.seal(:file, body)
}

pub fn read_file(bytes: [u8]) -> File fails Unreadable {
  contents = envelope.open(:file, bytes)
  read_whole(contents.body, (edit input) => {
    cutoff = Moment.checked_from_micros(Int.wrap(input.le64())) else fail Unreadable.damaged
    File { id: contents.checksum, cutoff, stack: read_stack(edit input) }
  })
}

// Nothing is reserved by a count, so a false one runs out of input before it costs memory.
fn read_stack(edit input: Cursor) -> Stack {
  smaller_group = read_status(edit input)

  var layers = List<Filter>()
  for depth in 0..input.varint_size() {
    probe_count = ProbeCount.of(input.u8()) else fail Unreadable.damaged
    bits = input.length_prefixed()
    if bits.is_empty() { fail Unreadable.damaged }
    layers.push(Filter { depth, probe_count, bits })
  }

  var exact = Set<Text>()
  for _ in 0..input.varint_size() { exact.add(read_number(edit input)) }

  Stack { smaller_group, layers, exact }
}

// Runs a reader that has to use up the body exactly.
pub fn read_whole<T: Owned>(
  body: [u8],
  reader: fn(edit Cursor) -> T fails Unreadable | cursor.Error,
) -> T fails Unreadable {
  var input = cursor.new(body)
  value = reader(edit input) catch cursor.Error(_) { fail :damaged }
  if not input.is_at_end() { fail :damaged }
  value
}

pub fn write_status(edit body: List<u8>, status: Status) {
  body.push(match status {
    :valid => 0
    :revoked => 1
  })
}

pub fn read_status(edit input: Cursor) -> Status {
  match input.u8() {
    0 => :valid
    1 => :revoked
    else => fail Unreadable.damaged
  }
}

pub fn read_number(edit input: Cursor) -> Text {
  input.length_prefixed().utf8() else fail Unreadable.damaged
}
