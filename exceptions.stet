// The changes made since a file was built, in the order they were made.
//
// A table's bytes are inside the wrapping that envelope.stet describes, and its fields are written
// as in encoding.stet.
//
//   8 bytes   the checksum of the file that it belongs to
//   count     of changes, each a status byte, a size and that many bytes of UTF-8

must not panic

import cursor
import leb128
import ./encoding
import ./envelope { Unreadable }
import ./stack { Status }

pub data Change { number: Text, status: Status }

// The whole history is kept so that a checker can tell a later table from an earlier one.
pub type Exceptions {
  pub readonly file_id: u64,
  pub readonly changes: List<Change> = [],
  latest: Map<Text, Status> = Map(),
}
  claim every number: Text { @latest.get(number) == last_status(@changes, number) }

// The status that the last change to a permit gave it, if it has any.
pub spec fn last_status(changes: [Change], number: Str) -> Status? {
  last = changes.last() else return none
  if last.number == number { last.status } else { last_status(changes[..changes.size - 1], number) }
}

pub fn empty(file_id: u64) -> Exceptions { Exceptions { file_id } }

// Starts an empty table for a file that `build` made.
pub fn Exceptions.new(file: [u8]) -> Exceptions fails Unreadable {
  claim if succeeds { result.changes.is_empty() }

  empty(envelope.open(:file, file).checksum)
}

// Records that a permit has been revoked, reinstated or newly issued.
pub fn Exceptions.record(edit self, number: Str, status: Status) {
  claim @status(number) == status
  claim every other: Text {
    other == number or @status(other) == (old self).status(other)
  }

  claim @changes.starts_with(old @changes) and @file_id == old @file_id

  if @latest.get(number) == status { return }
  @changes.push(Change { number, status })
  @latest[number] = status
}

// Returns the status that was last recorded for a permit.
pub fn Exceptions.status(self, number: Str) -> Status? {
  claim result == last_status(@changes, number)

  @latest.get(number)
}

// Returns the table for checkers to download.
pub fn Exceptions.encode(self) -> List<u8> {
  var body = List<u8>()
  body.put_le64(@file_id)
  leb128.put(edit body, u64(@changes.size))
  for change in @changes {
    encoding.write_status(edit body, change.status)
    cursor.put_length_prefixed(edit body, change.number)
  }

  envelope.seal(:exceptions, body)
}

// Reads what `encode` wrote, to give to a checker or to record more changes in.
pub fn Exceptions.decode(bytes: [u8]) -> Exceptions fails Unreadable {
  claim terminates

  encoding.read_whole(envelope.open(:exceptions, bytes).body, (edit input) => {
    var exceptions = empty(input.le64())
    for _ in 0..input.varint_size() {
      status = encoding.read_status(edit input)
      exceptions.record(encoding.read_number(edit input), status)
    }

    exceptions
  })
}
