// The changes made since a file was built, in the order they were made.
//
// A table's bytes are inside the wrapping that envelope.stet describes, and its fields are written
// as in encoding.stet.
//
//   8 bytes   the id of the file that it belongs to
//   count     of changes, each a status byte, a size and that many bytes of UTF-8

part supplement

must not panic

import cursor { Cursor }
import leb128
import siphash
import splitmix
import ./encoding
import ./envelope { Unreadable }
import ./stack { Status }

pub data Change { number: Text, status: Status }

// The whole history is kept so that a checker can tell a later table from an earlier one.
pub type Exceptions {
  pub readonly file_id: u64,
  pub readonly changes: List<Change> = [],
  latest: Map<Text, Status> = Map(),
  // The history hash of the first 0, 1, 2… changes, so that a supplement never has to read them.
  hashes: List<u64> = [0],
}
  claim every number: Text { @latest.get(number) == last_status(@changes, number) }
  // No change repeats the status that its permit already had.
  claim every at, change in @changes { last_status(@changes[..at], change.number) != change.status }
  claim @hashes.size == @changes.size + 1
  claim every count, hash in @hashes { hash == history_hash(@changes[..count]) }

// The status that the last change to a permit gave it, if it has any.
pub spec fn last_status(changes: [Change], number: Str) -> Status? {
  last = changes.last() else return none
  if last.number == number { last.status } else { last_status(changes[..changes.size - 1], number) }
}

// The changes in a table after one more is recorded.
pub spec fn with_change(changes: [Change], change: Change) -> [Change] {
  if last_status(changes, change.number) == change.status { changes } else { changes + [change] }
}

pub fn empty(file_id: u64) -> Exceptions { Exceptions { file_id } }

// Starts an empty table for a file that `build` made.
pub fn Exceptions.new(file: [u8]) -> Exceptions fails Unreadable {
  claim if succeeds {
    result.changes.is_empty() and result.file_id == encoding.file_id_of(file)
  }

  empty(envelope.open(:file, file).crc)
}

// Records that a permit has been revoked, reinstated or newly issued.
pub fn Exceptions.record(edit self, number: Str, status: Status) {
  claim @status(number) == status
  claim every other: Text {
    other == number or @status(other) == (old self).status(other)
  }

  claim @changes.starts_with(old @changes) and @file_id == old @file_id
  claim @changes == with_change(old @changes, Change { number, status })

  if @latest.get(number) == status { return }
  change = Change { number, status }
  @hashes.push(hash_after(@hashes[@changes.size], change))
  @changes.push(change)
  @latest[number] = status
}

internal fn Exceptions.record_all(edit self, more: [Change]) {
  claim @changes.starts_with(old @changes) and @file_id == old @file_id

  // The rest of a table is recorded in full, since none of its changes repeats a status.
  claim every whole: Exceptions {
    if whole.changes == old @changes + more { @changes == whole.changes }
  }

  for at, change in more {
    invariant every whole: Exceptions {
      if whole.changes == old @changes + more {
        @changes == whole.changes[..(old @changes).size + at]
      }
    }

    @record(change.number, change.status)
  }
}

// Returns the status that was last recorded for a permit.
pub fn Exceptions.status(self, number: Str) -> Status? {
  claim result == last_status(@changes, number)

  @latest.get(number)
}

// Returns the table for checkers to download.
pub fn Exceptions.encode(self) -> List<u8> {
  claim envelope.wraps(result, :exceptions, table_bytes(@file_id, @changes))

  var body = List<u8>()
  encoding.write_word(edit body, @file_id)
  write_changes(edit body, @changes)
  envelope.seal(:exceptions, body)
}

// Reads what `encode` wrote, to give to a checker or to record more changes in.
pub fn Exceptions.decode(bytes: [u8]) -> Exceptions fails Unreadable {
  claim every sent: Exceptions {
    if envelope.wraps(bytes, :exceptions, table_bytes(sent.file_id, sent.changes)) {
      succeeds and result.file_id == sent.file_id and result.changes == sent.changes
    }
  }

  claim terminates

  encoding.read_whole(envelope.open(:exceptions, bytes).body, (edit input) => {
    var exceptions = empty(encoding.read_word(edit input))
    read_changes(edit input, edit exceptions)
    exceptions
  })
}

// A table drops a change that repeats its permit's status, which only another program would write.
Exceptions is HoldsChanges {
  fn held(self) -> [Change] { @changes }
  fn hold(edit self, take change: Change) { @record(change.number, change.status) }
}

pub spec fn table_bytes(file_id: u64, changes: [Change]) -> List<u8> {
  encoding.word_bytes(file_id) + changes_bytes(changes)
}

spec fn changes_bytes(changes: [Change]) -> List<u8> {
  leb128.encoding(changes.size) + changes.flat_map(change_bytes)
}

fn write_changes(edit body: List<u8>, changes: [Change]) {
  claim body == old body + changes_bytes(changes)

  leb128.put(edit body, u64(changes.size))
  for at, change in changes {
    invariant body
      == old body + leb128.encoding(changes.size) + changes[..at].flat_map(change_bytes)

    encoding.write_status(edit body, change.status)
    cursor.put_length_prefixed(edit body, change.number)
  }
}

// A table or a supplement. Changes are read straight into one, since a list in between would make a
// table slower to read.
trait HoldsChanges {
  held(self) -> [Change]
  hold(edit self, take change: Change)
}

// Nothing is reserved by the count, so a false one runs out of input before it costs memory.
fn read_changes<T: HoldsChanges>(edit input: Cursor, edit into: T) {
  proved require into.held().is_empty()
  claim every sent: T {
    if old input.rest == changes_bytes(sent.held()) {
      succeeds and into.held() == sent.held() and input.rest.is_empty()
    }
  }

  count = input.varint_size()
  for at in 0..count {
    invariant every sent: T {
      if old input.rest == changes_bytes(sent.held()) {
        count == sent.held().size
          and into.held() == sent.held()[..at]
          and input.rest == sent.held()[at..].flat_map(change_bytes)
      }
    }

    into.hold(read_change(edit input))
  }
}

pub spec fn change_bytes(change: Change) -> List<u8> {
  encoding.status_bytes(change.status) + encoding.number_bytes(change.number)
}

fn read_change(edit input: Cursor) -> Change {
  claim every change: Change {
    if (old input.rest).starts_with(change_bytes(change)) {
      succeeds and result == change and old input.rest == change_bytes(change) + input.rest
    }
  }

  status = encoding.read_status(edit input)
  Change { number: encoding.read_number(edit input), status }
}
