import ./helpers { record_each, reinstate, revoke }

// A table for a made-up file, whose id is easy to write by hand. supplement.tests uses these too.
fn sample_table(changes: [Change]) -> Exceptions {
  var exceptions = Exceptions { file_id: 7 }
  record_each(edit exceptions, changes)
  exceptions
}

const file_id = [u8(7), 0, 0, 0, 0, 0, 0, 0]

fn decode_body(body: [u8]) -> Exceptions { Exceptions.decode(envelope.seal(:exceptions, body)) }

test "the last change to a permit counts, and a repeat takes no room" {
  exceptions = sample_table([revoke("A"), revoke("B"), reinstate("A"), revoke("B")])
  expect exceptions.status("A") == :valid and exceptions.status("B") == :revoked
  expect exceptions.status("C") is none
  expect exceptions.changes.size == 3
}

test "a table is read back as it was written" (id: u64, changes: List<Change>) {
  var exceptions = Exceptions { file_id: id }
  record_each(edit exceptions, changes)
  expect Exceptions.decode(exceptions.encode()) == exceptions
}

test "the format, worked by hand" {
  exceptions = sample_table([revoke("AB"), reinstate("C")])
  body = concat([file_id, [2, 1, 2], "AB", [0, 1], "C"])
  expect exceptions.encode() == envelope.seal(:exceptions, body)
  expect decode_body(body) == exceptions
  for size in 0..body.size { expect decode_body(body[..size]) fails :damaged }
}

test "an impossible table is refused, even with a good CRC" {
  expect decode_body(concat([file_id, [1, 2, 1], "A"])) fails :damaged   // No such status
  expect decode_body(concat([file_id, [1, 1, 1, 0xff]])) fails :damaged  // Not UTF-8
  expect decode_body(concat([file_id, [0, 1, 1], "A"])) fails :damaged   // A change left over
}

test "a table can only be started for a file" {
  expect Exceptions.new(sample_table([]).encode()) fails :wrong_kind
}
