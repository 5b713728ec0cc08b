const file_id = [u8(7), 0, 0, 0, 0, 0, 0, 0]

fn decode_body(body: [u8]) -> Exceptions { Exceptions.decode(envelope.seal(:exceptions, body)) }

test "the last change to a permit counts, and a repeat takes no room" {
  var exceptions = Exceptions { file_id: 7 }
  exceptions.record("A", :revoked)
  exceptions.record("B", :revoked)
  exceptions.record("A", :valid)
  exceptions.record("B", :revoked)
  expect exceptions.status("A") == :valid and exceptions.status("B") == :revoked
  expect exceptions.status("C") is none
  expect exceptions.changes.size == 3
}

test "a table is read back as it was written" (id: u64, changes: List<Change>) {
  var exceptions = Exceptions { file_id: id }
  for change in changes { exceptions.record(change.number, change.status) }
  expect Exceptions.decode(exceptions.encode()) == exceptions
}

test "the format, worked by hand" {
  var exceptions = Exceptions { file_id: 7 }
  exceptions.record("AB", :revoked)
  exceptions.record("C", :valid)
  body = concat([file_id, [2, 1, 2], "AB", [0, 1], "C"])
  expect exceptions.encode() == envelope.seal(:exceptions, body)
  expect decode_body(body) == exceptions
  for size in 0..body.size { expect decode_body(body[..size]) fails :damaged }
}

test "an impossible table is refused, even with a good checksum" {
  expect decode_body(concat([file_id, [1, 2, 1], "A"])) fails :damaged   // No such status
  expect decode_body(concat([file_id, [1, 1, 1, 0xff]])) fails :damaged  // Not UTF-8
  expect decode_body(concat([file_id, [0, 1, 1], "A"])) fails :damaged   // A change left over
}

test "a table can only be started for a file" {
  expect Exceptions.new(Exceptions { file_id: 7 }.encode()) fails :wrong_kind
}
