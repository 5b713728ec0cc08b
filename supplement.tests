import crc
import ./samples { twins }

fn revoke(number: Str) -> Change { Change { number, status: :revoked } }
fn reinstate(number: Str) -> Change { Change { number, status: :valid } }

fn table_of(changes: [Change]) -> Exceptions {
  var exceptions = Exceptions { file_id: 7 }
  for change in changes { exceptions.record(change.number, change.status) }
  exceptions
}

test "a supplement holds the changes after its start, and never starts past the table's end" {
  whole = table_of([revoke("A"), revoke("B"), revoke("B"), reinstate("A")])
  expect whole.supplement_after(0).changes == whole.changes
  expect whole.supplement_after(1).start == 1
  expect whole.supplement_after(1).changes == [revoke("B"), reinstate("A")]

  at_end = whole.supplement_after(each(3, 4, Int.max_value()))
  expect at_end.start == 3 and at_end.changes.is_empty()
}

test "the checksum tells apart changes that are nearly the same" {
  histories: List<List<Change>> = [
    [],
    [reinstate("")],
    [revoke("")],
    [reinstate(""), revoke("")],
    [reinstate("A")],
    [revoke("A")],
    [revoke("A"), revoke("B")],
    [revoke("B"), revoke("A")],
    [revoke("A"), reinstate("B")],
    [reinstate("A"), revoke("B")],
    [revoke("AB"), revoke("")],
    [revoke(""), revoke("AB")],
    [revoke("AB")],
    [revoke(twins[0].0)],
    [revoke(twins[0].1)],
  ]

  checksums = histories.map(changes => table_of(changes).supplement_after(2).checksum_before)
  expect Set.of(checksums).size == histories.size
}

test "a supplement is read back as it was written" (changes: List<Change>, count: Size) {
  sent = table_of(changes).supplement_after(count)
  expect Supplement.decode(sent.encode()) == sent
}

const file_id = [u8(7), 0, 0, 0, 0, 0, 0, 0]
const no_checksum = [u8(0); 8]

fn decode_body(body: [u8]) -> Supplement { Supplement.decode(envelope.seal(:supplement, body)) }

test "the format, worked by hand" {
  sent = table_of([revoke("AB"), reinstate("C"), revoke("DE")]).supplement_after(2)
  before = concat([[5, 0, 0, 0, 0, 0, 0, 0], "AB", [2, 0, 0, 0, 0, 0, 0, 0], "C"])
  body = concat([file_id, [2], crc.crc64(0, before).le_bytes(), [1, 1, 2], "DE"])
  expect sent.encode() == envelope.seal(:supplement, body)
  expect sent.encode().starts_with("RVKS")
  expect decode_body(body) == sent
  for size in 0..body.size { expect decode_body(body[..size]) fails :damaged }
}

test "an impossible supplement is refused, even with a good checksum" {
  head = concat([file_id, [0], no_checksum])
  expect decode_body(concat([head, [1, 1, 1], "A"])).changes == [revoke("A")]

  expect decode_body(concat([head, [1, 2, 1], "A"])) fails :damaged         // No such status
  expect decode_body(concat([head, [1, 1, 1, 0xff]])) fails :damaged        // Not UTF-8
  expect decode_body(concat([head, [0, 1, 1], "A"])) fails :damaged         // A change left over
  expect decode_body(concat([head, [u8(0xff); 7], [0x7f]])) fails :damaged  // 2^56 changes

  too_late = concat([[u8(0xff); 9], [1]])  // A start of 2^64 - 1
  expect decode_body(concat([file_id, too_late, no_checksum, [0]])) fails :damaged
}

test "a supplement in a later format is refused, and its version is named" {
  var bytes = concat(["RVKS", [2], file_id, [0], no_checksum, [0]])
  bytes.put_le64(crc.crc64(0, bytes))
  expect Supplement.decode(bytes) fails :unknown_version(2)
}
