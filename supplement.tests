import ./helpers { in_format, reinstate, revoke }
import ./samples { twins }

test "a supplement holds the changes after its start, and never starts past the table's end" {
  whole = sample_table([revoke("A"), revoke("B"), revoke("B"), reinstate("A")])
  expect whole.supplement_after(0).changes == whole.changes
  expect whole.supplement_after(1).start == 1
  expect whole.supplement_after(1).changes == [revoke("B"), reinstate("A")]

  at_end = whole.supplement_after(each(3, 4, Int.max_value()))
  expect at_end.start == 3 and at_end.changes.is_empty()
}

test "the history hash tells apart changes that are nearly the same" {
  histories: List<List<Change>> = [
    [],
    [reinstate("")],
    [revoke("")],
    [reinstate(""), revoke("")],
    [reinstate("A")],
    [revoke("A")],
    [revoke("A"), revoke("B")],
    [revoke("B"), revoke("A")],
    [revoke("A"), reinstate("B")],
    [reinstate("A"), revoke("B")],
    [revoke("AB"), revoke("")],
    [revoke(""), revoke("AB")],
    [revoke("AB")],
    [revoke(twins[0].0)],
    [revoke(twins[0].1)],
  ]

  hashes = histories.map(changes => sample_table(changes).supplement_after(2).checksum_before)
  expect Set.of(hashes).size == histories.size
}

type Way = series | first_serial | statuses | order
type Digits = Int where 1 <= it <= 12
type RecallSize = Int where 18 <= it <= 40

// Recalls in serial order, which differ from each other in just one way.
type Recalls { way: Way, prefix: Text, digits: Digits, first_serial: u16, size: RecallSize }

fn Recalls.change(self, recall: Int, at: Int) -> Change {
  // Each bit of `recall` picks two neighbors, to reinstate or to swap.
  is_picked = (recall >> (at / 2)) & 1 == 1
  serial = @first_serial + match @way {
    :first_serial => at + recall
    :order if is_picked => at ^ 1
    else => at
  }

  letters = if @way == :series { recall.to_radix(26, 2) } else { "AA" }
  number = "{@prefix}-{letters}-{serial.zero_pad(@digits)}"
  if @way == :statuses and is_picked { reinstate(number) } else { revoke(number) }
}

// How many pairs of hashes have the same 12 bits, from `shift` up.
fn agreeing_pairs(hashes: [u64], shift: Int) -> Int {
  var seen = [0; 4_096], pairs = 0
  for hash in hashes {
    edit count = seen[Int((hash >> shift) & 0xfff)]
    pairs += count
    count += 1
  }

  pairs
}

// No test can see one miss in 2^64, so this counts the misses of 12 bits at a time. Among 512
// random numbers, about 32 pairs agree in those, and 100 would take over 10^15 tries.
test "orderly disagreements are missed no more often than random ones" (recalls: Recalls) {
  hashes = List.filled_by(512, recall => {
    whole = sample_table(List.filled_by(recalls.size, at => recalls.change(recall, at)))
    whole.supplement_after(recalls.size).checksum_before
  })

  for shift in 0..=52 by 4 { expect agreeing_pairs(hashes, shift) < 100 }
}

test "a supplement is read back as it was written" (changes: List<Change>, count: Size) {
  sent = sample_table(changes).supplement_after(count)
  expect Supplement.decode(sent.encode()) == sent
}

const no_hash = [u8(0); 8]

fn decode_body(body: [u8]) -> Supplement { Supplement.decode(envelope.seal(:supplement, body)) }

test "the format, worked by hand" {
  sent = sample_table([revoke("AB"), reinstate("C"), revoke("DE")]).supplement_after(2)
  before: u64 = 0xddab_e30d_9a4a_de71  // Another program worked this out, with Python's SipHash.
  body = concat([file_id, [2], before.le_bytes(), [1, 1, 2], "DE"])
  expect sent.encode() == envelope.seal(:supplement, body)
  expect sent.encode().starts_with(concat(["RVKS", [2]]))
  expect decode_body(body) == sent
  for size in 0..body.size { expect decode_body(body[..size]) fails :damaged }
}

test "an impossible supplement is refused, even with a good CRC" {
  head = concat([file_id, [0], no_hash])
  expect decode_body(concat([head, [1, 1, 1], "A"])).changes == [revoke("A")]

  expect decode_body(concat([head, [1, 2, 1], "A"])) fails :damaged         // No such status
  expect decode_body(concat([head, [1, 1, 1, 0xff]])) fails :damaged        // Not UTF-8
  expect decode_body(concat([head, [0, 1, 1], "A"])) fails :damaged         // A change left over
  expect decode_body(concat([head, [u8(0xff); 7], [0x7f]])) fails :damaged  // 2^56 changes

  too_late = concat([[u8(0xff); 9], [1]])  // A start of 2^64 - 1
  expect decode_body(concat([file_id, too_late, no_hash, [0]])) fails :damaged
}

test "a supplement in an earlier or later format is refused, and its version is named" {
  version: u8 = each(1, 3)
  download = sample_table([]).supplement_after(0).encode()
  expect Supplement.decode(in_format(version, download)) fails :unknown_version(version)
}
