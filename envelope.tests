import ./helpers { in_format }

test "a sealed body is read back" (kind: Kind, body: List<u8>) {
  expect open(kind, seal(kind, body)).body == body
}

test "one kind isn't taken for the other" {
  expect open(:file, seal(:exceptions, "body")) fails :wrong_kind
  expect open(:file, "<html>Please sign in to use this network</html>") fails :wrong_kind
}

test "a later version is named" {
  expect open(:file, in_format(2, seal(:file, "body"))) fails :unknown_version(2)
}

test "any flipped bit is noticed" {
  bytes = seal(:file, "a short body")
  for bit in 0..8 * bytes.size {
    var flipped = copy bytes
    flipped[bit / 8] ^= u8(1) << (bit % 8)
    if bit < 32 {
      expect open(:file, flipped) fails :wrong_kind
    } else {
      expect open(:file, flipped) fails :damaged
    }
  }
}

test "a download that's cut short or runs on is refused" {
  bytes = seal(:file, "a short body")
  for size in 0..bytes.size { expect open(:file, bytes[..size]) fails :damaged }
  expect open(:file, bytes + [0]) fails :damaged
}
