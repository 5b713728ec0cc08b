import ./samples { numbered, twins }

const no_time = [u8(0); 8]

fn read_body(body: [u8]) -> File { read_file(envelope.seal(:file, body)) }

fn sample_stack() -> Stack {
  valid = numbered("V", 60) + [twins[0].0]
  revoked = numbered("R", 20) + [twins[0].1]
  stack.build(valid, revoked)
}

test "a file is read back as it was written" (cutoff: Moment) {
  file = read_file(write_file(cutoff, sample_stack()))
  expect file.cutoff == cutoff and file.stack == sample_stack()
}

test "the format, worked by hand" {
  filters = Stack {
    smaller_group: :revoked,
    layers: [Filter { depth: 0, probe_count: 3, bits: [0xaa, 0xbb] }],
    exact: Set<Text>.of(["é"]),
  }

  body: List<u8> = [0x40, 0x42, 0x0f, 0, 0, 0, 0, 0, 1, 1, 3, 2, 0xaa, 0xbb, 1, 2, 0xc3, 0xa9]
  expect write_file(Moment.from_seconds(1), filters) == envelope.seal(:file, body)
  expect read_body(body).stack == filters
}

test "an impossible file is refused, even with a good CRC" {
  expect read_body(concat([no_time, [0, 0, 0]])).stack.layers.is_empty()

  expect read_body(concat([[u8(0x7f); 8], [0, 0, 0]])) fails :damaged  // No such time
  expect read_body(concat([no_time, [2, 0, 0]])) fails :damaged  // No such status
  expect read_body(concat([no_time, [0, 1, 0, 1, 0xff, 0]])) fails :damaged  // No probes
  expect read_body(concat([no_time, [0, 1, 65, 1, 0xff, 0]])) fails :damaged  // Too many probes
  expect read_body(concat([no_time, [0, 1, 1, 0, 0]])) fails :damaged  // No bits
  expect read_body(concat([no_time, [0, 0, 1, 1, 0xff]])) fails :damaged  // Not UTF-8
  expect read_body(concat([no_time, [0, 0, 0, 0]])) fails :damaged  // A byte left over
  expect read_body(concat([no_time, [0], [u8(0xff); 7], [0x7f]])) fails :damaged  // 2^56 layers
}

test "a body that's cut short is refused, even with a good CRC" {
  bytes = write_file(Moment.epoch(), sample_stack())
  body = envelope.open(:file, bytes).body
  for size in 0..body.size { expect read_body(body[..size]) fails :damaged }
}
