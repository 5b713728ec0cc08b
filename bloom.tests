fn filter_of(depth: Size, members: [u64], other_count: Size) -> Filter {
  var filter = Filter.new(depth, members.size, other_count)
  for member in members { filter.add(member) }
  filter
}

fn numbers(from: Size, count: Size) -> List<u64> { List.filled_by(count, i => u64(from + i)) }

test "a filter never says no to a member" (depth: Size, members: List<u64>, other_count: Size) {
  filter = filter_of(depth, members, other_count)
  expect members.all(member => filter.may_have(member))
}

test "probes are added until there are no more mistakes than members" {
  expect best_probe_count(1_000, 0) == 1 and best_probe_count(1_000, 2_000) == 1
  expect best_probe_count(1_000, 2_002) == 2 and best_probe_count(1_000, 100_000) == 7
  expect best_probe_count(1, 1 << 56) == 56
}

test "each probe halves the mistakes" {
  others = numbers(2_000, 32_000)
  filter = filter_of(0, numbers(0, 2_000), others.size)
  expect filter.probe_count == 4 and filter.bits.size == 1_438
  expect 1_800 < others.count(other => filter.may_have(other)) < 2_200
}

test "layers at different depths make independent mistakes" {
  members = numbers(0, 2_000)
  first = filter_of(0, members, 4_000)
  second = filter_of(1, members, 4_000)
  expect 900 < numbers(2_000, 4_000).count(n => first.may_have(n) and second.may_have(n)) < 1_100
}

test "a batch gets the answers that its items would get one at a time" {
  others = numbers(20, each(0, 1, batch_size - 1, batch_size, batch_size + 1, 1_000))
  filter = filter_of(3, numbers(0, each(0, 40, 2_000)), others.size)
  expect filter.matches(others, n => n) == others.filter(n => filter.may_have(n))
}

fn landing_place(depth: Size, probe: Size, size: Size) -> (Size, u8) {
  locate(probe_hash(0xfedc_ba98_7654_3210, depth, probe), size)
}

// A checker may be older than the builder, so these must never change within a format. They were
// worked out apart from this code, and reach further than a file that's small enough to keep.
test landing_place {
  0, 0, 8                      => (3, 0x40)
  2, 17, 1_000                 => (262, 0x01)
  35, 2, 1_700_000             => (1_307_646, 0x02)
  70, 41, 300_000_000          => (130_339_333, 0x80)
  1_000, 63, 1_000_000_000_000 => (200_689_970_153, 0x02)
}
