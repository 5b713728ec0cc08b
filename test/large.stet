// Builds files for large registers, checks every permit, and prints the sizes and times.
// An argument sets the number of permits, which is otherwise ten million.

import cascade { Checker, Exceptions }

const cutoff = Moment.from_seconds(1_798_761_600)
const issued = cutoff - 24h
const next_month = cutoff + 24h * 31

type Register { valid: List<Str>, revoked: List<Str> }

// Returns one number to a line, such as PERMIT-0000001042.
fn numbers_text(count: Size) -> Text {
  var text = ""
  for serial in 0..count { text.add("PERMIT-{serial.zero_pad(10)}\n") }
  text
}

fn register_of(numbers: Str, revoked_per_thousand: Int) -> Register {
  var register = Register { valid: [], revoked: [] }
  for serial, number in numbers.words() {
    if serial % 1_000 < revoked_per_thousand {
      register.revoked.push(number)
    } else {
      register.valid.push(number)
    }
  }

  register
}

fn try_register(register: Register, max_bits_each: F64) {
  start = Clock.monotonic()
  file = cascade.build(register.valid, register.revoked, cutoff)
  built = Clock.monotonic()
  checker = Checker.open(file)
  wrong = register.valid.count(number => checker.check(number, issued) != :valid)
    + register.revoked.count(number => checker.check(number, issued) != :revoked)
  checked = Clock.monotonic()

  count = register.valid.size + register.revoked.size
  bits_each = F64(8 * file.size) / F64(min(register.valid.size, register.revoked.size))
  Console.print(
    "{register.revoked.size.with_commas()} of {count.with_commas()} revoked: "
      + "{file.size.with_commas()} bytes, {bits_each.to_fixed(1)} bits each of the smaller group, "
      + "built in {(built - start).ms()} ms, {(checked - built).micros() * 1_000 / count} ns a check"
  )

  if wrong > 0 { panic("{wrong} permits got the wrong answer") }
  if bits_each > max_bits_each { panic("the file is too large") }
}

fn refusal(edit checker: Checker, later: Exceptions) -> cascade.Mismatch? {
  checker.update(later) catch mismatch { return mismatch }
  none
}

// A recall of a tenth of all permits, made after the file was built.
fn try_recall(register: Register) {
  file = cascade.build(register.valid, register.revoked, cutoff)
  recall_size = register.valid.size / 10

  start = Clock.monotonic()
  var changes = Exceptions.new(file), checker = Checker.open(file)
  for number in register.valid[..recall_size] { changes.record(number, :revoked) }
  bytes = changes.encode()
  checker.update(Exceptions.decode(bytes))
  Console.print(
    "{recall_size.with_commas()} exceptions: {bytes.size.with_commas()} bytes, "
      + "recorded and applied in {(Clock.monotonic() - start).ms()} ms"
  )

  // The register goes back to before the last change, and then makes a different one.
  var restored = Exceptions.new(file)
  for number in register.valid[..recall_size - 1] { restored.record(number, :revoked) }
  if refusal(edit checker, restored) != :out_of_date { panic("a late table wasn't out of date") }
  restored.record(register.valid[recall_size], :revoked)
  if refusal(edit checker, restored) != :diverged { panic("a different table hadn't diverged") }

  for at, number in register.valid {
    expected: cascade.Answer = if at < recall_size { :revoked } else { :valid }
    if checker.check(number, issued) != expected { panic("{number} got the wrong answer") }
  }
}

fn pair_refusal(edit checker: Checker, file: [u8], take changes: Exceptions) -> cascade.Mismatch? {
  checker.take_pair(file, changes, next_month) catch cascade.Mismatch(mismatch) { return mismatch }
  none
}

// In next month's file every permit has the opposite status, and its table revokes a fifth of the
// valid ones. So anything that was left of the old pair would show.
fn try_pairs(register: Register) {
  (valid, revoked) = (register.revoked[..], register.valid[..])
  old_file = cascade.build(revoked, valid, cutoff)
  new_file = cascade.build(valid, revoked, next_month)
  recall_size = valid.size / 5

  var old_changes = Exceptions.new(old_file), new_changes = Exceptions.new(new_file)
  for number in revoked[..recall_size] { old_changes.record(number, :valid) }
  for number in valid[..recall_size] { new_changes.record(number, :revoked) }
  download = new_changes.encode()

  var checker = Checker.open(old_file)
  checker.update(old_changes)
  for pair in ["a later pair", "the same pair again"] {
    arrived = Exceptions.decode(download)
    start = Clock.monotonic()
    checker.take_pair(new_file, arrived, next_month)
    Console.print(
      "{pair}, of {new_file.size.with_commas()} bytes and {recall_size.with_commas()} exceptions: "
        + "taken in {(Clock.monotonic() - start).ms()} ms"
    )
  }

  if pair_refusal(edit checker, old_file, old_changes) != :older_file
      or pair_refusal(edit checker, new_file, Exceptions.new(new_file)) != :out_of_date {
    panic("a late pair wasn't refused as that")
  }

  if revoked.any(number => checker.check(number, issued) != :revoked)
      or valid[..recall_size].any(number => checker.check(number, issued) != :revoked)
      or valid[recall_size..].any(number => checker.check(number, issued) != :valid) {
    panic("a permit got the wrong answer after a pair")
  }
}

// The revoked list is given so many times over that it's longer than the valid one.
fn try_repeats(register: Register) {
  repeated = register.revoked.repeat(100)
  file = cascade.build(register.valid, register.revoked, cutoff)
  if cascade.build(register.valid, repeated, cutoff) != file { panic("repeats changed the file") }
}

// Two numbers with one hash have to be stored exactly, and one in both lists has to be refused.
fn try_hard_numbers(take register: Register) {
  (twin, other_twin) = ("PERMIT-A00000001", "B0034376UiQUu9a5")
  register.valid.push(twin)
  register.revoked.push(other_twin)
  checker = Checker.open(cascade.build(register.valid, register.revoked, cutoff))
  if register.valid.any(number => checker.check(number, issued) != :valid)
      or register.revoked.any(number => checker.check(number, issued) != :revoked) {
    panic("a permit got the wrong answer beside two numbers with one hash")
  }

  in_both = register.valid[register.valid.size / 2]
  register.revoked.push(in_both)
  _ = cascade.build(register.valid, register.revoked, cutoff) catch conflict {
    if conflict.number != in_both { panic("{conflict.number} was named in place of {in_both}") }
    return
  }

  panic("{in_both} was in both lists, and wasn't refused")
}

fn main() {
  count = match Env.args() {
    [] => 10_000_000
    [given] => given.to_int() else panic("the argument has to be a number of permits")
    else => panic("there can only be one argument")
  }

  numbers = numbers_text(count)
  for (revoked_per_thousand, max_bits_each) in [(1, 19.0), (10, 14.0), (500, 5.2), (990, 14.0)] {
    try_register(register_of(numbers, revoked_per_thousand), max_bits_each)
  }

  try_recall(register_of(numbers, 10))
  try_pairs(register_of(numbers, 500))
  try_repeats(register_of(numbers, 10))
  try_hard_numbers(register_of(numbers, 500))
}
