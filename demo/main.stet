// A register publishes a file, an exception table, a supplement and then next month's pair, and an
// inspector checks permits with them.

import cascade { Checker, Exceptions, Supplement }

const cutoff = Moment.from_seconds(1_798_761_600)  // The start of 2027
const last_year = cutoff - 24h * 200
const this_year = cutoff + 24h * 5
const next_month = cutoff + 24h * 31

fn show(checker: Checker, number: Str, issued: Moment) {
  Console.print("  {number} is {checker.check(number, issued).name}")
}

fn main() {
  // The register has 10,000 permits, and every hundredth one is revoked.
  var valid = List<Text>(), revoked = List<Text>()
  for serial in 1..=10_000 {
    edit group = if serial % 100 == 0 { revoked } else { valid }
    group.push("PERMIT-{serial}")
  }

  file = cascade.build(valid, revoked, cutoff)

  // The inspector downloads the file, and then needs no connection.
  var checker = Checker.open(file)
  Console.print("With a file of {file.size} bytes:")
  show(checker, "PERMIT-42", last_year)
  show(checker, "PERMIT-700", last_year)
  show(checker, "PERMIT-10001", this_year)

  // Later, the register revokes one permit, reinstates another and issues a third.
  var changes = Exceptions.new(file)
  changes.record("PERMIT-42", :revoked)
  changes.record("PERMIT-700", :valid)
  changes.record("PERMIT-10001", :valid)
  download = changes.encode()

  checker.update(Exceptions.decode(download))
  Console.print("With an exception table of {download.size} bytes as well:")
  show(checker, "PERMIT-42", last_year)
  show(checker, "PERMIT-700", last_year)
  show(checker, "PERMIT-10001", this_year)

  // The next day, the device asks for just the changes that it lacks.
  changes.record("PERMIT-10001", :revoked)
  supplement = changes.supplement_after(checker.exceptions.changes.size).encode()

  checker.apply(Supplement.decode(supplement))
  Console.print("And with a supplement of {supplement.size} bytes:")
  show(checker, "PERMIT-10001", this_year)

  // Next month, the register brings its lists up to date, and publishes a new file with its table.
  valid.retain(number => number != "PERMIT-42")
  revoked.retain(number => number != "PERMIT-700")
  valid.push("PERMIT-700")
  revoked.append(["PERMIT-42", "PERMIT-10001"])
  next_file = cascade.build(valid, revoked, next_month)

  var next_changes = Exceptions.new(next_file)
  next_changes.record("PERMIT-10001", :valid)

  now = next_month + 12h  // A real device reads `Clock.now()`.
  checker.take_pair(next_file, Exceptions.decode(next_changes.encode()), now)
  Console.print("With next month's file and its table:")
  show(checker, "PERMIT-42", last_year)
  show(checker, "PERMIT-700", last_year)
  show(checker, "PERMIT-10001", this_year)
}
