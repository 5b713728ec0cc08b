// The claims in proved.stet are about calls that return. These show that such calls do.

import ./helpers { issue, jan_1, revoke }

const cutoff = jan_1
const history = [issue("A-1"), revoke("A-1")]

fn answer_for(downloads: [Download]) -> Answer {
  answer_after_downloads(["A-1"], ["A-2"], cutoff, history, downloads, "A-1", cutoff)
}

fn answer_after(downloads: [Size]) -> Answer {
  answer_for(downloads.map(made => Download { made }))
}

test "only a table for the same file is taken" {
  file = build(["A-1"], ["A-2"], cutoff)
  expect download_for_other_file(file, file, history) succeeds
  expect download_for_other_file(
    file,
    build(["A-2"], ["A-1"], cutoff),
    history,
  ) fails Mismatch.other_file
}

test "a supplement acts as its table, and a device's own count is enough to catch up" {
  file = build(["A-1"], ["A-2"], cutoff)
  var checker = Checker.open(file)
  checker.update(Exceptions.decode(published(file, history[..1])))
  whole = Exceptions.decode(published(file, history))
  expect supplement_acts_as_its_table(checker, whole, each(0, 1))
  expect not supplement_acts_as_its_table(checker, whole, 2)  // A gap

  ask_with_own_count(edit checker, whole)
  expect checker.exceptions == whole
}

test answer_after {
  []           => :not_covered
  [1]          => :valid
  [1, 2]       => :revoked
  [2, 1, 0, 2] => :revoked
}

test "a supplement counts once it leaves no gap" {
  first = Download { made: 1, left_out: 0 }
  second = Download { made: 2, left_out: 1 }
  expect answer_for([second]) == :not_covered
  expect answer_for([second, first]) == :valid
  expect answer_for([second, first, second, first]) == :revoked
  expect answer_for([Download { made: 1 }, second, Download { made: 1 }]) == :revoked
}

test "a later pair is accepted, and earlier or repeated ones leave it in place" {
  (first, second) = (build(["A-1"], [], cutoff), build(["A-1"], ["A-2"], cutoff + 1s))
  var checker = Checker.open(first)
  now = cutoff + 1s
  expect answer_after_pair(edit checker, ["A-1"], ["A-2"], now, history, now, "A-1", cutoff)
    == :revoked

  whole = Exceptions.decode(published(second, history))
  expect pair_acts_as_a_new_checker(edit checker, second, whole, now, "A-2", cutoff)

  take_pairs(edit checker, [first, second].map(file => Pair {
    file,
    its_table: Exceptions.new(file),
    taken_at: now,
  }))

  expect checker.cutoff() == cutoff + 1s
  expect checker.exceptions == whole
}
