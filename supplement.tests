import ./samples { twins }

fn revoke(number: Str) -> Change { Change { number, status: :revoked } }
fn reinstate(number: Str) -> Change { Change { number, status: :valid } }

fn table_of(changes: [Change]) -> Exceptions {
  var exceptions = Exceptions { file_id: 7 }
  for change in changes { exceptions.record(change.number, change.status) }
  exceptions
}

test "a supplement holds the changes after its start, and never starts past the table's end" {
  whole = table_of([revoke("A"), revoke("B"), revoke("B"), reinstate("A")])
  expect whole.supplement_after(0).changes == whole.changes
  expect whole.supplement_after(1).start == 1
  expect whole.supplement_after(1).changes == [revoke("B"), reinstate("A")]

  at_end = whole.supplement_after(each(3, 4, Int.max_value()))
  expect at_end.start == 3 and at_end.changes.is_empty()
}

test "the checksum tells apart changes that are nearly the same" {
  histories: List<List<Change>> = [
    [],
    [reinstate("")],
    [revoke("")],
    [reinstate(""), revoke("")],
    [reinstate("A")],
    [revoke("A")],
    [revoke("A"), revoke("B")],
    [revoke("B"), revoke("A")],
    [revoke("A"), reinstate("B")],
    [reinstate("A"), revoke("B")],
    [revoke("AB"), revoke("")],
    [revoke(""), revoke("AB")],
    [revoke("AB")],
    [revoke(twins[0].0)],
    [revoke(twins[0].1)],
  ]

  checksums = histories.map(changes => table_of(changes).supplement_after(2).checksum_before)
  expect Set.of(checksums).size == histories.size
}
