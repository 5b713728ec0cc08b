import system { FakeLog, FakeStdout }

test "the exceptions change all three answers, and a supplement and a pair each change one again" {
  var stdout = FakeStdout.new()
  code = with Console = edit stdout, Log = FakeLog.new() { main() }
  expect code == 0
  expect stdout.out.utf8_lossy() == """
    With a file of 199 bytes:
      PERMIT-42 is valid
      PERMIT-700 is revoked
      PERMIT-10001 is not_covered
    With an exception table of 59 bytes as well:
      PERMIT-42 is revoked
      PERMIT-700 is valid
      PERMIT-10001 is valid
    And with a supplement of 45 bytes:
      PERMIT-10001 is revoked
    With next month's file and its table:
      PERMIT-42 is revoked
      PERMIT-700 is valid
      PERMIT-10001 is valid

    """
}
