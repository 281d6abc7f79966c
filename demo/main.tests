import system { FakeLog, FakeStdout }

test "the careless transfer is caught thawing Eve's account" {
  var stdout = FakeStdout.new()
  code = with Console = edit stdout, Log = FakeLog.new() { main() }
  expect code == 0
  expect stdout.out.utf8_lossy() == """
    transfer passed
    careless_transfer failed:
    unmet: the payment is counted (found 0 of 1)
    side effect: "ann": payments 0 -> 2 (+2)
    side effect: "eve": is_frozen changed, unseen by any accessor

    """
}
