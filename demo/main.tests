import system { FakeLog, FakeStdout }

test "two routines share a chain of stubs, which goes with the second of them" {
  var stdout = FakeStdout.new()
  code = with Console = edit stdout, Log = FakeLog.new() { main() }
  expect code == 0
  expect stdout.out.utf8_lossy().lines() == [
    "copy_bytes is at 16",
    "report_error is at 3900",
    "read_line is at 80",
    "  it calls 16 directly",
    "  it calls 3900 through [268, 2048]",
    "  write a stub at 268 to 2048",
    "  write a stub at 2048 to 3900",
    "read_block is at 128",
    "  it calls 16 directly",
    "  it calls 3900 through [268, 2048]",
    "report_error stays: the block is still the target of 2 calls",
    "read_line is freed, with 0 stubs",
    "read_block is freed, with 2 stubs",
    "report_error is freed, with 0 stubs",
  ]
}
