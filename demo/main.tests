import system { FakeLog, FakeStdout }

test "each receiver gets as much as it can take" {
  var stdout = FakeStdout.new()
  with Console = edit stdout, Log = FakeLog.new() { main() }

  printed = stdout.out.utf8_lossy()
  expect printed.contains("  list\n      item Startup: 0.4 s\n")
  expect printed.contains("[The team, with a cake] ⏎ Update by Friday. ⏎ Startup: 0.4 s; Memory")
  expect printed.contains("Version 2 is out ⏎ Update by Friday. ⏎ Guide: https://example.com/2\n")
  expect printed.ends_with("no declared substitutes make the url at /4/0 fit\n")
}
