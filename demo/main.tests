import system { FakeLog, FakeStdout }

test "numbering the entries ends silent corruption and extra loss, but a cut can still be missed" {
  var stdout = FakeStdout.new()
  code = with Console = edit stdout, Log = FakeLog.new() { main() }
  expect code == 0

  printed = stdout.out.utf8_lossy()
  (plain, rest) = printed.cut_text("Numbered log")
  expect plain.contains("silent corruption") and plain.contains("extra loss")
  expect plain.contains("silently gives: open ann, pay 125, open ann, pay 125, open bob")

  numbered = rest else panic("both designs are printed")
  expect not numbered.contains("corruption") and not numbered.contains("extra loss")
  expect numbered.contains("silent loss")
}
