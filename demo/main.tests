import system { FakeLog, FakeStdout }

test "the patient reaches the answering service, and the lab reaches Eve" {
  var stdout = FakeStdout.new()
  code = with Console = edit stdout, Log = FakeLog.new() { main() }
  expect code == 0

  output = stdout.out.utf8_lossy()
  expect output.contains("  70s  falls back to answering service")
  expect output.contains("never reached: dan, because of the limit of nurses at 40s")
  expect output.ends_with("  44s  accepted by eve's mobile\n")
}
