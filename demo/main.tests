import system { FakeLog, FakeStdout }

test "the demo lowers the poster's peak" {
  var stdout = FakeStdout.new()
  code = with Console = edit stdout, Log = FakeLog.new() { main() }
  expect code == 0
  expect stdout.out.utf8_lossy().lines().last_items(3) == [
    "As written, the peak is 236 MB.",
    "As planned, it's 173 MB, which is optimal.",
    "Alive at the peak: backdrop, denoised, blurred, mask, histogram",
  ]
}
