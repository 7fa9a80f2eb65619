import system { FakeStdout }

test "the demo crops, aims and explains a refusal" {
  var stdout = FakeStdout.new()
  _ = with Console = edit stdout { main() }
  expect stdout.out.utf8_lossy().lines() == [
    "Crop from (6, 9) for 11: the host, Ada, Ben",
    "Aim at (13, 14) for 7: the host, Ada",
    "Can't light the band too: required points 0 and 5 span more than the disk's diameter",
  ]
}
