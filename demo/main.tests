import system { FakeLog, FakeStdout }

test "the wall and its squares shrink toward the far end" {
  var stdout = FakeStdout.new()
  code = with Console = edit stdout, Log = FakeLog.new() { main() }
  expect code == 0
  lines = stdout.out.utf8_lossy().lines().map(line => copy line)
  expect lines[0] == "######"
  expect lines[12] == "###################..............###########........#######.....#####..."
  expect lines[24] == "The columns are [19, 14, 11, 8, 7, 5, 5, 3] pixels wide."
  expect lines[25] == "A wall that's clipped at pixel 40 starts in column 2."
}

test "the room's walls fill the screen, and its pillar hides the wall behind it" {
  var stdout = FakeStdout.new()
  code = with Console = edit stdout, Log = FakeLog.new() { main() }
  expect code == 0
  lines = stdout.out.utf8_lossy().lines().map(line => copy line)
  expect lines.size == 48 and lines[27] == "A room, from inside:"
  expect lines[28] == "###"
  expect lines[32] == "##########......#                         %@@@@@@@@@@            .######"
  expect lines[38] == "##########......####...======------======-%@@@@@@@@@@---####......######"
}
