import system { FakeLog, FakeStdout }

// The coast train leaves four minutes after the stopper arrives, and the change takes five.
const expected = """
  From Ashby
    To Capital
      07:00 - 08:05  07:00 stopper to Junction, then 07:25 express to Capital
      07:00 - 08:50  07:00 stopper to Capital
      12:00 - 13:05  12:00 stopper to Junction, then 12:25 express to Capital
      12:00 - 13:50  12:00 stopper to Capital
      17:00 - 18:05  17:00 stopper to Junction, then 17:25 express to Capital
      17:00 - 18:50  17:00 stopper to Capital
    To Seaton
      07:00 - 12:55  07:00 stopper to Junction, then 12:24 coast train to Seaton
      12:00 - 17:55  12:00 stopper to Junction, then 17:24 coast train to Seaton
  From Ashby, while the fast line is closed
    To Capital
      07:00 - 08:50  07:00 stopper to Capital
      12:00 - 13:50  12:00 stopper to Capital
      17:00 - 18:50  17:00 stopper to Capital
    To Seaton
      07:00 - 12:55  07:00 stopper to Junction, then 12:24 coast train to Seaton
      12:00 - 17:55  12:00 stopper to Junction, then 17:24 coast train to Seaton

  """

test "the demo prints both posters" {
  var stdout = FakeStdout.new()
  code = with Console = edit stdout, Log = FakeLog.new() { main() }
  expect code == 0
  expect stdout.out.utf8_lossy() == expected
}
