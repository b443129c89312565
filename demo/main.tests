import system { FakeLog, FakeStdout }

test "the demo shows each way to merge and to read" {
  var stdout = FakeStdout.new()
  code = with Console = edit stdout, Log = FakeLog.new() { main() }
  expect code == 0
  expect stdout.out.utf8_lossy() == """
    Every record:
      bolt 40, from monday[0]
      bolt deleted, from tuesday[0]
      nut 15, from monday[1]
      nut deleted, from tuesday[1]
      nut 8, from wednesday[0]
      washer 70, from wednesday[1]
    In stock now:
      nut 8, from wednesday[0]
      washer 70, from wednesday[1]
    The most that was ever in stock:
      bolt 40, from monday[0], tuesday[0]
      nut 15, from monday[1], tuesday[1], wednesday[0]
      washer 70, from wednesday[1]
    With a list that isn't sorted:
      list 1 is out of order at position 1
    Every record from nut on, page 1:
      nut 15, from monday[1]
      nut deleted, from tuesday[1]
      nut 8, from wednesday[0]
    Every record from nut on, page 2:
      washer 70, from wednesday[1]
    The first part after nut that's in stock:
      washer 70, from wednesday[1]
    The most nuts that were ever in stock:
      nut 15, from monday[1], tuesday[1], wednesday[0]
    In stock on day 4, by the records that are still good:
      nut 8, from wednesday[0]
      washer 70, from wednesday[1]
    In stock on day 5, by the records that are still good:
      washer 70, from wednesday[1]
    The first line of two indexes:
      bolt [1, 4, 7]
    All of them, though one line's pages aren't sorted:
      a merge in the combining function found its list 1 out of order at position 2

    """
}
