// Tests of which tray gives, which is filled, and when. Trays are numbered as they're fed in.
import ./pictures { lot_for, rows_of }
import ./replies

fn Robot.feed_all(edit self, drawings: [Str], lot: Name = "P27") {
  if not @lots.has(lot) { @declare_lot(lot_for(drawings[0], lot)) }
  for picture in drawings { _ = @feed(lot, rows_of(picture)) }
}

// Runs until the robot is idle, and returns what it decided about each tray.
fn Robot.decisions(edit self) -> List<Text> {
  var lines = List<Text>()
  while @step() is :acted(event) {
    if event.action.job is not :grade | :pick(_) | :plant(_) {
      lines.push(replies.event_line(@machine, event).trim())
    }
  }

  lines
}

test "the sparsest tray gives first, and the next takes over when it's empty" {
  var robot = Robot()
  robot.feed_all(["###w/.w#.", "###w/#w#w", "w#../..x#", "####/###w"])
  expect robot.decisions() == [
    "DONOR 3 sparse",
    "RELEASE 4 complete",
    "RELEASE 3 empty",
    "DONOR 1 sparse",
    "RELEASE 2 complete",
  ]
}

test "well-filled trays wait for a sparse one, which then stays the donor" {
  var robot = Robot()
  robot.feed_all(["#####...", "######..", "#######."])
  expect robot.decisions() == []
  robot.feed_all(["####...."])
  expect robot.decisions()
    == ["DONOR 4 sparse", "RELEASE 3 complete", "RELEASE 2 complete", "RELEASE 4 empty"]
}

test "sparse trays don't fill each other while there's room to wait" {
  var robot = Robot()
  robot.feed_all(["##..", "#...", "..##"])
  expect robot.decisions() == []
  robot.feed_all([".#.."])
  expect robot.decisions() == [
    "DONOR 2 sparse", "RELEASE 2 empty", "DONOR 4 sparse", "RELEASE 1 complete", "RELEASE 4 empty",
  ]
}

test "a crowded bench makes a donor of a well-filled tray, until a sparser one comes" {
  var robot = Robot()
  robot.feed_all(["###########.", "##########..", "###########.", "###########."])
  expect robot.decisions()
    == ["DONOR 2 crowded", "RELEASE 1 complete", "RELEASE 3 complete", "RELEASE 4 complete"]
  robot.feed_all(["#####......."])
  expect robot.decisions()
    == ["REQUEUE 2", "DONOR 5 sparse", "RELEASE 2 complete", "RELEASE 5 empty"]
}

test "a donor is no use to another lot, even of the same species" {
  var robot = Robot()
  robot.feed_all(["##..", "###."], lot: "north")
  robot.feed_all(["###."], lot: "south")
  expect robot.decisions() == ["DONOR 1 sparse", "RELEASE 2 complete"]
  expect robot.tray(1).seedling_count == 1 and robot.tray(3).seedling_count == 3
}

test "finishing a lot fills all that it can, and leaves other lots waiting" {
  var robot = Robot()
  robot.feed_all(["###.", ".###", "#.##"])
  robot.feed_all(["###.", ".###"], lot: "other")
  robot.finish_lot("P27")
  expect robot.decisions()
    == ["DONOR 2 finishing", "RELEASE 1 complete", "RELEASE 3 complete", "RELEASE 2 partial"]
}

test "a tray that's one seedling short leaves as partial" {
  var robot = Robot()
  robot.feed_all(["##w.", "x.#."])
  robot.finish_lot("P27")
  expect robot.decisions() == ["DONOR 2 sparse", "RELEASE 2 empty", "RELEASE 1 partial"]
}

test "a seedling that's moved twice keeps its first origin" {
  var robot = Robot()
  robot.feed_all(["......#", "...####"])
  expect robot.decisions() == ["DONOR 1 sparse", "RELEASE 1 empty"]
  for _ in 0..5 { robot.feed_all(["######."]) }
  expect robot.decisions().has("RELEASE 2 empty")

  moved = robot.machine.trays[2..].filter_map(tray => tray.cells[6])
  expect moved.map(seedling => (seedling.origin_tray, seedling.origin_cell)).sorted()
    == [(1, 6), (2, 3), (2, 4), (2, 5), (2, 6)]
}
