// Runs random shifts past an auditor, which sees only the text that a client would. It moves the
// seedlings around its own books as the events say, and checks each rule in NOTES.md against them.
// It also knows which action should come next, down to the grippers and the cells.
import random
import ./bar { Bar }
import ./lots { Lot, Name, Side }
import ./plain_planner { Visit, all_grippers, plain_stops, plain_trip }
import ./plain_schedule { Decision, ListedTray, PlainSchedule }
import ./protocol
import ./replies
import ./robot { Robot }
import ./schedule { Percent }

// A seedling's label is how a map would show it if it had moved, as in "pine:300@t1r2c3".
type AuditedTray {
  lot: Lot,
  labels: Map<Text, Text> = Map(),  // By cell, as in "r2c3".
  discard_lines: List<Text> = [],
  stage: Text = "ungraded",
}

type Auditor {
  bar: Bar,
  schedule: PlainSchedule,
  trays: Map<Int, AuditedTray> = Map(),
  moved: Set<Text> = Set(),      // The labels of those that have been planted.
  held: Map<Int, Text> = Map(),  // Labels, by gripper.
  held_lot: Text = "",
  picked_from: Int = 0,
  picked_cells: Map<Int, Text> = Map(),  // By gripper.
  broken: Set<Int> = Set(),
  slipping: Set<Int> = Set(),
  stops_left: List<Visit> = [],
  fed: Int = 0,
  discarded: Int = 0,
  collected: Int = 0,
  good_by_lot: Map<Text, Int> = Map(),  // Less those that were dropped or culled.
  outcomes_by_lot: Map<Text, List<Text>> = Map(),
}

fn number_in(word: Str?) -> Int { word?.to_int() else panic("a number is missing") }

fn Auditor.note_tray(edit self, number: Int, lot: Lot, description: Str) {
  var tray = AuditedTray { lot }
  for row, row_text in description.split('/').list() {
    for column, word in row_text.words().list() {
      cell = "r{row + 1}c{column + 1}"
      if word != "." { tray.labels[cell] = "{word}@t{number}{cell}" }
    }
  }

  expect not @trays.has(number)
  @fed += tray.labels.size
  @trays[number] = tray
}

fn Auditor.shown(self, label: Str) -> Text {
  if @moved.has(label) { label } else { label.cut('@').0 }
}

// The tray that a load goes to.
fn Auditor.target(self) -> Int { plain_schedule.tray_for_stop(@listed_trays(), @held_lot) }

// Works out the rest of a trip afresh, after something that the pick didn't foresee.
fn Auditor.replan_stops(edit self) {
  if @held.is_empty() { return }
  load = @held.keys().sorted().map(gripper => gripper - 1)
  @stops_left = plain_stops(@bar, load, @trays[@target()].picture())
}

fn Auditor.note_fault(edit self, command: Str, gripper: Int) {
  @slipping.swap_remove(gripper)
  match command {
    "BREAK" => @broken.add(gripper)
    "SLIP" => if not @broken.has(gripper) { @slipping.add(gripper) }
    "REPAIR" => @broken.swap_remove(gripper)
    else => panic("there's no such command")
  }
}

fn Auditor.due_to_drop(self) -> List<Int> {
  @held.keys().sorted().filter(gripper => @broken.has(gripper) or @slipping.has(gripper))
}

fn Auditor.listed_trays(self) -> List<ListedTray> {
  @trays.map((number, tray) => ListedTray {
    number,
    lot: tray.lot.name,
    stage: tray.stage,
    seedlings: tray.labels.size,
    cells: tray.lot.rows * tray.lot.columns,
  })
}

// Returns none if the robot should be idle or stalled.
fn Auditor.due_decision(self) -> Decision? {
  if not @due_to_drop().is_empty() { return Decision { words: "DROP {@picked_from}" } }
  if not @held.is_empty() { return Decision { words: "PLANT {@target()}" } }
  @schedule.decide(@listed_trays(), can_pick: @broken.size < @bar.grippers)
}

fn Auditor.note_pause(self, word: Str) {
  expect @due_decision() is none
  is_pick_waiting = @schedule.decide(@listed_trays(), can_pick: true) is not none
  expect word == if is_pick_waiting { "stalled" } else { "idle" }
}

fn Auditor.note_event(edit self, line: Str) {
  due = @due_decision() else panic("the robot should have paused")
  expect "{line.trim()} ".starts_with("{due.words} ")

  words = line.words().list()
  number = number_in(words[1])
  expect @held.is_empty() == (words[0] is not "PLANT" | "DROP")
  match words[0] {
    "GRADE" => @note_grading(number, line)
    "DONOR" => expect replace(edit @trays[number].stage, "donor") == "waiting"
    "REQUEUE" => expect replace(edit @trays[number].stage, "waiting") == "donor"
    "PICK" => {
      unbroken = all_grippers(@bar).filter(gripper => not @broken.has(gripper + 1))
      target = due.tray_to_fill else panic("a pick has no tray to fill")
      trip = plain_trip(@bar, unbroken, @trays[number].picture(), @trays[target].picture())
      expect words[2..].join(" ") == visit_words(@bar, trip.pick)
      @stops_left = trip.stops
      @note_pick(number, linked_transfers(@bar, words[2..]))
    }
    "PLANT" => {
      expect words[2..].join(" ") == visit_words(@bar, @stops_left.remove(0))
      @note_planting(number, linked_transfers(@bar, words[2..]))
    }
    "DROP" => {
      @note_drop(number, words[2..].join(" "))
      @replan_stops()
    }
    "RELEASE" => @note_release(number, words[2])
    else => panic("there's no such event")
  }
}

fn AuditedTray.picture(self) -> Text {
  rows = List.filled_by(@lot.rows, row => List.filled_by(@lot.columns, column => {
    if @labels.has("r{row + 1}c{column + 1}") { "#" } else { "." }
  }))

  rows.map(row => row.join("")).join("/")
}

fn visit_words(bar: Bar, visit: Visit) -> Text {
  visit.grippers
    .map(gripper => "g{gripper + 1}=r{visit.row + 1}c{visit.column + gripper * bar.spacing + 1}")
    .join(" ")
}

fn Auditor.note_grading(edit self, number: Int, line: Str) {
  edit tray = @trays[number]
  expect replace(edit tray.stage, "waiting") == "ungraded"
  for cell, label in copy tray.labels {
    word = label.cut('@').0
    (species, leaf_area) = word.cut(':')
    if species == tray.lot.species and number_in(leaf_area) >= tray.lot.min_leaf_area { continue }
    reason = if species == tray.lot.species { "weak" } else { "wrong_species" }
    tray.discard_lines.push("DISCARD {cell} {word} {reason}\n")
    tray.labels.swap_remove(cell)
  }

  expect line == "GRADE {number} kept={tray.labels.size} discarded={tray.discard_lines.size}\n"
  @discarded += tray.discard_lines.size
  @good_by_lot.get_or_insert(tray.lot.name, 0) += tray.labels.size
}

// Reads words such as "g2=r1c3", and checks that one position of the bar explains them all.
fn linked_transfers(bar: Bar, words: [Str]) -> Map<Int, Text> {
  var cells = Map<Int, Text>(), positions = Set<(Text, Int)>()
  for word in words {
    (name, some(cell)) = word.cut('=') else panic("a transfer has no cell")
    gripper = number_in(name.strip_prefix("g"))
    expect 1 <= gripper <= bar.grippers and not cells.has(gripper)
    (row, column) = cell.cut('c')
    positions.add((row, number_in(column) - gripper * bar.spacing))
    cells[gripper] = cell
  }

  expect positions.size == 1
  cells
}

fn Auditor.note_pick(edit self, number: Int, transfers: Map<Int, Text>) {
  edit tray = @trays[number]
  expect tray.stage == "donor"
  @held_lot = tray.lot.name
  @picked_from = number
  @picked_cells = transfers
  for gripper, cell in transfers {
    expect not @broken.has(gripper)
    @held[gripper] = tray.labels.swap_remove(cell) else panic("an empty cell was picked")
  }
}

fn Auditor.note_planting(edit self, number: Int, transfers: Map<Int, Text>) {
  edit tray = @trays[number]
  expect tray.stage == "waiting" and tray.lot.name == @held_lot
  for gripper, cell in transfers {
    expect not tray.labels.has(cell) and not @broken.has(gripper)
    tray.labels[cell] = @held.swap_remove(gripper) else panic("an empty gripper opened")
    @moved.add(tray.labels[cell])
  }
}

fn Auditor.note_drop(edit self, number: Int, transfers: Str) {
  grippers = @due_to_drop()
  expect transfers == grippers.map(gripper => "g{gripper}={@picked_cells[gripper]}").join(" ")
  for gripper in grippers {
    cell = @picked_cells[gripper]
    label = @held.swap_remove(gripper) else panic("an empty gripper dropped")
    @trays[number].discard_lines.push("DISCARD {cell} {@shown(label)} dropped\n")
    @slipping.swap_remove(gripper)
  }

  @discarded += grippers.size
  @good_by_lot[@held_lot] -= grippers.size
}

// Returns whether the cull should be accepted.
fn Auditor.note_cull(edit self, number: Int, cell: Str) -> Bool {
  edit tray = @trays[number]
  if tray.stage is "ungraded" | "complete" { return false }
  if tray.stage == "partial" and tray.labels.size == 1 { return false }

  label = tray.labels.swap_remove(cell) else return false
  @good_by_lot[tray.lot.name] -= 1
  @discarded += 1
  @trays[number].discard_lines.push("DISCARD {cell} {@shown(label)} culled\n")
  @replan_stops()
  true
}

fn Auditor.note_release(edit self, number: Int, outcome: Str) {
  edit tray = @trays[number]
  expect replace(edit tray.stage, outcome) is "waiting" | "donor"
  expect (outcome == "complete") == (tray.labels.size == tray.lot.rows * tray.lot.columns)
  expect (outcome == "empty") == tray.labels.is_empty()
  @outcomes_by_lot.get_or_insert(tray.lot.name, []).push(outcome)
}

fn AuditedTray.heading(self, number: Int) -> Text {
  "TRAY {number} {@lot.name} {@stage} {@labels.size}/{@lot.rows * @lot.columns}\n"
}

fn Auditor.released_numbers(self) -> List<Int> {
  @trays.keys().filter(number => @trays[number].stage is "complete" | "partial" | "empty")
}

fn Auditor.note_collection(edit self, map: Str) {
  number = number_in(map.words().get(1))
  expect number == @released_numbers().min()
  tray = @trays.swap_remove(number) else panic("an unknown tray was collected")
  @collected += tray.labels.size

  var expected = tray.heading(number)
  for row in 1..=tray.lot.rows {
    expected.add("ROW {row}")
    for column in 1..=tray.lot.columns {
      label = tray.labels.get("r{row}c{column}") else "."
      expected.add(" {@shown(label)}")
    }

    expected.add("\n")
  }

  expect map == expected + tray.discard_lines.join("")
}

fn Auditor.status(self) -> Text {
  var lines = ""
  for number in @trays.keys().sorted() { lines.add(@trays[number].heading(number)) }
  for gripper in @held.keys().sorted() { lines.add("GRIPPER {gripper} {@held[gripper]}\n") }
  for gripper in 1..=@bar.grippers {
    if @broken.has(gripper) { lines.add("FAULT {gripper} broken\n") }
    if @slipping.has(gripper) { lines.add("FAULT {gripper} slipping\n") }
  }

  in_trays = @trays.values().sum(tray => tray.labels.size)
  lines.add("SEEDLINGS fed={@fed} trays={in_trays} grippers={@held.size}")
  lines + " discarded={@discarded} collected={@collected}\n"
}

// Leaf areas are close to the grade, and about one seedling in six fails it.
fn random_tray(edit rng: random.Rng, lot: Lot) -> Text {
  percent_sown = rng.below(130)
  var description = ""
  for cell in 0..lot.rows * lot.columns {
    if cell > 0 and cell % lot.columns == 0 { description.add(" /") }
    species: Text = if rng.below(20) == 0 { "birch" } else { lot.species }
    leaf_area = lot.min_leaf_area - 1 + rng.below(8)
    description.add(if rng.below(100) < percent_sown { " {species}:{leaf_area}" } else { " ." })
  }

  description
}

type Shift { robot: Robot, auditor: Auditor, lots: List<Lot> }

fn Shift.new(bar: Bar, sparse_percent: Percent, lots: [Lot]) -> Shift {
  var robot = Robot()
  robot.set_up(bar, sparse_percent)
  for lot in lots { robot.declare_lot(lot) }
  Shift { robot, auditor: Auditor { bar, schedule: PlainSchedule { sparse_percent } }, lots }
}

fn Shift.feed(edit self, lot: Lot, description: Str) {
  :feed(name, rows) = protocol.parse("TRAY {lot.name}{description}") else panic("it's a tray")
  @auditor.note_tray(@robot.feed(name, rows), lot, description)
}

fn Shift.fault(edit self, command: Str, number: Int) {
  :set_condition(gripper, condition) =
    protocol.parse("{command} {number}") else panic("it's a fault or a repair")
  @robot.set_condition(gripper, condition)
  @auditor.note_fault(command, number)
}

fn Shift.cull(edit self, number: Int, cell: Str) {
  :cull(tray, spot) = protocol.parse("CULL {number} {cell}") else panic("it's a cull")
  if @auditor.note_cull(number, cell) {
    @robot.cull(tray, spot)
  } else {
    expect @robot.cull(tray, spot) fails :cannot_cull
  }
}

// Returns whether the robot became idle or stalled.
fn Shift.run(edit self, max_steps: Int) -> Bool {
  for _ in 0..max_steps {
    match @robot.step() {
      :acted(event) => @auditor.note_event(replies.event_line(@robot.machine, event))
      :paused(pause) => {
        @auditor.note_pause(pause.name)
        return true
      }
    }
  }

  false
}

fn Shift.collect_all(edit self) {
  while @robot.collect() is some(tray) { @auditor.note_collection(replies.tray_map(tray)) }
  expect @auditor.released_numbers().is_empty()
}

fn Shift.finish(edit self, lot: Lot) {
  @robot.finish_lot(lot.name)
  @auditor.schedule.finished.add(lot.name)
}

// Feeds, steps, collects and finishes in a random order.
fn Shift.work(edit self, edit rng: random.Rng, commands: Int) {
  for _ in 0..commands {
    lot = @lots[rng.below(@lots.size)]
    match rng.below(40) {
      0..=17 => if @auditor.trays.size < 100 and not @auditor.schedule.finished.has(lot.name) {
        @feed(lot, random_tray(edit rng, lot))
      }
      18..=34 => _ = @run(max_steps: rng.below(20))
      35..=38 => @collect_all()
      else => @finish(lot)
    }

    expect replies.status(@robot.machine) == @auditor.status()
  }
}

// Works with faults and repairs between the steps, of one gripper or of the whole bar.
fn Shift.work_with_faults(edit self, edit rng: random.Rng, rounds: Int) {
  commands = ["BREAK", "SLIP", "REPAIR"]
  grippers = @auditor.bar.grippers
  for _ in 0..rounds {
    @work(edit rng, commands: 1)
    for _ in 0..rng.below(4) {
      command = commands[rng.below(commands.size)]
      if rng.below(8) == 0 {
        for number in 1..=grippers { @fault(command, number) }
      } else {
        @fault(command, 1 + rng.below(grippers))
      }

      _ = @run(max_steps: rng.below(3))
    }
  }

  // One gripper is enough to finish with.
  @fault("REPAIR", 1 + rng.below(grippers))
}

// Tries to cull from any tray that's in the robot: one cell, or about half of them.
fn Shift.inspect(edit self, edit rng: random.Rng) {
  numbers = @auditor.trays.keys()
  number = rng.choice(numbers) else return
  lot = @auditor.trays[number].lot
  for _ in 0..if rng.below(4) == 0 { lot.rows * lot.columns } else { 1 } {
    @cull(number, "r{1 + rng.below(lot.rows)}c{1 + rng.below(lot.columns)}")
  }

  expect replies.status(@robot.machine) == @auditor.status()
}

// Finishes every lot, empties the robot, and checks what each lot yielded.
fn Shift.close(edit self) {
  for lot in copy @lots { @finish(lot) }
  expect @run(max_steps: 5_000)
  @collect_all()
  expect @auditor.trays.is_empty() and @auditor.held.is_empty()
  expect replies.status(@robot.machine) == @auditor.status()

  for lot in @lots {
    good = @auditor.good_by_lot.get(lot.name) else 0
    outcomes = @auditor.outcomes_by_lot.get(lot.name) else []
    size = lot.rows * lot.columns
    expect outcomes.count(outcome => outcome == "complete") == good / size
    expect outcomes.count(outcome => outcome == "partial") == Int(good % size != 0)
  }
}

fn pine_lot(name: Name, rows: Side, columns: Side) -> Lot {
  Lot { name, species: "pine", min_leaf_area: 300, rows, columns }
}

test "a shift keeps every rule, in any order" (bar: Bar, sparse_percent: Percent, seed: u32) {
  var rng = random.new(seed)

  // The first two lots differ only in their names.
  north = pine_lot("north", rows: 1 + rng.below(3), columns: 1 + rng.below(8))
  wide = Lot { name: "wide", species: "fir", min_leaf_area: 1, rows: 1, columns: 32 }
  var shift = Shift(bar, sparse_percent, [north, Lot { ..north, name: "south" }, wide])
  shift.work(edit rng, commands: 60)
  shift.close()
}

test "so does a shift of tall trays" (bar: Bar, sparse_percent: Percent, seed: u32) {
  var rng = random.new(seed)
  tall = pine_lot("tall", rows: 4 + rng.below(29), columns: 1 + rng.below(4))
  var shift = Shift(bar, sparse_percent, [tall, pine_lot("tallest", rows: 32, columns: 2)])
  shift.work(edit rng, commands: 20)
  shift.close()
}

test "so does a shift that fills the robot" (sparse_percent: Percent, seed: u32) {
  set_time_limit(120s)
  var rng = random.new(seed)
  lots = List.filled_by(50, i => pine_lot("L{i}", rows: 1, columns: 8))
  var shift = Shift(Bar { grippers: 4, spacing: 1 }, sparse_percent, lots)

  // With two trays each, no lot is crowded by itself. Grading leaves none of them full or empty.
  for lot in lots + lots {
    good = 1 + rng.below(7)
    shift.feed(lot, " pine:300".repeat(good) + " .".repeat(8 - good))
  }

  expect shift.run(max_steps: 5_000)
  expect not shift.auditor.released_numbers().is_empty()
  shift.work(edit rng, commands: 20)
  shift.close()
}

test "so does a shift of the largest trays" {
  largest = pine_lot("largest", rows: 32, columns: 32)
  var rng = random.new(1), shift = Shift(Bar { grippers: 4, spacing: 1 }, 50, [largest])
  for _ in 0..3 { shift.feed(largest, random_tray(edit rng, largest)) }
  shift.close()
}

test "so does a shift whose grippers fail" (bar: Bar, sparse_percent: Percent, seed: u32) {
  var rng = random.new(seed)
  north = pine_lot("north", rows: 1 + rng.below(3), columns: 1 + rng.below(8))
  wide = pine_lot("wide", rows: 1, columns: 32)
  var shift = Shift(bar, sparse_percent, [north, Lot { ..north, name: "south" }, wide])
  shift.work_with_faults(edit rng, rounds: 60)
  shift.close()
}

// Random faults seldom meet a seedling on its second move, so this aims a slip at each of those.
test "so does a shift that drops seedlings that were moved before" {
  lot = pine_lot("north", rows: 2, columns: 4)
  var shift = Shift(Bar { grippers: each(1..=4), spacing: 1 }, 25, [lot]), slips = 0

  // The first two trays are merged, and the result then gives all that it has to the others.
  shift.feed(lot, " pine:301 . . . / . . . pine:302")
  shift.feed(lot, " . pine:303 pine:304 . / . pine:305 . .")
  expect shift.run(max_steps: 100)
  for _ in 0..5 {
    shift.feed(lot, " pine:300 . pine:300 pine:300 / pine:300 pine:300 pine:300 pine:300")
  }

  while not shift.run(max_steps: 1) {
    for gripper, label in copy shift.auditor.held {
      if label.contains("@t1r") and shift.auditor.picked_from == 2 {
        shift.fault("SLIP", gripper)
        slips += 1
      }
    }
  }

  expect slips == 2
  shift.close()
}

test "so does a full robot that stalls" {
  lots = List.filled_by(50, i => pine_lot("L{i}", rows: 1, columns: 4))
  var rng = random.new(1), shift = Shift(Bar { grippers: 2, spacing: 1 }, 50, lots)
  for lot in lots + lots { shift.feed(lot, " pine:300 pine:300 pine:300 .") }
  for number in 1..=2 { shift.fault("BREAK", number) }

  expect shift.run(max_steps: 5_000)
  expect shift.robot.step() is :paused(:stalled) and shift.auditor.released_numbers().is_empty()
  shift.fault("REPAIR", 2)
  shift.work_with_faults(edit rng, rounds: 40)
  shift.close()
}

test "so does a shift with culls and faults" (bar: Bar, sparse_percent: Percent, seed: u32) {
  var rng = random.new(seed)
  north = pine_lot("north", rows: 1 + rng.below(3), columns: 1 + rng.below(8))
  var shift = Shift(bar, sparse_percent, [north, pine_lot("wide", rows: 1, columns: 32)])
  for _ in 0..40 {
    shift.work_with_faults(edit rng, rounds: 1)
    shift.inspect(edit rng)
  }

  shift.close()
}

// Trays that are about equally full change places with a cull or two. So trips turn, and donors go
// back to wait.
test "so does a shift that's inspected after each action" (bar: Bar, seed: u32) {
  var rng = random.new(seed)
  lot = pine_lot("north", rows: 2, columns: 6)
  var shift = Shift(bar, 50, [lot])
  for _ in 0..2 + rng.below(3) {
    var cells = List.filled_by(12, cell => if cell < 7 { " pine:300" } else { " ." })
    rng.shuffle(edit cells)
    shift.feed(lot, cells.chunks(6).map(row => row.join("")).join(" /"))
  }

  shift.finish(lot)
  while not shift.run(max_steps: 1) { shift.inspect(edit rng) }
  shift.close()
}

// Random culls seldom send a seedling back to its first cell, so these are aimed to.
test "so does a shift that drops a seedling that came home" {
  lot = pine_lot("north", rows: 1, columns: 6)
  var shift = Shift(Bar { grippers: 1, spacing: 1 }, 50, [lot])
  shift.feed(lot, " . . pine:300 pine:301 pine:302 pine:303")
  shift.feed(lot, " pine:304 pine:305 pine:306 . . .")
  _ = shift.run(max_steps: 5)
  expect shift.auditor.trays[1].labels["r1c1"] == "pine:304@t2r1c1"
  for column in 3..=6 { shift.cull(1, "r1c{column}") }

  // Two more trays crowd the lot, so the first gives back what it was given.
  shift.feed(lot, " pine:300 . . . . .")
  shift.feed(lot, " pine:300 . . . . .")
  _ = shift.run(max_steps: 6)
  expect shift.auditor.trays[2].labels["r1c1"] == "pine:304@t2r1c1"

  // Then the second is the donor again.
  for tray in 3..=4 { shift.cull(tray, "r1c1") }
  shift.feed(lot, " pine:300 pine:300 pine:300 pine:300 pine:300 .")
  shift.fault("SLIP", 1)
  expect shift.run(max_steps: 100)
  expect shift.auditor.trays[2].discard_lines == ["DISCARD r1c1 pine:304@t2r1c1 dropped\n"]
  shift.close()
}
