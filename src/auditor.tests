// An auditor sees only the text that a client would. It moves the seedlings around its own books as
// the events say, and checks the robot's rules against them. It sees no connection, so the rules
// about those are left to scenes/. It also knows which action should come next, down to the
// grippers and the cells.
import ./bar { Bar }
import ./lots { Lot }
import ./plain_planner { Visit, all_grippers, plain_stops, plain_trip }
import ./plain_schedule { Decision, ListedTray, PlainSchedule }

// A seedling's label is how a map would show it if it had moved, as in "pine:300@t1r2c3".
pub data AuditedTray {
  lot: Lot,
  labels: Map<Text, Text> = Map(),  // By cell, as in "r2c3".
  discard_lines: List<Text> = [],
  stage: Text = "ungraded",
}

pub data Auditor {
  bar: Bar,
  schedule: PlainSchedule,
  trays: Map<Int, AuditedTray> = Map(),
  moved: Set<Text> = Set(),      // The labels of those that have been planted.
  held: Map<Int, Text> = Map(),  // Labels, by gripper.
  held_lot: Text = "",
  picked_from: Int = 0,
  picked_cells: Map<Int, Text> = Map(),  // By gripper.
  broken: Set<Int> = Set(),
  slipping: Set<Int> = Set(),
  stops_left: List<Visit> = [],
  fed: Int = 0,
  discarded: Int = 0,
  collected: Int = 0,
  good_by_lot: Map<Text, Int> = Map(),  // Less those that were dropped or culled.
  outcomes_by_lot: Map<Text, List<Text>> = Map(),
}

fn number_in(word: Str?) -> Int { word?.to_int() else panic("a number is missing") }

pub fn Auditor.note_tray(edit self, number: Int, lot: Lot, description: Str) {
  var tray = AuditedTray { lot }
  for row, row_text in description.split('/').list() {
    for column, word in row_text.words().list() {
      cell = "r{row + 1}c{column + 1}"
      if word != "." { tray.labels[cell] = "{word}@t{number}{cell}" }
    }
  }

  expect not @trays.has(number)
  @fed += tray.labels.size
  @trays[number] = tray
}

fn Auditor.shown(self, label: Str) -> Text {
  if @moved.has(label) { label } else { label.cut('@').0 }
}

// The tray that a load goes to.
fn Auditor.target(self) -> Int { plain_schedule.tray_for_stop(@listed_trays(), @held_lot) }

// Works out the rest of a trip afresh, after something that the pick didn't foresee.
fn Auditor.replan_stops(edit self) {
  if @held.is_empty() { return }
  load = @held.keys().sorted().map(gripper => gripper - 1)
  @stops_left = plain_stops(@bar, load, @trays[@target()].picture())
}

pub fn Auditor.note_fault(edit self, command: Str, gripper: Int) {
  @slipping.swap_remove(gripper)
  match command {
    "BREAK" => @broken.add(gripper)
    "SLIP" => if not @broken.has(gripper) { @slipping.add(gripper) }
    "REPAIR" => @broken.swap_remove(gripper)
    else => panic("there's no such command")
  }
}

fn Auditor.due_to_drop(self) -> List<Int> {
  @held.keys().sorted().filter(gripper => @broken.has(gripper) or @slipping.has(gripper))
}

fn Auditor.listed_trays(self) -> List<ListedTray> {
  @trays.map((number, tray) => ListedTray {
    number,
    lot: tray.lot.name,
    stage: tray.stage,
    seedlings: tray.labels.size,
    cells: tray.lot.rows * tray.lot.columns,
  })
}

// Returns none if the robot should be idle or stalled.
fn Auditor.due_decision(self) -> Decision? {
  if not @due_to_drop().is_empty() { return Decision { words: "DROP {@picked_from}" } }
  if not @held.is_empty() { return Decision { words: "PLANT {@target()}" } }
  @schedule.decide(@listed_trays(), can_pick: @broken.size < @bar.grippers)
}

pub fn Auditor.note_pause(self, word: Str) {
  expect @due_decision() is none
  is_pick_waiting = @schedule.decide(@listed_trays(), can_pick: true) is not none
  expect word == if is_pick_waiting { "stalled" } else { "idle" }
}

pub fn Auditor.note_event(edit self, line: Str) {
  due = @due_decision() else panic("the robot should have paused")
  expect "{line.trim()} ".starts_with("{due.words} ")

  words = line.words().list()
  number = number_in(words[1])
  expect @held.is_empty() == (words[0] is not "PLANT" | "DROP")
  match words[0] {
    "GRADE" => @note_grading(number, line)
    "DONOR" => expect replace(edit @trays[number].stage, "donor") == "waiting"
    "REQUEUE" => expect replace(edit @trays[number].stage, "waiting") == "donor"
    "PICK" => {
      unbroken = all_grippers(@bar).filter(gripper => not @broken.has(gripper + 1))
      target = due.tray_to_fill else panic("a pick has no tray to fill")
      trip = plain_trip(@bar, unbroken, @trays[number].picture(), @trays[target].picture())
      expect words[2..].join(" ") == visit_words(@bar, trip.pick)
      @stops_left = trip.stops
      @note_pick(number, linked_transfers(@bar, words[2..]))
    }
    "PLANT" => {
      expect words[2..].join(" ") == visit_words(@bar, @stops_left.remove(0))
      @note_planting(number, linked_transfers(@bar, words[2..]))
    }
    "DROP" => {
      @note_drop(number, words[2..].join(" "))
      @replan_stops()
    }
    "RELEASE" => @note_release(number, words[2])
    else => panic("there's no such event")
  }
}

fn AuditedTray.picture(self) -> Text {
  rows = List.filled_by(@lot.rows, row => List.filled_by(@lot.columns, column => {
    if @labels.has("r{row + 1}c{column + 1}") { "#" } else { "." }
  }))

  rows.map(row => row.join("")).join("/")
}

fn visit_words(bar: Bar, visit: Visit) -> Text {
  visit.grippers
    .map(gripper => "g{gripper + 1}=r{visit.row + 1}c{visit.column + gripper * bar.spacing + 1}")
    .join(" ")
}

fn Auditor.note_grading(edit self, number: Int, line: Str) {
  edit tray = @trays[number]
  expect replace(edit tray.stage, "waiting") == "ungraded"
  for cell, label in copy tray.labels {
    word = label.cut('@').0
    (species, leaf_area) = word.cut(':')
    if species == tray.lot.species and number_in(leaf_area) >= tray.lot.min_leaf_area { continue }
    reason = if species == tray.lot.species { "weak" } else { "wrong_species" }
    tray.discard_lines.push("DISCARD {cell} {word} {reason}\n")
    tray.labels.swap_remove(cell)
  }

  expect line == "GRADE {number} kept={tray.labels.size} discarded={tray.discard_lines.size}\n"
  @discarded += tray.discard_lines.size
  @good_by_lot.get_or_insert(tray.lot.name, 0) += tray.labels.size
}

// Reads words such as "g2=r1c3", and checks that one position of the bar explains them all.
fn linked_transfers(bar: Bar, words: [Str]) -> Map<Int, Text> {
  var cells = Map<Int, Text>(), positions = Set<(Text, Int)>()
  for word in words {
    (name, some(cell)) = word.cut('=') else panic("a transfer has no cell")
    gripper = number_in(name.strip_prefix("g"))
    expect 1 <= gripper <= bar.grippers and not cells.has(gripper)
    (row, column) = cell.cut('c')
    positions.add((row, number_in(column) - gripper * bar.spacing))
    cells[gripper] = cell
  }

  expect positions.size == 1
  cells
}

fn Auditor.note_pick(edit self, number: Int, transfers: Map<Int, Text>) {
  edit tray = @trays[number]
  expect tray.stage == "donor"
  @held_lot = tray.lot.name
  @picked_from = number
  @picked_cells = transfers
  for gripper, cell in transfers {
    expect not @broken.has(gripper)
    @held[gripper] = tray.labels.swap_remove(cell) else panic("an empty cell was picked")
  }
}

fn Auditor.note_planting(edit self, number: Int, transfers: Map<Int, Text>) {
  edit tray = @trays[number]
  expect tray.stage == "waiting" and tray.lot.name == @held_lot
  for gripper, cell in transfers {
    expect not tray.labels.has(cell) and not @broken.has(gripper)
    tray.labels[cell] = @held.swap_remove(gripper) else panic("an empty gripper opened")
    @moved.add(tray.labels[cell])
  }
}

fn Auditor.note_drop(edit self, number: Int, transfers: Str) {
  grippers = @due_to_drop()
  expect transfers == grippers.map(gripper => "g{gripper}={@picked_cells[gripper]}").join(" ")
  for gripper in grippers {
    cell = @picked_cells[gripper]
    label = @held.swap_remove(gripper) else panic("an empty gripper dropped")
    @trays[number].discard_lines.push("DISCARD {cell} {@shown(label)} dropped\n")
    @slipping.swap_remove(gripper)
  }

  @discarded += grippers.size
  @good_by_lot[@held_lot] -= grippers.size
}

// Returns whether the cull should be accepted.
pub fn Auditor.note_cull(edit self, number: Int, cell: Str) -> Bool {
  edit tray = @trays[number]
  if tray.stage is "ungraded" | "complete" { return false }
  if tray.stage == "partial" and tray.labels.size == 1 { return false }

  label = tray.labels.swap_remove(cell) else return false
  @good_by_lot[tray.lot.name] -= 1
  @discarded += 1
  @trays[number].discard_lines.push("DISCARD {cell} {@shown(label)} culled\n")
  @replan_stops()
  true
}

fn Auditor.note_release(edit self, number: Int, outcome: Str) {
  edit tray = @trays[number]
  expect replace(edit tray.stage, outcome) is "waiting" | "donor"
  expect (outcome == "complete") == (tray.labels.size == tray.lot.rows * tray.lot.columns)
  expect (outcome == "empty") == tray.labels.is_empty()
  @outcomes_by_lot.get_or_insert(tray.lot.name, []).push(outcome)
}

fn AuditedTray.heading(self, number: Int) -> Text {
  "TRAY {number} {@lot.name} {@stage} {@labels.size}/{@lot.rows * @lot.columns}\n"
}

pub fn Auditor.released_numbers(self) -> List<Int> {
  @trays.keys().filter(number => @trays[number].stage is "complete" | "partial" | "empty")
}

pub fn Auditor.note_collection(edit self, map: Str) {
  number = number_in(map.words().get(1))
  expect number == @released_numbers().min()
  tray = @trays.swap_remove(number) else panic("an unknown tray was collected")
  @collected += tray.labels.size

  var expected = tray.heading(number)
  for row in 1..=tray.lot.rows {
    expected.add("ROW {row}")
    for column in 1..=tray.lot.columns {
      label = tray.labels.get("r{row}c{column}") else "."
      expected.add(" {@shown(label)}")
    }

    expected.add("\n")
  }

  expect map == expected + tray.discard_lines.join("")
}

pub fn Auditor.status(self) -> Text {
  var lines = ""
  for number in @trays.keys().sorted() { lines.add(@trays[number].heading(number)) }
  for gripper in @held.keys().sorted() { lines.add("GRIPPER {gripper} {@held[gripper]}\n") }
  for gripper in 1..=@bar.grippers {
    if @broken.has(gripper) { lines.add("FAULT {gripper} broken\n") }
    if @slipping.has(gripper) { lines.add("FAULT {gripper} slipping\n") }
  }

  in_trays = @trays.values().sum(tray => tray.labels.size)
  lines.add("SEEDLINGS fed={@fed} trays={in_trays} grippers={@held.size}")
  lines + " discarded={@discarded} collected={@collected}\n"
}
