// Parses a line into a command. README.md lists the commands.
import ./bar { Bar, Condition }
import ./lots { LeafArea, Lot, Name, Reading, Side, Spot }
import ./refusal { Refusal }
import ./schedule { Percent }

pub type Command =
  | set_up(bar: Bar, sparse_percent: Percent)
  | declare_lot(Lot)
  | feed(lot: Name, rows: List<List<Reading?>>)
  | finish_lot(Name)
  | set_condition(gripper: Int, condition: Condition)
  | cull(tray: Int, spot: Spot?)
  | map(tray: Int)
  | step
  | run
  | collect
  | status
  | quit

pub fn parse(line: [u8]) -> Command {
  text = line.utf8_lossy()  // Only ASCII is valid, so a stray byte is refused with its word.
  words = text.words().list()
  match words[..] {
    ["SETUP", grippers, spacing, sparse_percent] =>
      :set_up(parse_bar(grippers, spacing), parse_percent(sparse_percent))
    ["LOT", name, species, min_leaf_area, rows, columns] => :declare_lot(Lot {
      name: parse_name(name),
      species: parse_name(species),
      min_leaf_area: parse_leaf_area(min_leaf_area),
      rows: parse_side(rows),
      columns: parse_side(columns),
    })
    ["TRAY", lot, _, ..] => :feed(parse_name(lot), parse_rows(words[2..]))
    ["FINISH", lot] => :finish_lot(parse_name(lot))
    ["BREAK", gripper] => :set_condition(parse_gripper(gripper), :broken)
    ["SLIP", gripper] => :set_condition(parse_gripper(gripper), :slipping)
    ["REPAIR", gripper] => :set_condition(parse_gripper(gripper), :working)
    ["CULL", tray, cell] => :cull(parse_number(tray), parse_spot(cell))
    ["MAP", tray] => :map(parse_number(tray))
    ["STEP"] => :step
    ["RUN"] => :run
    ["COLLECT"] => :collect
    ["STATUS"] => :status
    ["QUIT"] => :quit
    [word, ..] if is_command(word) => fail Refusal.bad_arguments
    else => fail Refusal.unknown_command
  }
}

fn is_command(word: Str) -> Bool {
  word is "SETUP" | "LOT" | "TRAY" | "FINISH" | "MAP" | "STEP" | "RUN" | "COLLECT" | "STATUS"
    | "BREAK" | "SLIP" | "REPAIR" | "CULL" | "QUIT"
}

fn parse_bar(grippers_word: Str, spacing_word: Str) -> Bar {
  grippers = parse_number(grippers_word)
  spacing = parse_number(spacing_word)
  if not bar.can_build(grippers, spacing) { fail Refusal.bad_number }
  Bar { grippers, spacing }
}

fn parse_rows(words: [Str]) -> List<List<Reading?>> {
  words.split_where(word => word == "/").map(row => row.map(word => parse_cell(word)))
}

fn parse_cell(word: Str) -> Reading? {
  if word == "." { return none }
  (species, some(leaf_area)) = word.cut(':') else fail Refusal.bad_cell
  Reading { species: parse_name(species), leaf_area: parse_leaf_area(leaf_area) }
}

// Reads a word such as r2c3. Any other is left for the robot to refuse, once it has found the tray.
fn parse_spot(word: Str) -> Spot? {
  (row, some(column)) = (try word.strip_prefix("r")).cut('c') else return none
  Spot { row: (try row.parse_digits(10)) - 1, column: (try column.parse_digits(10)) - 1 }
}

fn parse_name(word: Str) -> Name { Name.of(word) else fail Refusal.bad_name }

fn parse_number(word: Str) -> Int { word.parse_digits(10) else fail Refusal.bad_number }

// Returns its index, from 0. A number that's too long for an Int is still a whole number.
fn parse_gripper(word: Str) -> Int {
  if not word.bytes.all(c => c.is_digit()) { fail Refusal.bad_number }
  number = word.parse_digits(10) else fail Refusal.no_such_gripper
  number - 1
}

fn parse_side(word: Str) -> Side { Side.of(parse_number(word)) else fail Refusal.bad_number }

fn parse_leaf_area(word: Str) -> LeafArea {
  LeafArea.of(parse_number(word)) else fail Refusal.bad_number
}

fn parse_percent(word: Str) -> Percent {
  Percent.of(parse_number(word)) else fail Refusal.bad_number
}
