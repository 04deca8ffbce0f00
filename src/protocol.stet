// Parses a line into a command. README.md lists the commands.
import ./bar { Bar, Condition }
import ./lots { LeafArea, Lot, Name, Reading, Side, Spot }
import ./refusal { Refusal }
import ./schedule { Percent }

pub type Command =
  | set_up(bar: Bar, sparse_percent: Percent)
  | declare_lot(Lot)
  | feed(lot: Name, rows: List<List<Reading?>>)
  | finish_lot(Name)
  | set_condition(gripper: Int, condition: Condition)
  | cull(tray: Int, spot: Spot?)
  | map(tray: Int)
  | step
  | run
  | collect
  | status
  | quit

pub fn parse(line: [u8]) -> Command {
  text = line.utf8_lossy()  // Only ASCII is valid, so a stray byte is refused with its word.
  words = text.words().list()
  word = words.first() else fail Refusal.unknown_command
  arguments = words[1..]
  match word {
    "SETUP" => parse_setup(arguments)
    "LOT" => :declare_lot(parse_lot(arguments))
    "TRAY" => parse_feed(arguments)
    "FINISH" => :finish_lot(parse_name(only_argument(arguments)))
    "BREAK" => :set_condition(parse_gripper(only_argument(arguments)), :broken)
    "SLIP" => :set_condition(parse_gripper(only_argument(arguments)), :slipping)
    "REPAIR" => :set_condition(parse_gripper(only_argument(arguments)), :working)
    "CULL" => parse_cull(arguments)
    "MAP" => :map(parse_number(only_argument(arguments)))
    "STEP" => without_arguments(:step, arguments)
    "RUN" => without_arguments(:run, arguments)
    "COLLECT" => without_arguments(:collect, arguments)
    "STATUS" => without_arguments(:status, arguments)
    "QUIT" => without_arguments(:quit, arguments)
    else => fail Refusal.unknown_command
  }
}

fn only_argument(arguments: [Str]) -> Str {
  [argument] = arguments else fail Refusal.bad_arguments
  argument
}

fn without_arguments(take command: Command, arguments: [Str]) -> Command {
  if not arguments.is_empty() { fail Refusal.bad_arguments }
  command
}

fn parse_setup(arguments: [Str]) -> Command {
  [grippers, spacing, sparse_percent] = arguments else fail Refusal.bad_arguments
  :set_up(parse_bar(grippers, spacing), parse_percent(sparse_percent))
}

fn parse_lot(arguments: [Str]) -> Lot {
  [name, species, min_leaf_area, rows, columns] = arguments else fail Refusal.bad_arguments
  Lot {
    name: parse_name(name),
    species: parse_name(species),
    min_leaf_area: parse_leaf_area(min_leaf_area),
    rows: parse_side(rows),
    columns: parse_side(columns),
  }
}

fn parse_feed(arguments: [Str]) -> Command {
  [lot, _, ..] = arguments else fail Refusal.bad_arguments
  :feed(parse_name(lot), parse_rows(arguments[1..]))
}

fn parse_cull(arguments: [Str]) -> Command {
  [tray, cell] = arguments else fail Refusal.bad_arguments
  :cull(parse_number(tray), parse_spot(cell))
}

fn parse_bar(grippers_word: Str, spacing_word: Str) -> Bar {
  grippers = parse_number(grippers_word)
  spacing = parse_number(spacing_word)
  if not bar.can_build(grippers, spacing) { fail Refusal.bad_number }
  Bar { grippers, spacing }
}

fn parse_rows(words: [Str]) -> List<List<Reading?>> {
  words.split_where(word => word == "/").map(row => row.map(word => parse_cell(word)))
}

fn parse_cell(word: Str) -> Reading? {
  if word == "." { return none }
  (species, some(leaf_area)) = word.cut(':') else fail Refusal.bad_cell
  Reading { species: parse_name(species), leaf_area: parse_leaf_area(leaf_area) }
}

// Reads a word such as r2c3. Any other is left for the robot to refuse, once it has found the tray.
fn parse_spot(word: Str) -> Spot? {
  (row, some(column)) = (try word.strip_prefix("r")).cut('c') else return none
  Spot { row: (try row.parse_digits(10)) - 1, column: (try column.parse_digits(10)) - 1 }
}

fn parse_name(word: Str) -> Name { Name.of(word) else fail Refusal.bad_name }

fn parse_number(word: Str) -> Int { word.parse_digits(10) else fail Refusal.bad_number }

// Returns its index, from 0. A number that's too long for an Int is still a whole number.
fn parse_gripper(word: Str) -> Int {
  if not word.bytes.all(c => c.is_digit()) { fail Refusal.bad_number }
  number = word.parse_digits(10) else fail Refusal.no_such_gripper
  number - 1
}

fn parse_side(word: Str) -> Side { Side.of(parse_number(word)) else fail Refusal.bad_number }

fn parse_leaf_area(word: Str) -> LeafArea {
  LeafArea.of(parse_number(word)) else fail Refusal.bad_number
}

fn parse_percent(word: Str) -> Percent {
  Percent.of(parse_number(word)) else fail Refusal.bad_number
}
