// Parses a line into a command. README.md lists the commands.
import ./lots { LeafArea, Lot, Name, Side }
import ./refusal { Refusal }

pub type Command = declare_lot(Lot) | quit

pub fn parse(line: [u8]) -> Command {
  text = line.utf8() else fail Refusal.unknown_command
  words = text.words().list()
  match words[..] {
    ["LOT", name, species, min_leaf_area, rows, columns] => :declare_lot(Lot {
      name: parse_name(name),
      species: parse_name(species),
      min_leaf_area: parse_leaf_area(min_leaf_area),
      rows: parse_side(rows),
      columns: parse_side(columns),
    })
    ["QUIT"] => :quit
    [word, ..] if is_command(word) => fail Refusal.bad_arguments
    else => fail Refusal.unknown_command
  }
}

fn is_command(word: Str) -> Bool { word is "LOT" | "QUIT" }

fn parse_name(word: Str) -> Name { Name.of(word) else fail Refusal.bad_name }

fn parse_number(word: Str) -> Int { word.parse_digits(10) else fail Refusal.bad_number }

fn parse_side(word: Str) -> Side { Side.of(parse_number(word)) else fail Refusal.bad_number }

fn parse_leaf_area(word: Str) -> LeafArea {
  LeafArea.of(parse_number(word)) else fail Refusal.bad_number
}
