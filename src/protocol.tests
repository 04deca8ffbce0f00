test "a lot is parsed, however its words are spaced" {
  lot = Lot { name: "P-27", species: "pine", min_leaf_area: 300, rows: 1, columns: 32 }
  expect parse(" LOT  P-27 pine\t300 1 32 ") == :declare_lot(lot)
}

test "a malformed lot is refused" {
  expect parse("LOT P27 pine 300 2") fails :bad_arguments
  expect parse("LOT P27 pi:ne 300 2 4") fails :bad_name
  expect parse("LOT {"a".repeat(33)} pine 300 2 4") fails :bad_name
  expect parse("LOT P27 pine {each("-1", "1.5", "9223372036854775808")} 2 4") fails :bad_number
  expect parse("LOT P27 pine 300 {each("0 4", "2 0", "33 4", "2 33")}") fails :bad_number
}

test "a tray is parsed row by row" {
  pine = Reading { species: "pine", leaf_area: 420 }
  birch = Reading { species: "birch", leaf_area: 0 }
  expect parse("TRAY P27 pine:420 . / . birch:0") == :feed("P27", [[pine, none], [none, birch]])
}

test "a malformed tray is refused" {
  expect parse("TRAY P27") fails :bad_arguments
  expect parse("TRAY P27 . {each("pine", "..", "420")}") fails :bad_cell
  expect parse("TRAY P27 :420") fails :bad_name
  expect parse("TRAY P27 pine:{each("", "-1", "4:2", "420/pine:1")}") fails :bad_number
}

test "a setup has to be in range, with a bar no longer than the widest tray" {
  expect parse("SETUP 16 2 100") == :set_up(Bar { grippers: 16, spacing: 2 }, 100)
  expect parse("SETUP 2 31 0") == :set_up(Bar { grippers: 2, spacing: 31 }, 0)
  numbers = each("0 1 50", "17 1 50", "4 0 50", "3 16 50", "4 9223372036854775807 50", "4 1 101")
  expect parse("SETUP {numbers}") fails :bad_number
}

test "a fault or a repair names one gripper, by a whole number" {
  expect parse("BREAK 1") == :set_condition(0, :broken)
  expect parse("SLIP 16") == :set_condition(15, :slipping)
  expect parse("REPAIR 02") == :set_condition(1, :working)

  command = each("BREAK", "SLIP", "REPAIR")
  expect parse("{command}{each("", " 1 2")}") fails :bad_arguments
  expect parse("{command} {each("x", "-1", "+1", "1.0", "g1")}") fails :bad_number
  expect parse("{command} 99999999999999999999") fails :no_such_gripper
}

test "a cull names a tray as a map does, and then a row and a column" {
  expect parse("CULL 7 {each("r2c13", "r02c013")}") == :cull(7, Spot { row: 1, column: 12 })
  expect parse("CULL{each("", " 1", " x", " 1 r1c1 r1c2")}") fails :bad_arguments
  expect parse("CULL {each("x", "-1", "9223372036854775808")} pine") fails :bad_number

  word = each("pine", "R1C1", "rc", "r1", "r1c", "rc1", "1c1", "r-1c1", "r1c+1", "r1c1c1", "t1r1c1")
  expect parse("CULL 7 {word}") == :cull(7, none)
  expect parse("CULL 7 r1c99999999999999999999") == :cull(7, none)
}

test "a line that isn't a command is refused" {
  expect parse(each("", "lot", "HELLO 1")) fails :unknown_command
  expect parse([0xff]) fails :unknown_command
}

test "no line makes the parser panic" (line: List<u8>) {
  _ = parse(line) catch _ { return }
}
