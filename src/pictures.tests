// Lets a test draw a tray, as in "##.w/.x##". A # is a good seedling, w a weak one, x one of
// another species, and a dot an empty cell.
import ./lots { Lot, Name, Reading }

pub fn lot_for(picture: Str, name: Name = "P27") -> Lot {
  rows = picture.split('/').list()
  Lot { name, species: "pine", min_leaf_area: 300, rows: rows.size, columns: rows[0].size }
}

pub fn rows_of(picture: Str) -> List<List<Reading?>> {
  picture.split('/').map(row => row.bytes.map(symbol => reading_of(symbol)))
}

fn reading_of(symbol: u8) -> Reading? {
  match symbol {
    '#' => Reading { species: "pine", leaf_area: 420 }
    'w' => Reading { species: "pine", leaf_area: 80 }
    'x' => Reading { species: "birch", leaf_area: 900 }
    '.' => none
    else => panic("a picture has an unknown symbol")
  }
}
