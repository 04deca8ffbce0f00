// Seed lots, their seedlings, and the grade that those have to meet.

// The most rows or columns in a tray. The largest trays in common use have 16 by 32 cells.
pub const max_side = 32

pub type Side = Int where 1 <= it <= max_side
pub type LeafArea = Int where it >= 0  // In square millimeters.
pub type Name = Text where is_name(it)

fn is_name(text: Str) -> Bool {
  1 <= text.size <= 32 and text.bytes.all(c => c is 'a'..='z' | 'A'..='Z' | '0'..='9' | '-' | '_')
}

// A batch of seed of one species, sown in trays of one size.
pub data Lot { name: Name, species: Name, min_leaf_area: LeafArea, rows: Side, columns: Side }

// Cells are numbered from 0, along each row in turn.
pub fn Lot.cell_count(self) -> Int { @rows * @columns }

// A row and a column, each from 0, which may be outside a tray.
pub data Spot { row: Int, column: Int }

pub fn Lot.cell_at(self, spot: Spot) -> Int? {
  if 0 <= spot.row < @rows and 0 <= spot.column < @columns {
    spot.row * @columns + spot.column
  } else {
    none
  }
}

// What the client says is growing in a cell.
pub data Reading { species: Name, leaf_area: LeafArea }

// Its origin is where it was when it was fed in, which tells it apart from every other seedling.
pub data Seedling {
  lot: Name,
  reading: Reading,
  origin_tray: Int,
  origin_cell: u16,         // It's kept small, since seedlings take most of a connection's memory.
  has_moved: Bool = false,  // A gripper has planted it, even if that was back at its origin.
}

// The seedling as it was fed in, which is how the proofs follow it through its moves.
pub spec fn Seedling.as_fed(self) -> Seedling { Seedling { ..self, has_moved: false } }

pub type Defect = wrong_species | weak

// Returns why a seedling fails the grade, or none if it passes.
pub fn Lot.defect_of(self, reading: Reading) -> Defect? {
  if reading.species != @species { return :wrong_species }
  if reading.leaf_area < @min_leaf_area { :weak } else { none }
}

// What a planting crew expects of each seedling in a tray of this lot.
pub spec fn Lot.accepts(self, seedling: Seedling) -> Bool {
  seedling.lot == @name
    and seedling.reading.species == @species
    and seedling.reading.leaf_area >= @min_leaf_area
}
