// Plans a trip, which is one pick from the donor and then as many stops over the target as it takes
// to plant the load. It rehearses the whole load at each position over the donor, with each stop
// planting all that one can. Of the loads that fill the most gaps, it chooses the one that took the
// fewest stops. It doesn't try parts of a load, or look past this trip.
import ./bar { Bar, Pick, Position }
import ./trays { Tray }

// A set of columns, with the first in the lowest bit. They count from the start of a tray's row, or
// along the bar from its first gripper.
type Columns = u32

// Some of a tray's cells, row by row.
type Cells { rows: List<Columns> }

fn Cells.of(tray: Tray, is_member: fn(Int) -> Bool) -> Cells {
  var rows = List.filled(tray.lot.rows, u32(0))
  for row in 0..tray.lot.rows {
    for column in 0..tray.lot.columns {
      if is_member(row * tray.lot.columns + column) { rows[row] |= u32(1) << column }
    }
  }

  Cells { rows }
}

fn gaps_in(tray: Tray) -> Cells { Cells.of(tray, cell => tray.cells[cell] is none) }
fn seedlings_in(tray: Tray) -> Cells { Cells.of(tray, cell => tray.cells[cell] is not none) }

// The members in the bar's row, counted along the bar.
fn Cells.under_bar(self, position: Position) -> Columns {
  shifted(@rows[position.row], -position.column)
}

fn Cells.remove_under_bar(edit self, position: Position, columns: Columns) {
  @rows[position.row] &= ~shifted(columns, position.column)
}

// Columns that move past either end are dropped, since no bar or tray reaches there.
fn shifted(columns: Columns, distance: Int) -> Columns {
  if distance >= 0 { columns <<% distance } else { columns >> -distance }
}

fn column_of(bar: Bar, gripper: Int) -> Columns { u32(1) << (gripper * bar.spacing) }

fn columns_of(bar: Bar, grippers: [Int]) -> Columns {
  var columns: Columns = 0
  for gripper in grippers { columns |= column_of(bar, gripper) }
  columns
}

fn best_stop(positions: [Position], load: Columns, gaps: Cells) -> Position {
  positions.max_by(position => (gaps.under_bar(position) & load).count_ones())
    else panic("a tray has at least one cell")
}

type Trip { planted: Columns = 0, stops: Int = 0 }

// Works out how a load would be planted. If it's larger than the gaps, some of it isn't.
fn rehearse(positions: [Position], load: Columns, take gaps: Cells) -> Trip {
  var trip = Trip {}
  while trip.planted != load and gaps.rows.any(row => row != 0) {
    held = load & ~trip.planted
    position = best_stop(positions, held, gaps)
    planted = gaps.under_bar(position) & held
    gaps.remove_under_bar(position, planted)
    trip.planted |= planted
    trip.stops += 1
  }

  trip
}

// The pick only uses these grippers, and never takes more seedlings than the target has gaps.
pub fn choose_pick(bar: Bar, grippers: [Int], donor: Tray, target: Tray) -> Pick {
  require not grippers.is_empty()
  require donor.lot == target.lot and donor.seedling_count > 0 and target.gap_count() > 0

  positions = bar.positions(donor.lot)
  usable = columns_of(bar, grippers)
  seedlings = seedlings_in(donor)
  gaps = gaps_in(target)

  // Any gripper can reach any gap, so a load's size alone says how many it fills.
  loads = positions.map(position => seedlings.under_bar(position) & usable)
  largest = loads.map(load => load.count_ones()).max() else panic("a tray has at least one cell")
  most_filled = min(largest, target.gap_count())

  var candidates = List<(Position, Trip)>(), rehearsed = Set<Columns>()
  for at, load in loads {
    if load.count_ones() >= most_filled and rehearsed.add(load) {
      candidates.push((positions[at], rehearse(positions, load, copy gaps)))
    }
  }

  (position, best) =
    candidates.min_by(((_, trip)) => trip.stops) else panic("the largest load is a candidate")
  Pick {
    position,
    grippers: grippers.filter(gripper => (best.planted & column_of(bar, gripper)) != 0),
  }
}

// Returns the position that puts the most loaded grippers over gaps.
pub fn choose_stop(bar: Bar, loaded_grippers: [Int], target: Tray) -> Position {
  require not loaded_grippers.is_empty() and target.gap_count() > 0

  best_stop(bar.positions(target.lot), columns_of(bar, loaded_grippers), gaps_in(target))
}
