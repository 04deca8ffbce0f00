// A slow, plain version of the planner, written from README.md and NOTES.md. It works on pictures
// of graded trays, and shares no code with the real one.
import ./bar { Bar }

// The bar goes down with its first gripper at this row and column, and these grippers act.
pub data Visit { row: Int, column: Int, grippers: List<Int> }

pub data PlainTrip { pick: Visit, stops: List<Visit> }

// Every way to put some of these grippers over this symbol, row by row and from left to right.
fn visits(symbol: u8, picture: Str, bar: Bar, grippers: [Int]) -> List<Visit> {
  var found = List<Visit>()
  for row, cells in picture.split('/').list() {
    if not cells.has(symbol) { continue }
    for column in -bar.grippers * bar.spacing..cells.size {
      over = grippers.filter(gripper => cells.get(column + gripper * bar.spacing) == symbol)
      if not over.is_empty() { found.push(Visit { row, column, grippers: over }) }
    }
  }

  found
}

// Marks the cells that a stop plants.
pub fn planted(picture: Str, bar: Bar, stop: Visit) -> Text {
  var symbols = copy picture.bytes
  row_start = stop.row * (picture.find_or_end('/') + 1)
  for gripper in stop.grippers {
    symbols[row_start + stop.column + gripper * bar.spacing] = '#'
  }

  symbols.utf8_lossy()
}

// Each stop plants all that one can, until the load or the gaps run out.
pub fn plain_stops(bar: Bar, load: [Int], target: Str) -> List<Visit> {
  if load.is_empty() { return [] }
  stop = visits('.', target, bar, load).max_by(visit => visit.grippers.size) else return []
  held = load.filter(gripper => not stop.grippers.has(gripper))
  [stop] + plain_stops(bar, held, planted(target, bar, stop))
}

pub fn all_grippers(bar: Bar) -> List<Int> { List.filled_by(bar.grippers, gripper => gripper) }

// Tries the whole load at every position over the donor, on a bar that only has these grippers.
pub fn plain_trip(bar: Bar, grippers: [Int], donor: Str, target: Str) -> PlainTrip {
  trips = visits('#', donor, bar, grippers).map(load => {
    stops = plain_stops(bar, load.grippers, target)
    needed = stops.flat_map(stop => stop.grippers).sorted()
    PlainTrip { pick: Visit { ..load, grippers: needed }, stops }
  })

  trips.min_by(trip => (-trip.pick.grippers.size, trip.stops.size)) else panic("the donor is empty")
}
