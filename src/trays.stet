// One tray. Other modules can't write its fields, so its claims hold for every tray there is.
import ./lots { Defect, Lot, Reading, Seedling }

pub type Stage =
  | ungraded           // It's as it was fed in.
  | waiting            // It has been graded, and its gaps may be filled.
  | donor              // Its seedlings fill the gaps in other trays.
  | released(Outcome)  // It's ready to be collected.

pub type Outcome = complete | partial | empty

// A seedling that a gripper took, and the donor's cell that it was taken from.
pub data Picked { seedling: Seedling, cell: Int }

pub type Cause =
  | blown_out(Defect)  // It failed the grade.
  | dropped            // A gripper picked it, and then let it fall.
  | culled             // An inspector pulled it out by hand.

// A seedling that was discarded, and the cell that it was last in.
pub data Discard { seedling: Seedling, cell: Int, cause: Cause }

pub fn Picked.as_drop(self) -> Discard {
  claim result.seedling == @seedling and result.cell == @cell and result.cause is :dropped

  Discard { seedling: @seedling, cell: @cell, cause: :dropped }
}

pub type Tray {
  pub readonly number: Int,
  pub readonly lot: Lot,
  pub readonly stage: Stage,
  pub readonly cells: List<Seedling?>,
  pub readonly seedling_count: Int,
  pub readonly discards: List<Discard> = [],  // Oldest first.
}
  claim @cells.size == @lot.cell_count()
  claim @seedling_count == @cells.count(cell => cell is not none)

  // A tray only holds seedlings of its own lot.
  claim every cell in @cells {
    if cell is some(seedling) { seedling.lot == @lot.name }
  }

  // Once it's graded, they all meet the grade. None that met it was blown out.
  claim @stage is :ungraded or every cell in @cells {
    if cell is some(seedling) { @lot.accepts(seedling) }
  }
  claim @stage is :ungraded or @seedling_count == @good_count()
  claim every discard in @discards {
    if discard.cause is :blown_out(_) { not @lot.accepts(discard.seedling) }
  }

  // A complete tray has a good seedling in every cell, and an empty one has none at all.
  claim if @stage is :released(:complete) {
    every cell in @cells { cell is some(seedling) and @lot.accepts(seedling) }
  }
  claim if @stage is :released(:empty) {
    every cell in @cells { cell is none }
  }

  // A tray that's full or empty is never passed off as partial.
  claim if @stage is :released(:partial) { 0 < @seedling_count < @cells.size }

  // A discarded seedling is never taken up again. These three only add to the record.
  claim every method except [grade, record_drop, cull] { @discards == old @discards }
  claim if @stage is :ungraded { @discards.is_empty() }

pub fn Tray.new(number: Int, lot: Lot, readings: [Reading?]) -> Tray {
  require readings.size == lot.cell_count()
  claim result.number == number and result.lot == lot and result.stage is :ungraded

  // Each cell holds just what was described, and is its seedling's origin.
  claim every at, cell in result.cells {
    match cell {
      some(seedling) => readings[at] == seedling.reading
        and seedling.origin_tray == number
        and seedling.origin_cell == at
      none => readings[at] is none
    }
  }

  claim result.discards.is_empty()
  claim every seedling: Seedling {
    result.copies_of(seedling) <= Int(seedling.origin_tray == number)
  }

  cells = List.filled_by(readings.size, cell => readings[cell].map(reading => Seedling {
    lot: lot.name,
    reading,
    origin_tray: number,
    origin_cell: u16(cell),
  }))

  seedling_count = cells.count(cell => cell is not none)
  Tray { number, lot, stage: :ungraded, cells, seedling_count }
}

// Whether each row and column holds just what was described there, and is its seedling's origin.
pub spec fn Tray.is_as_described(self, rows: [List<Reading?>]) -> Bool {
  @stage is :ungraded and @discards.is_empty() and every row, readings in rows {
    every column, reading in readings {
      at = row * @lot.columns + column
      @cells.get(at) is some(cell) and match cell {
        some(seedling) => reading == seedling.reading
          and seedling.origin_tray == @number
          and seedling.origin_cell == at
        none => reading is none
      }
    }
  }
}

// How many times a seedling appears here, in a cell or among the discards.
pub spec fn Tray.copies_of(self, seedling: Seedling) -> Int {
  @cells.count(cell => cell is some(occupant) and occupant.as_fed() == seedling)
    + @discards.count(discard => discard.seedling.as_fed() == seedling)
}

// How many of its seedlings meet the grade, whether or not they've been graded yet.
pub spec fn Tray.good_count(self) -> Int {
  @cells.count(cell => cell is some(seedling) and @lot.accepts(seedling))
}

pub spec fn Tray.dropped_or_culled_count(self) -> Int {
  @discards.count(discard => discard.cause is :dropped | :culled)
}

pub fn Tray.gap_count(self) -> Int { @cells.size - @seedling_count }

pub fn Tray.is_on_bench(self) -> Bool { @stage is :waiting | :donor }

// Whether it's on the bench with no gaps left to fill, or no seedlings left to give.
pub fn Tray.is_done(self) -> Bool {
  @is_on_bench() and (@gap_count() == 0 or @seedling_count == 0)
}

// Blows out each seedling that fails the grade.
pub fn Tray.grade(edit self) {
  proved require @stage is :ungraded
  claim every seedling: Seedling { @copies_of(seedling) == old @copies_of(seedling) }
  claim @seedling_count + @discards.size == old @seedling_count + old @discards.size
  claim @good_count() == old @good_count()
  claim @dropped_or_culled_count() == 0

  for at in 0..@cells.size {
    if @cells[at] is some(seedling) and @lot.defect_of(seedling.reading) is some(defect) {
      @discards.push(Discard { seedling, cell: at, cause: :blown_out(defect) })
      @cells[at] = none
      @seedling_count -= 1
    }
  }

  @stage = :waiting
}

pub fn Tray.make_donor(edit self) {
  proved require @stage is :waiting

  @stage = :donor
}

pub fn Tray.requeue(edit self) {
  proved require @stage is :donor

  @stage = :waiting
}

// Takes out the cell's seedling, if it has one.
pub fn Tray.lift(edit self, cell: Int) -> Seedling? {
  proved require @stage is :donor and 0 <= cell < @cells.size

  seedling = try @cells[cell].take()
  @seedling_count -= 1
  seedling
}

pub fn Tray.record_drop(edit self, take picked: Picked) {
  proved require @stage is :donor
  claim @discards == old @discards + [picked.as_drop()]

  @discards.push(picked.as_drop())
}

// A released tray's outcome has to stay true, so a complete one keeps all of its seedlings, and a
// partial one keeps its last.
pub fn Tray.can_cull(self, cell: Int) -> Bool {
  @cells.get(cell) is some(some(_)) and match @stage {
    :waiting | :donor => true
    :released(:partial) => @seedling_count > 1
    :ungraded | :released(:complete) | :released(:empty) => false
  }
}

// Whether that cell's seedling has gone to the end of the record, and no other has moved.
pub spec fn Tray.is_after_cull(self, before: Tray, cell: Int) -> Bool {
  some(some(seedling)) = before.cells.get(cell) else return false
  @cells == before.cells.with_item_at(cell, none)
    and @discards == before.discards + [Discard { seedling, cell, cause: :culled }]
    and @number == before.number
    and @lot == before.lot
    and @stage == before.stage
}

pub fn Tray.cull(edit self, cell: Int) {
  proved require @can_cull(cell)
  claim @is_after_cull(old self, cell)

  seedling = @cells[cell].take() else panic("only a seedling is culled")
  @seedling_count -= 1
  @discards.push(Discard { seedling, cell, cause: :culled })
}

// This is the only way into a cell, and every caller has to prove that the cell is empty.
pub fn Tray.plant(edit self, cell: Int, take seedling: Seedling) {
  proved require 0 <= cell < @cells.size and @cells[cell] is none
  proved require @stage is :waiting and @lot.accepts(seedling)

  seedling.has_moved = true
  @cells[cell] = seedling
  @seedling_count += 1
}

pub fn Tray.release(edit self) {
  proved require @is_on_bench()

  @stage = :released(
    if @gap_count() == 0 { :complete } else if @seedling_count == 0 { :empty } else { :partial }
  )
}
