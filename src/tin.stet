// The tin and the cells of batter in it, seen in cross section.
//
// Only this module can change a cell, so the rules about cells are stated here, and hold whatever
// the flow, the heat and the water do.

pub const width = 144
pub const cells_per_mm = 2
pub const stripe_count = 9

// Temperatures are in thousandths of a degree Celsius.
pub const degree = 1000
pub const room_heat = 30 * degree
pub const steam_heat = 100 * degree

// How much cooking a cell needs before it can set.
pub const fully_cooked = 1_000_000

pub type Heat = Int where 0 <= it <= steam_heat
pub type Cooked = Int where 0 <= it <= fully_cooked

// Stripes are numbered from 0, in the order that they're poured.
pub type Stripe = Int where 0 <= it < stripe_count

pub type Color = pink | white | green

pub table color_of(stripe: Stripe) -> Color {
  0 or 3 or 6 => :pink
  1 or 4 or 7 => :white
  else        => :green
}

// A cell's color is that of the stripe that it was poured for, wherever it ends up.
pub data Cell { stripe: Stripe, heat: Heat = room_heat, cooked: Cooked = 0 }

// x counts from the left wall, and y from the floor.
pub data Place { x: Int, y: Int }

// A stack of cells, from the floor up. Batter only sets on something firm, so the set cells are
// always the lowest ones.
pub type Column { pub readonly cells: List<Cell> = [], pub readonly set_count: Size = 0 }
  claim @set_count <= @cells.size

pub fn Column.wet_count(self) -> Int { @cells.size - @set_count }

// What a stripe was poured on. For each column, it has the height of the cake there if all of that
// had set, and none if any was still wet. Wet batter knits with what's poured on it, so a stripe
// parts from the one below only where there's a height.
pub data Bed { heights: [Size?; width] }

pub spec fn is_firm(bed: Bed) -> Bool {
  every x in 0..width { bed.heights[x] is not none }
}

// Whether the stripe that was poured on this is stuck to the one below, in any column.
pub fn Bed.is_stuck(self) -> Bool {
  claim result == not is_firm(self)

  @heights.has(none)
}

// Whether this is what a stripe would be poured on, with the tin as it is.
pub spec fn is_bed_of(bed: Bed, tin: Tin) -> Bool {
  every x in 0..width {
    bed.heights[x]
      == if tin.columns[x].set_count == tin.columns[x].cells.size {
        tin.columns[x].set_count
      } else {
        none
      }
  }
}

// There's one bed for each stripe so far. The first is the floor of the tin.
pub type Tin { pub readonly columns: [Column; width], pub readonly beds: List<Bed> }
  // A cell that has set stays set, in the same place and with the same color.
  claim every method { keeps_set_cells(old self, self) }
  // Only the ladle changes how much there is of each stripe's batter.
  claim every method except [add] { keeps_batter(old self, self) }
  claim every method except [add] { stays_set(old self, self) }
  // A bed is recorded as its stripe begins, and never revised.
  claim every method except [begin_stripe] { @beds == old @beds }
  claim every x in 0..width {
    every y in 0..@columns[x].cells.size { @columns[x].cells[y].stripe < @beds.size }
  }
  // Nothing sticks to the floor.
  claim @beds.is_empty() or is_firm(@beds[0])
  // Where a stripe parts, all that stays behind is set batter of earlier stripes.
  claim every stripe in 0..@beds.size {
    every x in 0..width {
      if @beds[stripe].heights[x] is some(height) {
        height <= @columns[x].set_count
          and every y in 0..height { @columns[x].cells[y].stripe < stripe }
      }
    }
  }
  // If it parts all the way across, it takes none of the earlier stripes with it.
  claim every stripe in 0..@beds.size {
    every x in 0..width {
      if is_firm(@beds[stripe]) and @beds[stripe].heights[x] is some(height) {
        every y in height..@columns[x].cells.size { @columns[x].cells[y].stripe >= stripe }
      }
    }
  }

pub spec fn keeps_set_cells(before: Tin, after: Tin) -> Bool {
  every x in 0..width {
    before.columns[x].set_count <= after.columns[x].set_count
      and every y in 0..before.columns[x].set_count {
        after.columns[x].cells[y].stripe == before.columns[x].cells[y].stripe
      }
  }
}

pub spec fn amount(tin: Tin, stripe: Int) -> Int {
  tin.columns.sum(column => column.cells.count(cell => cell.stripe == stripe))
}

pub spec fn keeps_batter(before: Tin, after: Tin) -> Bool {
  every stripe in 0..stripe_count { amount(after, stripe) == amount(before, stripe) }
}

pub spec fn is_all_set(tin: Tin) -> Bool {
  every x in 0..width { tin.columns[x].set_count == tin.columns[x].cells.size }
}

pub spec fn stays_set(before: Tin, after: Tin) -> Bool {
  not is_all_set(before) or is_all_set(after)
}

// All that the flow, the heat and the water may do: move and cook the batter that's still wet.
pub spec fn only_stirred(before: Tin, after: Tin) -> Bool {
  keeps_set_cells(before, after)
    and keeps_batter(before, after)
    and after.beds == before.beds
    and stays_set(before, after)
}

pub fn Tin.new() -> Tin { Tin { columns: [Column {}; width], beds: [] } }

pub fn Tin.height(self, x: Int) -> Int { @columns[x].cells.size }

pub fn Tin.cell(self, place: Place) -> Cell { @columns[place.x].cells[place.y] }

// Whether there's batter at this place that hasn't set. The place may be outside the tin.
pub fn Tin.is_wet(self, place: Place) -> Bool {
  0 <= place.x < width and @columns[place.x].set_count <= place.y < @height(place.x)
}

pub fn Tin.has_set(self) -> Bool {
  claim result == is_all_set(self)

  @columns.all(column => column.wet_count() == 0)
}

// Starts the next stripe, on whatever is in the tin at this moment.
pub fn Tin.begin_stripe(edit self) {
  require @beds.size < stripe_count
  claim @beds.size == (old @beds).size + 1 and @beds[..@beds.size - 1] == old @beds
  claim is_bed_of(@beds[@beds.size - 1], old self) and @columns == old @columns

  var heights: [Size?; width] = [none; width]
  for x, column in @columns {
    if column.wet_count() == 0 { heights[x] = column.cells.size }
  }

  @beds.push(Bed { heights })
}

// Drops one cell of the newest stripe's batter on a column.
pub fn Tin.add(edit self, x: Int) {
  require 1 <= @beds.size <= stripe_count
  claim every stripe in 0..stripe_count {
    amount(self, stripe) == amount(old self, stripe) + if stripe == @beds.size - 1 { 1 } else { 0 }
  }

  @columns[x].cells.push(Cell { stripe: @beds.size - 1 })
}

// Moves the top cell of one column to the top of another.
pub fn Tin.slide(edit self, from: Int, to: Int) {
  require @columns[from].wet_count() > 0

  cell = @columns[from].cells.pop() else panic("a wet column has a top cell")
  @columns[to].cells.push(cell)
}

pub fn Tin.exchange(edit self, a: Place, b: Place) {
  require @is_wet(a) and @is_wet(b)

  first = @cell(a)
  second = @cell(b)
  @columns[a.x].cells[a.y] = second
  @columns[b.x].cells[b.y] = first
}

pub fn Tin.warm(edit self, place: Place, heat: Heat, cooked: Cooked) {
  edit cell = @columns[place.x].cells[place.y]
  cell.heat = heat
  cell.cooked = cooked
}

// Sets a column's lowest wet cell, if it has cooked for long enough.
pub fn Tin.set_next(edit self, x: Int) {
  edit column = @columns[x]
  if column.wet_count() > 0 and column.cells[column.set_count].cooked == fully_cooked {
    column.set_count += 1
  }
}
