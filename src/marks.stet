// Reads the marks in a finished cake. It finds them in the cells, so it can't report a flaw that
// the simulation didn't make.
import ./tin { Column, Stripe, Tin, width }
import ./traces { Traces, pit_depth }

// Lengths are in cells.
pub type Mark =
  | marbled(other: Stripe, span: Int)
  | pitted(pits: Int)
  | slanted(rise: Int)
  | rippled
  | levels_the_last
  | level

// A pit has higher ground within this many columns on both sides.
const pit_reach = 6
const least_slant = 4

// How high a stripe and the earlier ones stand in a column.
pub spec fn top(cake: Tin, stripe: Int, x: Int) -> Int {
  if 0 <= x < width { cake.columns[x].cells.count(cell => cell.stripe <= stripe) } else { 0 }
}

pub spec fn is_level(cake: Tin, stripe: Int) -> Bool {
  every x in 0..width { top(cake, stripe, x) == top(cake, stripe, 0) }
}

pub spec fn has_pit(cake: Tin, stripe: Int) -> Bool {
  any x in 0..width {
    (any left in 0..x { top(cake, stripe, left) >= top(cake, stripe, x) + 2 })
      and (any right in x + 1..width { top(cake, stripe, right) >= top(cake, stripe, x) + 2 })
  }
}

// Whether some of `lower` lies above some of the next stripe.
pub spec fn is_jumbled(column: Column, lower: Int) -> Bool {
  any y in 0..column.cells.size {
    column.cells[y].stripe == lower
      and any under in 0..y { column.cells[under].stripe == lower + 1 }
  }
}

pub spec fn jumbled_columns(cake: Tin, lower: Int) -> Int {
  cake.columns.count(column => is_jumbled(column, lower))
}

// What the cells must be like for a stripe to be given each mark.
pub spec fn shows(cake: Tin, stripe: Int, mark: Mark) -> Bool {
  match mark {
    :marbled(other, span) => {
      (other - stripe).abs() == 1 and span > 0 and span == jumbled_columns(cake, min(stripe, other))
    }
    :pitted(pits) => pits > 0 and has_pit(cake, stripe)
    :slanted(rise) =>
      rise.abs() >= 4 and rise == top(cake, stripe, width - 1) - top(cake, stripe, 0)
    :rippled => not is_level(cake, stripe)
    :levels_the_last => is_level(cake, stripe) and not is_level(cake, stripe - 1)
    :level => is_level(cake, stripe) and is_level(cake, stripe - 1)
  }
}

// For each column, how high this stripe and the earlier ones stand.
fn surface(cake: Tin, stripe: Int) -> List<Int> {
  claim result.size == width and every x in 0..width { result[x] == top(cake, stripe, x) }

  cake.columns.map(column => column.cells.count(cell => cell.stripe <= stripe))
}

fn is_flat(heights: [Int]) -> Bool { heights.all(height => height == heights[0]) }

// Counts the columns in which some of `lower` lies above some of the next stripe.
fn marbled_span(cake: Tin, lower: Int) -> Int {
  claim result == jumbled_columns(cake, lower)

  cake.columns.count(column => {
    column.cells.find_where(cell => cell.stripe == lower + 1) is some(y)
      and column.cells[y..].any(cell => cell.stripe == lower)
  })
}

fn is_in_pit(heights: [Int], x: Int) -> Bool {
  claim if result {
    (any left in 0..x { heights[left] >= heights[x] + 2 })
      and (any right in x + 1..heights.size { heights[right] >= heights[x] + 2 })
  }

  heights[..x].last_items(pit_reach).any(height => height >= heights[x] + pit_depth)
    and heights[x + 1..].first_items(pit_reach).any(height => height >= heights[x] + pit_depth)
}

// Counts the hollows that have at least one column which the lid is to blame for.
fn count_pits(heights: [Int], is_from_lid: fn(Int) -> Bool) -> Int {
  claim result == 0 or any x in 0..heights.size { is_in_pit(heights, x) }

  var pits = 0, is_counted = false
  for x in 0..heights.size {
    if not is_in_pit(heights, x) {
      is_counted = false
    } else if not is_counted and is_from_lid(x) {
      pits += 1
      is_counted = true
    }
  }

  pits
}

fn marbling(cake: Tin, stripe: Stripe) -> Mark? {
  above = marbled_span(cake, stripe)
  if above > 0 { return :marbled(stripe + 1, above) }
  below = marbled_span(cake, stripe - 1)
  if below > 0 { :marbled(stripe - 1, below) } else { none }
}

// Returns each kind of flaw that a stripe has: marbling, pits and then a slant. One that has none
// of those gets one of the other marks. `has_bump` is whether one of the stripe's moments is a
// bump, even if that came too late to tip it.
pub fn find(cake: Tin, stripe: Stripe, traces: Traces, has_bump: Bool) -> List<Mark> {
  claim result.size > 0 and every mark in result { shows(cake, stripe, mark) }
  claim (result[0] is :marbled(_, _))
    == (jumbled_columns(cake, stripe) + jumbled_columns(cake, stripe - 1) > 0)
  claim (result[result.size - 1] is :slanted(_))
    == (has_bump
      and (top(cake, stripe, width - 1) - top(cake, stripe, 0)).abs() >= 4
      and (traces.was_tipped or jumbled_columns(cake, stripe) == 0))
  claim every mark in result { mark is not :slanted(_) or has_bump }

  // The lid isn't blamed unless a drop fell on this very stripe.
  claim every mark in result { mark is not :pitted(_) or traces.was_dripped_on }

  var flaws = List<Mark>()
  if marbling(cake, stripe) is some(mark) { flaws.push(mark) }

  // A curl or a knock can leave hollows too, and then only those with a drop's dent in them count.
  heights = surface(cake, stripe)
  is_curled = marbled_span(cake, stripe) > 0
  is_disturbed = traces.was_tipped or is_curled
  pits = count_pits(heights, x => not is_disturbed or traces.dents.any(dent => dent.x == x))
  if traces.was_dripped_on and pits > 0 { flaws.push(:pitted(pits)) }

  // Curls, above or below, can leave the two ends uneven, though the stripe never lay on a slant.
  rise = heights[width - 1] - heights[0]
  if has_bump and rise.abs() >= least_slant and (traces.was_tipped or not is_curled) {
    flaws.push(:slanted(rise))
  }

  if not flaws.is_empty() { return flaws }
  if not is_flat(heights) { return [:rippled] }
  if is_flat(surface(cake, stripe - 1)) { [:level] } else { [:levels_the_last] }
}
