// Reads the marks in a finished cake. It finds each flaw in the cells, so it can't report one that
// the simulation didn't make. But the cells can't say what caused a hollow or uneven ends, so pits
// also need the stripe's traces of drips, and a slant needs a bump among its moments.
import ./tin { Column, Stripe, Tin, width }
import ./traces { Traces, pit_depth }

// Lengths are in cells.
pub type Mark =
  | marbled(other: Stripe, span: Int)
  | pitted(pits: Int)
  | slanted(rise: Int)
  | rippled
  | levels_the_last
  | level

// A pit has higher ground within this many columns on both sides.
const pit_reach = 6
const least_slant = 4

// How high a stripe and the earlier ones stand in a column.
pub spec fn top(cake: Tin, stripe: Int, x: Int) -> Int {
  if 0 <= x < width { cake.columns[x].cells.count(cell => cell.stripe <= stripe) } else { 0 }
}

pub spec fn is_level(cake: Tin, stripe: Int) -> Bool {
  every x in 0..width { top(cake, stripe, x) == top(cake, stripe, 0) }
}

pub spec fn has_pit(cake: Tin, stripe: Int) -> Bool {
  any x in 0..width {
    (any left in 0..x { top(cake, stripe, left) >= top(cake, stripe, x) + 2 })
      and (any right in x + 1..width { top(cake, stripe, right) >= top(cake, stripe, x) + 2 })
  }
}

// Whether some of `lower` lies above some of the next stripe.
pub spec fn is_marbled(column: Column, lower: Int) -> Bool {
  any y in 0..column.cells.size {
    column.cells[y].stripe == lower
      and any under in 0..y { column.cells[under].stripe == lower + 1 }
  }
}

pub spec fn marbled_columns(cake: Tin, lower: Int) -> Int {
  cake.columns.count(column => is_marbled(column, lower))
}

// What the cells must be like for a stripe to be given each mark.
pub spec fn shows(cake: Tin, stripe: Int, mark: Mark) -> Bool {
  match mark {
    :marbled(other, span) => {
      (other - stripe).abs() == 1 and span > 0 and span == marbled_columns(cake, min(stripe, other))
    }
    :pitted(pits) => pits > 0 and has_pit(cake, stripe)
    :slanted(rise) =>
      rise.abs() >= 4 and rise == top(cake, stripe, width - 1) - top(cake, stripe, 0)
    :rippled => not is_level(cake, stripe)
    :levels_the_last => is_level(cake, stripe) and not is_level(cake, stripe - 1)
    :level => is_level(cake, stripe) and is_level(cake, stripe - 1)
  }
}

// For each column, how high this stripe and the earlier ones stand.
fn surface(cake: Tin, stripe: Int) -> List<Int> {
  claim result.size == width and every x in 0..width { result[x] == top(cake, stripe, x) }

  cake.columns.map(column => column.cells.count(cell => cell.stripe <= stripe))
}

fn is_flat(heights: [Int]) -> Bool { heights.all(height => height == heights[0]) }

// Counts the columns in which some of `lower` lies above some of the next stripe.
fn marbled_span(cake: Tin, lower: Int) -> Int {
  claim result == marbled_columns(cake, lower)

  cake.columns.count(column => {
    column.cells.find_where(cell => cell.stripe == lower + 1) is some(y)
      and column.cells[y..].any(cell => cell.stripe == lower)
  })
}

fn is_in_pit(heights: [Int], x: Int) -> Bool {
  claim if result {
    (any left in 0..x { heights[left] >= heights[x] + 2 })
      and (any right in x + 1..heights.size { heights[right] >= heights[x] + 2 })
  }

  heights[..x].last_items(pit_reach).any(height => height >= heights[x] + pit_depth)
    and heights[x + 1..].first_items(pit_reach).any(height => height >= heights[x] + pit_depth)
}

// Counts the hollows that have at least one column which the lid is to blame for.
fn count_pits(heights: [Int], is_from_lid: fn(Int) -> Bool) -> Int {
  claim result == 0 or any x in 0..heights.size { is_in_pit(heights, x) }

  var pits = 0, is_counted = false
  for x in 0..heights.size {
    if not is_in_pit(heights, x) {
      is_counted = false
    } else if not is_counted and is_from_lid(x) {
      pits += 1
      is_counted = true
    }
  }

  pits
}

// A stripe that's marbled both ways names the one above. `span_above` is its span with that one.
fn marbling(cake: Tin, stripe: Stripe, span_above: Int) -> Mark? {
  if span_above > 0 { return :marbled(stripe + 1, span_above) }
  span_below = marbled_span(cake, stripe - 1)
  if span_below > 0 { :marbled(stripe - 1, span_below) } else { none }
}

// Marbling or a knock can leave hollows too, and then only those with a drop's dent in them count.
fn pitting(heights: [Int], traces: Traces, is_marbled_above: Bool) -> Mark? {
  if not traces.was_dripped_on { return none }
  needs_dent = traces.was_tipped or is_marbled_above
  pits = count_pits(heights, x => not needs_dent or traces.dents.any(dent => dent.x == x))
  if pits > 0 { :pitted(pits) } else { none }
}

// Measures a stripe that has a bump. If that came too late to tip it, uneven ends are put down to
// any marbling above.
fn slant(heights: [Int], traces: Traces, is_marbled_above: Bool) -> Mark? {
  if is_marbled_above and not traces.was_tipped { return none }
  rise = heights[width - 1] - heights[0]
  if rise.abs() >= least_slant { :slanted(rise) } else { none }
}

// Returns each kind of flaw that a stripe has: marbling, pits and then a slant. One that has none
// of those gets one of the other marks. `has_bump` is whether one of the stripe's moments is a
// bump, even if that came too late to tip it.
pub fn find(cake: Tin, stripe: Stripe, traces: Traces, has_bump: Bool) -> List<Mark> {
  claim result.size > 0 and every mark in result { shows(cake, stripe, mark) }
  claim (result[0] is :marbled(_, _))
    == (marbled_columns(cake, stripe) + marbled_columns(cake, stripe - 1) > 0)
  claim (result[result.size - 1] is :slanted(_))
    == (has_bump
      and (top(cake, stripe, width - 1) - top(cake, stripe, 0)).abs() >= 4
      and (traces.was_tipped or marbled_columns(cake, stripe) == 0))
  claim every mark in result { mark is not :slanted(_) or has_bump }

  // The lid isn't blamed unless a drop fell on this very stripe.
  claim every mark in result { mark is not :pitted(_) or traces.was_dripped_on }

  (heights, span_above) = (surface(cake, stripe), marbled_span(cake, stripe))
  var flaws = List<Mark>()
  if marbling(cake, stripe, span_above) is some(mark) { flaws.push(mark) }
  if pitting(heights, traces, span_above > 0) is some(mark) { flaws.push(mark) }
  if has_bump and slant(heights, traces, span_above > 0) is some(mark) { flaws.push(mark) }

  if not flaws.is_empty() { return flaws }
  if not is_flat(heights) { return [:rippled] }
  if is_flat(surface(cake, stripe - 1)) { [:level] } else { [:levels_the_last] }
}
