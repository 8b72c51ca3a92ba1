// Reads the marks in a finished cake. It's given only the cells, so it can't report a flaw that the
// simulation didn't make.
import ./tin { Stripe, Tin, width }

// Lengths are in cells.
pub type Mark =
  | marbled(other: Stripe, span: Int)
  | pitted(pits: Int)
  | slanted(rise: Int)
  | rippled
  | levels_the_last
  | level

// A pit is at least this deep, with ground that high within `pit_reach` on both sides.
const pit_depth = 2
const pit_reach = 6
const least_slant = 4

// For each column, how high this stripe and the earlier ones stand.
fn surface(cake: Tin, stripe: Int) -> List<Int> {
  cake.columns.map(column => column.cells.count(cell => cell.stripe <= stripe))
}

fn is_flat(heights: [Int]) -> Bool { heights.all(height => height == heights[0]) }

// Counts the columns in which some of `lower` lies above some of the next stripe.
fn marbled_span(cake: Tin, lower: Int) -> Int {
  cake.columns.count(column => {
    column.cells.find_where(cell => cell.stripe == lower + 1) is some(y)
      and column.cells[y..].any(cell => cell.stripe == lower)
  })
}

fn is_in_pit(heights: [Int], x: Int) -> Bool {
  heights[..x].last_items(pit_reach).any(height => height >= heights[x] + pit_depth)
    and heights[x + 1..].first_items(pit_reach).any(height => height >= heights[x] + pit_depth)
}

fn count_pits(heights: [Int]) -> Int {
  var pits = 0
  for x in 1..heights.size {
    if is_in_pit(heights, x) and not is_in_pit(heights, x - 1) { pits += 1 }
  }

  pits
}

// Returns the plainest mark on a stripe.
pub fn find(cake: Tin, stripe: Stripe) -> Mark {
  above = marbled_span(cake, stripe)
  if above > 0 { return :marbled(stripe + 1, above) }
  below = marbled_span(cake, stripe - 1)
  if below > 0 { return :marbled(stripe - 1, below) }

  heights = surface(cake, stripe)
  pits = count_pits(heights)
  if pits > 0 { return :pitted(pits) }
  rise = heights[width - 1] - heights[0]
  if rise.abs() >= least_slant { return :slanted(rise) }
  if not is_flat(heights) { return :rippled }
  if is_flat(surface(cake, stripe - 1)) { :level } else { :levels_the_last }
}
