// What a drop does when it lands, and where its water goes.
import random
import ./tin { Place, Tin, only_stirred, width }

const cells_per_drop = 8

// Each second, the steam takes back one cell of standing water in this many.
const drying_odds = 400

// How many cells of water stand on each column.
pub type Puddles { pub readonly depths: [Int; width] = [0; width] }

pub fn Puddles.new() -> Puddles { Puddles {} }

// The columns that a drop digs a cell from, and the side that each is thrown to.
const crater = [
  (0, -1),
  (0, 1),
  (-1, -1),
  (1, 1),
  (-1, -1),
  (1, 1),
  (-2, -1),
  (2, 1),
  (-3, -1),
  (3, 1),
]

// Returns the lowest of the columns that a splash can reach on one side.
fn landing(tin: Tin, x: Int, side: Int) -> Int? {
  reach = List.filled_by(9, step => x + side * (step + 4)).filter(other => 0 <= other < width)
  reach.min_by(other => tin.height(other))
}

// Throws wet batter from under a drop out to a rim on each side. Set batter doesn't give, and runny
// batter will flow back, so the dent lasts only in batter that's thickening.
fn dent(edit tin: Tin, x: Int) {
  claim only_stirred(old tin, tin)

  for (offset, side) in crater {
    from = Place { x: x + offset, y: tin.height(x + offset) - 1 }
    if tin.is_wet(from) and landing(tin, x, side) is some(to) { tin.slide(from.x, to) }
  }
}

pub fn Puddles.catch_drop(edit self, edit tin: Tin, x: Int) {
  // Water that's already there breaks the fall.
  if @depths[x] < 3 { dent(edit tin, x) }
  @depths[x] += cells_per_drop
}

fn Puddles.level(self, tin: Tin, x: Int) -> Int { tin.height(x) + @depths[x] }

// Lets the water run and dry for one second.
pub fn Puddles.settle(edit self, tin: Tin, edit rng: random.Rng) {
  for x in 0..width {
    if @depths[x] == 0 { continue }
    if rng.below(drying_odds) < @depths[x] {
      @depths[x] -= 1
      continue
    }

    next = x + if rng.chance(0.5) { 1 } else { -1 }
    if 0 <= next < width and @level(tin, next) < @level(tin, x) {
      @depths[x] -= 1
      @depths[next] += 1
    }
  }
}
