// How heat passes from the steam through the cells, and cooks them.
import ./tin { Heat, Place, Tin, degree, fully_cooked, only_stirred, width }

// The share of a difference in temperature that crosses a cell's side in a second, in thousandths.
// A cell has four sides, so none of these may be over 250.
const through_batter = 200
const through_wall = 200
const through_floor = 30

// The steam rises round the rim of the tin, so it's weakest in the middle.
fn through_surface(x: Int) -> Int {
  off_center = 2 * x + 1 - width
  52 + 190 * off_center.pow(4) / width.pow(4)
}

// Starch starts to gel at this temperature, and cooks faster the further it is above it.
pub const gel_heat = 68 * degree
const cooking_per_degree = 600

// Returns the heat that comes in at one side of a cell in a second, times 1000.
fn inflow(tin: Tin, air: Heat, heat: Heat, x: Int, y: Int) -> Int {
  if x < 0 or x >= width { return (air - heat) * through_wall }
  if y < 0 { return (air - heat) * through_floor }
  if y >= tin.height(x) { return (air - heat) * through_surface(x) }
  (tin.columns[x].cells[y].heat - heat) * through_batter
}

fn next_heat(tin: Tin, air: Heat, x: Int, y: Int) -> Heat {
  heat = tin.columns[x].cells[y].heat
  sideways = inflow(tin, air, heat, x - 1, y) + inflow(tin, air, heat, x + 1, y)
  upright = inflow(tin, air, heat, x, y - 1) + inflow(tin, air, heat, x, y + 1)
  heat + (sideways + upright) / 1000
}

// Warms or cools the tin for one second, in air or steam that's at the temperature `air`.
pub fn conduct(edit tin: Tin, air: Heat) {
  claim only_stirred(old tin, tin)

  var heats = List<Heat>()
  for x in 0..width {
    for y in 0..tin.height(x) { heats.push(next_heat(tin, air, x, y)) }
  }

  var at = 0
  for x in 0..width {
    for y in 0..tin.height(x) {
      place = Place { x, y }
      cooking = max(heats[at] - gel_heat, 0) * cooking_per_degree / degree
      tin.warm(place, heats[at], min(tin.cell(place).cooked + cooking, fully_cooked))
      at += 1
    }

    tin.set_next(x)
  }
}
