// How batter runs downhill.
import ./tin { Place, Tin, fully_cooked, only_stirred, width }

// Batter that has cooked this far is too thick to run, though it can still be dented.
const thick = fully_cooked / 6

// How many cells can run off one column in a second.
const moves_per_second = 2

pub fn is_runny(tin: Tin, place: Place) -> Bool {
  tin.is_wet(place) and tin.cell(place).cooked < thick
}

pub fn is_runny_on_top(tin: Tin, x: Int) -> Bool {
  is_runny(tin, Place { x, y: tin.height(x) - 1 })
}

// How high a column's top is above the table, in units of 1/width of a cell.
fn altitude(tin: Tin, tilt: Int, x: Int) -> Int { tin.height(x) * width + tilt * x }

// Returns the nearest column in one direction where the top cell at x would lie lower than it does
// now, unless there's higher ground in the way.
fn find_hollow(tin: Tin, tilt: Int, x: Int, direction: Int) -> Int? {
  here = altitude(tin, tilt, x)
  var other = x + direction
  while 0 <= other < width and altitude(tin, tilt, other) < here + width {
    if altitude(tin, tilt, other) + width < here { return other }
    other += direction
  }

  none
}

fn run_downhill(edit tin: Tin, tilt: Int, x: Int, first_direction: Int) {
  claim only_stirred(old tin, tin)

  if not is_runny_on_top(tin, x) { return }
  ahead = find_hollow(tin, tilt, x, first_direction)
  behind = find_hollow(tin, tilt, x, -first_direction)
  hollow = match (ahead, behind) {
    (some(a), some(b)) => if (a - x).abs() <= (b - x).abs() { a } else { b }
    (some(only), none) | (none, some(only)) => only
    (none, none) => return
  }

  tin.slide(x, hollow)
}

// Lets the batter spread for one second, with the tin's right end `tilt` cells above its left.
pub fn spread(edit tin: Tin, tilt: Int) {
  claim only_stirred(old tin, tin)

  // The sweeps go in both directions, so that the batter favors neither wall.
  for _ in 0..moves_per_second / 2 {
    for x in 0..width { run_downhill(edit tin, tilt, x, -1) }
    for x in reverse 0..width { run_downhill(edit tin, tilt, x, 1) }
  }
}
