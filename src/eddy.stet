// The swirls that a ladle's current breaks into. Every pour makes them, but they only show if
// there's a second color still wet enough to be caught up.
import random
import ./tin { Place, Tin, only_stirred, width }

// An eddy is this many times wider than it's tall, since the batter is shallow.
const stretch = 1.55

const eddy_count = 4
const spin_seconds = 36

// `twist` is how far the middle goes round in all, in hundredths of a turn.
pub type Eddy { center: Place, radius: Int, is_clockwise: Bool, twist: Int, age: Int = 0 }

// Returns a row of eddies, each as deep as the wet batter where it is.
pub fn shed(tin: Tin, edit rng: random.Rng) -> List<Eddy> {
  var eddies = List<Eddy>()
  for at in 1..=eddy_count {
    x = at * width / (eddy_count + 1) + rng.between(-2, 2)
    radius = tin.columns[x].wet_count() / 2
    eddies.push(Eddy {
      center: Place { x, y: tin.columns[x].set_count + radius },
      radius,
      is_clockwise: rng.chance(0.7),
      twist: rng.between(70, 135),
    })
  }

  eddies
}

// Returns the places on one ring round a center, counterclockwise.
fn ring(center: Place, radius: Int) -> List<Place> {
  var places = List<Place>()
  for dx in -2 * radius - 1..=2 * radius + 1 {
    for dy in -radius..=radius {
      if (F64(dx) / stretch).hypot(F64(dy)).round() == F64(radius) {
        places.push(Place { x: center.x + dx, y: center.y + dy })
      }
    }
  }

  places.sorted_by(place => F64(place.y - center.y).atan2(F64(place.x - center.x) / stretch))
}

// How many places the cells on a ring have moved by a given age. The inner rings turn further than
// the outer ones, which winds the batter into a spiral.
fn Eddy.travel(self, radius: Int, ring_size: Int, age: Int) -> Int {
  ring_size * @twist * (@radius - radius) * age / (100 * @radius * spin_seconds)
}

pub fn Eddy.is_spent(self) -> Bool { @age >= spin_seconds }

// Turns for one second. The current goes round any cell that has set.
pub fn Eddy.turn(edit self, edit tin: Tin) {
  claim only_stirred(old tin, tin)

  for radius in 1..@radius {
    var places = ring(@center, radius).filter(place => tin.is_wet(place))
    if not @is_clockwise { places.reverse() }
    for _ in @travel(radius, places.size, @age)..@travel(radius, places.size, @age + 1) {
      for at in 1..places.size { tin.exchange(places[at - 1], places[at]) }
    }
  }

  @age += 1
}
