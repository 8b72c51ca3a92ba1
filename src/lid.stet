// The beads of water that gather under the lid.
import random
import ./tin { width }

// A bead falls when it holds this much.
pub const full_bead = 1000

const fastest_growth = 16

// No drop can fall from a lid that's wiped this often.
pub const wiping_seconds = full_bead / fastest_growth - 1

const bead_count = 6

// Water gathers at a few low points of the lid, and faster at some than at others.
pub data Bead { x: Int, growth: Int, water: Int = 0 }

pub type Lid { pub readonly beads: List<Bead> }

// The lid goes on dry, and never quite as it was before.
pub fn Lid.new(edit rng: random.Rng) -> Lid {
  spacing = width / (bead_count + 1)
  var beads = List<Bead>()
  for at in 1..=bead_count {
    x = at * spacing + rng.between(-5, 5)
    beads.push(Bead { x, growth: rng.between(3, fastest_growth) })
  }

  Lid { beads }
}

pub fn Lid.wipe(edit self) {
  for edit bead in @beads { bead.water = 0 }
}

// Collects a second's steam, and returns the columns that drops fall on.
pub fn Lid.condense(edit self, edit rng: random.Rng) -> List<Int> {
  var drops = List<Int>()
  for edit bead in @beads {
    bead.water += bead.growth
    if bead.water >= full_bead {
      bead.water = rng.below(full_bead / 2)
      drops.push(bead.x)
    }
  }

  drops
}
