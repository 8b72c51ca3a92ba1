// The steamer, which runs the whole simulation forward a second at a time. It knows nothing of why
// a ladle comes early or late.
import random
import ./eddy { Eddy }
import ./flow
import ./heat
import ./lid { Lid }
import ./tin {
  Heat, Tin, amount, degree, is_bed_of, stays_set, stripe_count, keeps_batter, keeps_set_cells,
  room_heat, steam_heat, width,
}
import ./traces { Traces }
import ./water { Puddles }

// A ladle holds enough to cover the tin this many cells deep.
pub const ladle_depth = 10
pub const ladleful = ladle_depth * width
pub const pour_seconds = 24
const cells_per_second = ladleful / pour_seconds
const stream_width = 12

// Most of the steam escapes while the lid is off.
const open_heat = 70 * degree

pub type Steamer {
  pub readonly tin: Tin = Tin.new(),
  pub readonly is_lit: Bool = true,
  // How many cells higher the tin's right end is than its left.
  pub readonly tilt: Int = 0,
  // This is none while the lid is off.
  pub readonly lid: Lid? = none,
  pub readonly puddles: Puddles = Puddles.new(),
  // The columns that drops fell on in the last second.
  pub readonly drops: List<Int> = [],
  // There's one for each stripe so far.
  pub readonly traces: List<Traces> = [],
  pub readonly seconds_to_pour: Int = 0,
  eddies: List<Eddy> = [],
  rng: random.Rng,
}
  // The tin's rules hold over whole seconds too, so nothing swaps one tin for another.
  claim every method { keeps_set_cells(old @tin, @tin) }
  claim every method { old @is_pouring() or keeps_batter(old @tin, @tin) }
  claim every method except [tip_ladle] { @tin.beds == old @tin.beds }
  claim every method { old @is_pouring() or stays_set(old @tin, @tin) }
  claim every method except [tip_ladle] { old @is_pouring() or not @is_pouring() }
  // Even during a pour, the tin holds just what has left the ladle.
  claim every stripe in 0..stripe_count {
    amount(@tin, stripe) == ladled(stripe, @tin.beds.size, @seconds_to_pour)
  }
  claim 0 <= @seconds_to_pour <= pour_seconds

// How much of a stripe's batter has left the ladle, when `begun` stripes have been begun.
spec fn ladled(stripe: Int, begun: Int, seconds_to_pour: Int) -> Int {
  if stripe >= begun { return 0 }
  if stripe < begun - 1 { ladleful } else { cells_per_second * (pour_seconds - seconds_to_pour) }
}

pub fn Steamer.new(seed: Int) -> Steamer { Steamer { rng: random.new(seed) } }

pub fn Steamer.is_pouring(self) -> Bool { @seconds_to_pour > 0 }

// The column that the ladle is over. It moves from left to right as it empties.
pub fn Steamer.spout(self) -> Int {
  width * 5 / 6 - width * 2 / 3 * @seconds_to_pour / pour_seconds
}

// Lifts the lid, blots the cake and straightens the tin.
fn Steamer.uncover(edit self) {
  @lid = none
  @puddles = Puddles.new()
  @tilt = 0
}

// Begins to pour the next stripe. The lid goes back on when the ladle is empty.
pub fn Steamer.tip_ladle(edit self) {
  require not @is_pouring()
  claim @tin.beds.size == (old @tin).beds.size + 1
  claim @tin.beds[..@tin.beds.size - 1] == (old @tin).beds
  claim is_bed_of(@tin.beds[@tin.beds.size - 1], old @tin)
  claim @tin.columns == (old @tin).columns and @is_pouring()

  @uncover()
  @tin.begin_stripe()
  @traces.push(Traces {})
  @seconds_to_pour = pour_seconds
}

pub fn Steamer.knock_askew(edit self, tilt: Int) {
  @tilt = tilt
  if edit @traces.last() is some(newest) { newest.note_knock(@tin) }
}

pub fn Steamer.wipe_lid(edit self) {
  if edit @lid is some(cover) { cover.wipe() }
}

pub fn Steamer.turn_off(edit self) {
  @is_lit = false
  @uncover()
}

fn Steamer.air(self) -> Heat {
  if not @is_lit { room_heat } else if @is_pouring() { open_heat } else { steam_heat }
}

fn Steamer.pour(edit self) {
  require @is_pouring()

  left_edge = @spout() - stream_width / 2
  for drop in 0..cells_per_second {
    invariant every stripe in 0..stripe_count {
      amount(@tin, stripe)
        == amount(old @tin, stripe) + if stripe == @tin.beds.size - 1 { drop } else { 0 }
    }

    @tin.add(left_edge + drop % stream_width)
  }

  @seconds_to_pour -= 1
  if @seconds_to_pour == 0 {
    @eddies = eddy.shed(@tin, edit @rng)
    @lid = Lid.new(edit @rng)
  }
}

fn Steamer.drip(edit self) {
  @drops = if edit @lid is some(cover) { cover.condense(edit @rng) } else { [] }
  for x in @drops {
    @traces[@traces.size - 1].note_drop(@tin, x)
    @puddles.catch_drop(edit @tin, x)
  }

  @puddles.settle(@tin, edit @rng)
}

pub fn Steamer.tick(edit self) {
  claim @seconds_to_pour == max(old @seconds_to_pour - 1, 0)

  if @is_pouring() { @pour() }
  @drip()
  flow.spread(edit @tin, @tilt)
  for edit swirl in @eddies { swirl.turn(edit @tin) }
  @eddies.retain(swirl => not swirl.is_spent())
  for stripe in 0..@traces.size { @traces[stripe].forget_healed(@tin, stripe) }
  heat.conduct(edit @tin, @air())
}
