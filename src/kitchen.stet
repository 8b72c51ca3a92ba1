// Grandmother's afternoon. She only chooses when to pour, whether to wipe the lid and how the tin
// stands. What that does to the cake is up to the steamer.
import ./afternoon { Afternoon, Memory }
import ./clock { minute }
import ./lid { wiping_seconds }
import ./plan { Cause, Cue, cooling_seconds }
import ./steamer { Steamer, ladleful, pour_seconds }
import ./tin {
  Tin, amount, is_all_set, is_bed_of, is_firm, keeps_set_cells, stays_set, stripe_count,
}
import ./traces { Traces }

// How many cells a knock raises one end of the tin.
const knock = 11

// The seconds after a ladle tips at which a scene is kept. The batter moves fastest at first.
const scene_seconds = [6, 14, 22, 32, 44, 60, 130, 200, 270, 330, 390, 450, 540, 630]
const seconds_between_drip_scenes = 40

pub type Doing = pouring | tending | at_window | cooling

// The kitchen at one second of the afternoon, when `event_count` events had happened. If
// `is_event`, the last of them is happening now.
pub data Scene { time: Int, doing: Doing, steamer: Steamer, event_count: Int, is_event: Bool }

// Why a ladle was poured. One that's `ahead` is the first of a hurry's two.
pub type Manner = patient | quiet | ahead | rushed

// `onto` is the tin as it was when the ladle tipped.
pub data Pour { time: Int, manner: Manner, onto: ProofOnly<Tin> }

// A cue as it happened. Its turn came at `start`, and it happened at `time`, which is later if it
// had to wait for the cake or the ladle. It belongs to `stripe`, and joined that if it took no
// ladles.
pub data Event {
  at: Int,
  cause: Cause,
  words: Text,
  start: Int,
  time: Int,
  stripe: Int,
  ladles: Int,
}

// What she was doing in each second since she began.
pub spec data Diary { began: Int, seconds: List<Doing> }

spec fn Diary.end(self) -> Int { @began + @seconds.size }

// All that happened. `cake` is the tin as the child finds it. Only `cook` can make one, so these
// rules hold for whatever is drawn or told.
pub type Day {
  pub readonly pours: List<Pour>,
  pub readonly events: List<Event>,
  pub readonly scenes: List<Scene>,
  // When the peeling starts. This is the arrival, unless that came early and is one of the events.
  pub readonly harvest: Memory,
  pub readonly cake: Tin,
  pub readonly traces: List<Traces>,
  diary: ProofOnly<Diary>,
}
  // The cake has set, and is one full ladle of each of nine stripes.
  claim @pours.size == stripe_count and is_all_set(@cake)
  claim every stripe in 0..stripe_count { amount(@cake, stripe) == ladleful }
  claim scenes_lead_to(@scenes, @cake, @harvest.at)
  claim pours_lead_to(@pours, @cake, @harvest.at)

// The scenes are in order of time, and a cell that has set in one is the same ever after.
pub spec fn scenes_lead_to(scenes: [Scene], tin: Tin, time: Int) -> Bool {
  every at, scene in scenes {
    scene.time <= time and keeps_set_cells(scene.steamer.tin, tin) and every earlier in 0..at {
      (scenes[earlier].time < scene.time or (scene.is_event and scenes[earlier].time == scene.time))
        and keeps_set_cells(scenes[earlier].steamer.tin, scene.steamer.tin)
    }
  }
}

// Each stripe was poured after the one before. It parts from the cake just where that had set by
// then, which is everywhere unless she was rushed.
pub spec fn pours_lead_to(pours: [Pour], tin: Tin, time: Int) -> Bool {
  pours.size == tin.beds.size and every stripe, pour in pours {
    pour.time <= time
      and (stripe == 0 or pours[stripe - 1].time < pour.time)
      and pour.onto.beds.size == stripe
      and keeps_set_cells(pour.onto, tin)
      and is_bed_of(tin.beds[stripe], pour.onto)
      and (is_firm(tin.beds[stripe]) or pour.manner == :rushed)
  }
}

type Kitchen {
  time: Int,
  steamer: Steamer,
  // When her own stripes are due.
  quiet_times: List<Int>,
  // She's at the window until then.
  back_at: Int,
  // This is none until she puts out the flame.
  cool_at: Int? = none,
  // What she did in the last second.
  doing: Doing = :tending,
  pours: List<Pour> = [],
  events: List<Event> = [],
  scenes: List<Scene> = [],
  // The places among my moments of the waits that joined a stripe only to save a ladle.
  passed_over: List<Int> = [],
  diary: ProofOnly<Diary>,
}
  claim @diary.end() == @time
  claim scenes_lead_to(@scenes, @steamer.tin, @time)
  claim pours_lead_to(@pours, @steamer.tin, @time)

fn Kitchen.new(time: Int, take quiet_times: List<Int>, seed: Int) -> Kitchen {
  Kitchen {
    time,
    steamer: Steamer.new(seed),
    quiet_times,
    back_at: time,
    diary: proof_only(Diary { began: time, seconds: [] }),
  }
}

fn Kitchen.seconds_since_pour(self) -> Int { @time - @pours[@pours.size - 1].time }

fn Kitchen.seconds_since_scene(self) -> Int? { @time - try @scenes.last()?.time }

fn Kitchen.scene(self, doing: Doing, is_event: Bool) -> Scene {
  Scene { time: @time, doing, steamer: @steamer, event_count: @events.size, is_event }
}

fn Kitchen.keep_scene(edit self) {
  if @seconds_since_scene() != 0 { @scenes.push(@scene(@doing, false)) }
}

fn Kitchen.ladles_left(self) -> Int { stripe_count - @pours.size }

fn Kitchen.is_free(self) -> Bool {
  not @steamer.is_pouring() and @back_at <= @time and @steamer.tin.has_set()
}

fn Kitchen.is_cool(self) -> Bool { @cool_at is some(time) and time <= @time }

fn Kitchen.doing_now(self) -> Doing {
  if @time < @back_at { return :at_window }
  if @steamer.is_pouring() { :pouring } else if @cool_at is none { :tending } else { :cooling }
}

fn Kitchen.is_worth_a_scene(self, was_free: Bool) -> Bool {
  if @time == @back_at or (@is_free() and not was_free) { return true }
  if @cool_at is some(time) { return @time == time or @time == time - cooling_seconds / 2 }
  if @steamer.tin.has_set() { return false }
  if not @steamer.drops.is_empty() and @seconds_since_scene() is some(seconds) {
    return seconds >= seconds_between_drip_scenes
  }

  scene_seconds.has(@seconds_since_pour())
}

fn Kitchen.spend_second(edit self) {
  (doing, was_free) = (@doing_now(), @is_free())

  // She wipes the lid as soon as she's back from the window, and then often enough to keep it dry.
  if doing == :tending and (@doing == :at_window or @time % wiping_seconds == 0) {
    @steamer.wipe_lid()
  }

  @doing = doing
  @steamer.tick()
  @time += 1
  @diary = proof_only(Diary { began: @diary.began, seconds: @diary.seconds + [@doing] })
  if @is_worth_a_scene(was_free) { @keep_scene() }
}

fn Kitchen.tip_ladle(edit self, manner: Manner) {
  @pours.push(Pour { time: @time, manner, onto: proof_only(@steamer.tin) })
  @steamer.tip_ladle()
}

fn Kitchen.empty_ladle(edit self) {
  while @steamer.is_pouring() { @spend_second() }
}

fn Kitchen.record(edit self, cue: Cue, start: Int, ladles: Int) {
  Cue { at, cause, words, .. } = cue
  @events.push(Event { at, cause, words, start, time: @time, stripe: @pours.size - 1, ladles })
  @scenes.push(@scene(@doing_now(), true))
}

// Ladles that the plan didn't expect to be spare are poured once my moments are over.
fn Kitchen.is_quiet_stripe_due(self, coming: [Cue]) -> Bool {
  poured = @pours.count(pour => pour.manner == :quiet)
  if @quiet_times.get(poured) is some(due) { due <= @time } else { coming.is_empty() }
}

// Spends a second in which none of my moments happens.
fn Kitchen.carry_on(edit self, coming: [Cue]) {
  if @is_free() and @cool_at is none {
    if @ladles_left() == 0 {
      @steamer.turn_off()
      @cool_at = @time + cooling_seconds
    } else if plan.is_hurry_near(coming, @ladles_left(), @time) {
      @tip_ladle(:ahead)
    } else if @is_quiet_stripe_due(coming) {
      @tip_ladle(:quiet)
      @record(plan.quiet_cue(@time, @pours.size - 1), @time, 1)
    }
  }

  @spend_second()
}

// Returns the kitchen as it will be when she's next free, if that's before the deadline. Only the
// steamer can tell when it will set, so this waits in a copy.
fn when_free(kitchen: Kitchen, deadline: Int) -> Kitchen? {
  var later = kitchen
  while not later.is_free() and later.time < deadline { later.spend_second() }
  if later.time < deadline { later } else { none }
}

// Starts a stripe for the first of these moments if she can, and returns how many ladles that took.
fn Kitchen.pour_when_free(edit self, coming: [Cue]) -> Int {
  if @ladles_left() == 0 { return 0 }
  later = when_free(self, coming[0].at + minute) else return 0
  if not @pours.is_empty() and not plan.has_ladle(coming, @ladles_left()) {
    @passed_over.push(@my_events().size)
    return 0
  }

  self = later
  @tip_ladle(:patient)
  1
}

// Whether she could tip a ladle before the deadline, on wet batter if need be.
fn Kitchen.can_rush(self, deadline: Int) -> Bool {
  @ladles_left() > 0 and @time + @steamer.seconds_to_pour < deadline
}

// Returns how many ladles the hurry took, counting one that she poured ahead of it.
fn Kitchen.hurry(edit self, deadline: Int) -> Int {
  if @is_free() and @ladles_left() >= 2 and @time + pour_seconds < deadline { @tip_ladle(:ahead) }
  if not @can_rush(deadline) { return 0 }

  ladles = if @pours.last()?.manner == :ahead { 2 } else { 1 }
  @empty_ladle()
  @tip_ladle(:rushed)
  ladles
}

fn Kitchen.leave_window(edit self) {
  if @time < @back_at {
    @keep_scene()
    @back_at = @time
  }
}

// Lets the first of these moments happen.
fn Kitchen.attend(edit self, coming: [Cue]) {
  cue = coming[0]
  while @time < cue.at { @carry_on(coming) }

  start = @time
  if cue.cause != :mine(:wait) { @leave_window() }
  var ladles = 0
  if cue.cause == :mine(:hurry) {
    ladles = @hurry(cue.at + minute)
  } else if cue.cause != :arrival {
    ladles = @pour_when_free(coming)
  }

  if cue.cause is :mine(:bump) {
    @empty_ladle()
    @steamer.knock_askew(if @pours.size % 2 == 0 { knock } else { -knock })
  } else if cue.cause is :mine(:linger(minutes)) {
    @empty_ladle()
    @back_at = @time + minutes * minute
  }

  @record(cue, start, ladles)
}

// Runs the afternoon as far as my last moment.
fn rehearse(cues: [Cue], take quiet_times: List<Int>, seed: Int) -> Kitchen {
  var kitchen = Kitchen.new(cues[0].at, quiet_times, seed)
  for at in 0..cues.size { kitchen.attend(cues[at..]) }
  kitchen
}

fn Kitchen.my_events(self) -> List<Event> { @events.filter(event => event.cause != :hers) }

fn Kitchen.ladles_taken(self) -> List<Int> { @my_events().map(event => event.ladles) }

// Returns the first of my moments that her own stripes got in the way of. `alone` has the ladles
// that each takes without them.
fn Kitchen.first_hindered(self, alone: [Int]) -> Int? {
  for at, event in @my_events() {
    is_short = event.ladles < alone[at]
    if event.cause == :mine(:hurry) {
      covers_hers = event.ladles == 1 and @pours[event.stripe - 1].manner == :quiet
      if covers_hers or (is_short and event.stripe == stripe_count - 1) { return at }
    } else if is_short {
      return at
    }
  }

  none
}

// Returns how many ladles each of my moments takes without her own stripes, and promises them. One
// that was saved for a later moment, and then left over, goes to a wait if that costs no moment a
// ladle.
fn share_ladles(edit cues: List<Cue>, seed: Int) -> List<Int> {
  first_try = rehearse(cues, [], seed)
  var taken = first_try.ladles_taken()
  for at in 0..cues.size { cues[at].is_promised = taken[at] > 0 }
  for wait in first_try.passed_over {
    if taken.sum() == stripe_count { break }
    cues[wait].is_promised = true
    taken[wait] = 1
    if rehearse(cues, [], seed).ladles_taken() != taken {
      cues[wait].is_promised = false
      taken[wait] = 0
    }
  }

  taken
}

// Fits her own stripes round my moments. The plan can only guess at that, since each stripe changes
// how long the later ones take to set, so it's tried in the steamer until it works.
fn arrange(day: Afternoon, seed: Int) -> Kitchen {
  var cues = plan.cues(day)
  wanted = cues.map(cue => plan.ladles_wanted(cue.cause))
  roomy = rehearse(cues, plan.quiet_times(plan.lulls_after(day, wanted)), seed)
  if roomy.ladles_taken() == wanted or roomy.ladles_taken().sum() == stripe_count { return roomy }

  alone = share_ladles(edit cues, seed)
  var lulls = plan.lulls_after(day, alone)
  loop {
    kitchen = rehearse(cues, plan.quiet_times(lulls), seed)
    hindered = kitchen.first_hindered(alone) else return kitchen
    plan.put_off(edit lulls, hindered)
  }
}

// Cooks on after my last moment until the peeling can start, and returns that time and its words.
fn Kitchen.finish(edit self, day: Afternoon) -> Memory {
  while not (@is_cool() and @is_free()) {
    if day.is_arrival_written and @time >= day.arrival.at { break }
    @carry_on([])
  }

  is_cool_in_time = @cool_at is some(time) and time < day.arrival.at + minute
  is_early = day.is_arrival_written and not is_cool_in_time
  if is_early { @attend([plan.arrival_cue(day)]) }
  while not @is_cool() { @carry_on([]) }

  words = if is_early { "The cake is cool at last." } else { day.arrival.words }
  Memory { at: max(day.arrival.at, @time), words }
}

pub fn cook(day: Afternoon, seed: Int) -> Day uses nothing {
  var kitchen = arrange(day, seed)
  harvest = kitchen.finish(day)
  Day {
    pours: kitchen.pours,
    events: kitchen.events,
    scenes: kitchen.scenes,
    harvest,
    cake: kitchen.steamer.tin,
    traces: kitchen.steamer.traces,
    diary: kitchen.diary,
  }
}
