// Grandmother's afternoon. She only chooses when to pour, whether to wipe the lid and how the tin
// stands. What that does to the cake is up to the steamer.
part day, rehearsal

import ./afternoon { Afternoon, Memory }
import ./clock { minute }
import ./lid { wiping_seconds }
import ./plan { Cause, Cue, cooling_seconds }
import ./steamer { Steamer, ladleful, pour_seconds }
import ./tin {
  Tin, amount, is_all_set, is_bed_of, is_firm, keeps_set_cells, stays_set, stripe_count,
}
import ./traces { Traces }

// How many cells a knock raises one end of the tin.
const knock = 11

// The seconds after a ladle tips at which a scene is kept. The batter moves fastest at first.
const scene_seconds = [6, 14, 22, 32, 44, 60, 130, 200, 270, 330, 390, 450, 540, 630]
const seconds_between_drip_scenes = 40

type Kitchen {
  time: Int,
  steamer: Steamer,
  // When her own stripes are due.
  quiet_times: List<Int>,
  // She's at the window until then.
  back_at: Int,
  // This is none until she puts out the flame.
  cool_at: Int? = none,
  // What she did in the last second.
  doing: Doing = :tending,
  pours: List<Pour> = [],
  events: List<Event> = [],
  scenes: List<Scene> = [],
  // The places among my moments of the waits that joined a stripe only to save a ladle.
  passed_over: List<Int> = [],
  diary: ProofOnly<Diary>,
}
  claim @diary.end() == @time
  claim scenes_lead_to(@scenes, @steamer.tin, @time)
  claim pours_lead_to(@pours, @steamer.tin, @time)

fn Kitchen.new(time: Int, take quiet_times: List<Int>, seed: Int) -> Kitchen {
  Kitchen {
    time,
    steamer: Steamer.new(seed),
    quiet_times,
    back_at: time,
    diary: proof_only(Diary { began: time, seconds: [] }),
  }
}

fn Kitchen.seconds_since_pour(self) -> Int { @time - @pours[@pours.size - 1].time }

fn Kitchen.seconds_since_scene(self) -> Int? { @time - try @scenes.last()?.time }

fn Kitchen.scene(self, doing: Doing, is_event: Bool) -> Scene {
  Scene { time: @time, doing, steamer: @steamer, event_count: @events.size, is_event }
}

fn Kitchen.keep_scene(edit self) {
  if @seconds_since_scene() != 0 { @scenes.push(@scene(@doing, false)) }
}

fn Kitchen.ladles_left(self) -> Int { stripe_count - @pours.size }

fn Kitchen.is_free(self) -> Bool {
  not @steamer.is_pouring() and @back_at <= @time and @steamer.tin.has_set()
}

fn Kitchen.is_cool(self) -> Bool { @cool_at is some(time) and time <= @time }

fn Kitchen.doing_now(self) -> Doing {
  if @time < @back_at { return :at_window }
  if @steamer.is_pouring() { :pouring } else if @cool_at is none { :tending } else { :cooling }
}

fn Kitchen.is_worth_a_scene(self, was_free: Bool) -> Bool {
  if @time == @back_at or (@is_free() and not was_free) { return true }
  if @cool_at is some(time) { return @time == time or @time == time - cooling_seconds / 2 }
  if @steamer.tin.has_set() { return false }
  if not @steamer.drops.is_empty() and @seconds_since_scene() is some(seconds) {
    return seconds >= seconds_between_drip_scenes
  }

  scene_seconds.has(@seconds_since_pour())
}

fn Kitchen.spend_second(edit self) {
  (doing, was_free) = (@doing_now(), @is_free())

  // She wipes the lid as soon as she's back from the window, and then often enough to keep it dry.
  if doing == :tending and (@doing == :at_window or @time % wiping_seconds == 0) {
    @steamer.wipe_lid()
  }

  @doing = doing
  @steamer.tick()
  @time += 1
  @diary = proof_only(Diary { began: @diary.began, seconds: @diary.seconds + [@doing] })
  if @is_worth_a_scene(was_free) { @keep_scene() }
}

fn Kitchen.tip_ladle(edit self, manner: Manner) {
  @pours.push(Pour { time: @time, manner, onto: proof_only(@steamer.tin) })
  @steamer.tip_ladle()
}

fn Kitchen.empty_ladle(edit self) {
  while @steamer.is_pouring() { @spend_second() }
}

fn Kitchen.record(edit self, cue: Cue, start: Int, ladles: Int) {
  Cue { at, cause, words, .. } = cue
  @events.push(Event { at, cause, words, start, time: @time, stripe: @pours.size - 1, ladles })
  @scenes.push(@scene(@doing_now(), true))
}

// Ladles that the plan didn't expect to be spare are poured once my moments are over.
fn Kitchen.is_quiet_stripe_due(self, coming: [Cue]) -> Bool {
  poured = @pours.count(pour => pour.manner == :quiet)
  if @quiet_times.get(poured) is some(due) { due <= @time } else { coming.is_empty() }
}

// Spends a second in which none of my moments happens.
fn Kitchen.carry_on(edit self, coming: [Cue]) {
  if @is_free() and @cool_at is none {
    if @ladles_left() == 0 {
      @steamer.turn_off()
      @cool_at = @time + cooling_seconds
    } else if plan.is_hurry_near(coming, @ladles_left(), @time) {
      @tip_ladle(:ahead)
    } else if @is_quiet_stripe_due(coming) {
      @tip_ladle(:quiet)
      @record(plan.quiet_cue(@time, @pours.size - 1), @time, 1)
    }
  }

  @spend_second()
}

// Returns the kitchen as it will be when she's next free, if that's before the deadline. Only the
// steamer can tell when it will set, so this waits in a copy.
fn when_free(kitchen: Kitchen, deadline: Int) -> Kitchen? {
  var later = kitchen
  while not later.is_free() and later.time < deadline { later.spend_second() }
  if later.time < deadline { later } else { none }
}

// Starts a stripe for the first of these moments if she can, and returns how many ladles that took.
fn Kitchen.pour_when_free(edit self, coming: [Cue]) -> Int {
  if @ladles_left() == 0 { return 0 }
  later = when_free(self, coming[0].at + minute) else return 0
  if not @pours.is_empty() and not plan.has_ladle(coming, @ladles_left()) {
    @passed_over.push(@my_events().size)
    return 0
  }

  self = later
  @tip_ladle(:patient)
  1
}

// Whether she could tip a ladle before the deadline, on wet batter if need be.
fn Kitchen.can_rush(self, deadline: Int) -> Bool {
  @ladles_left() > 0 and @time + @steamer.seconds_to_pour < deadline
}

// Returns how many ladles the hurry took, counting one that she poured ahead of it.
fn Kitchen.hurry(edit self, deadline: Int) -> Int {
  if @is_free() and @ladles_left() >= 2 and @time + pour_seconds < deadline { @tip_ladle(:ahead) }
  if not @can_rush(deadline) { return 0 }

  ladles = if @pours.last()?.manner == :ahead { 2 } else { 1 }
  @empty_ladle()
  @tip_ladle(:rushed)
  ladles
}

fn Kitchen.leave_window(edit self) {
  if @time < @back_at {
    @keep_scene()
    @back_at = @time
  }
}

// Lets the first of these moments happen.
fn Kitchen.attend(edit self, coming: [Cue]) {
  cue = coming[0]
  while @time < cue.at { @carry_on(coming) }

  start = @time
  if cue.cause != :mine(:wait) { @leave_window() }
  var ladles = 0
  if cue.cause == :mine(:hurry) {
    ladles = @hurry(cue.at + minute)
  } else if cue.cause != :arrival {
    ladles = @pour_when_free(coming)
  }

  if cue.cause is :mine(:bump) {
    @empty_ladle()
    @steamer.knock_askew(if @pours.size % 2 == 0 { knock } else { -knock })
  } else if cue.cause is :mine(:linger(minutes)) {
    @empty_ladle()
    @back_at = @time + minutes * minute
  }

  @record(cue, start, ladles)
}

// Cooks on after my last moment until the peeling can start, and returns that time and its words.
fn Kitchen.finish(edit self, day: Afternoon) -> Memory {
  while not (@is_cool() and @is_free()) {
    if day.is_arrival_written and @time >= day.arrival.at { break }
    @carry_on([])
  }

  is_cool_in_time = @cool_at is some(time) and time < day.arrival.at + minute
  is_early = day.is_arrival_written and not is_cool_in_time
  if is_early { @attend([plan.arrival_cue(day)]) }
  while not @is_cool() { @carry_on([]) }

  words = if is_early { "The cake is cool at last." } else { day.arrival.words }
  Memory { at: max(day.arrival.at, @time), words }
}

pub fn cook(day: Afternoon, seed: Int) -> Day uses nothing {
  var kitchen = arrange(day, seed)
  harvest = kitchen.finish(day)
  Day {
    pours: kitchen.pours,
    events: kitchen.events,
    scenes: kitchen.scenes,
    harvest,
    cake: kitchen.steamer.tin,
    traces: kitchen.steamer.traces,
    diary: kitchen.diary,
  }
}
