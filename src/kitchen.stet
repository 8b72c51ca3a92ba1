// Grandmother's afternoon. She only chooses when to pour, whether to wipe the lid and how the tin
// stands. What that does to the cake is up to the steamer.
part day, rehearsal

import ./afternoon { Afternoon, Memory }
import ./clock { minute }
import ./lid { wiping_seconds }
import ./plan { Cause, Cue, cooling_seconds }
import ./steamer { Steamer, ladleful, pour_seconds }
import ./tin {
  Tin, amount, is_all_set, is_bed_of, is_firm, keeps_set_cells, stays_set, stripe_count,
}
import ./traces { Traces }

// How many cells a knock raises one end of the tin.
const knock = 11

// The seconds after a ladle tips at which a scene is kept. The batter moves fastest at first.
const scene_seconds = [6, 14, 22, 32, 44, 60, 130, 200, 270, 330, 390, 450, 540, 630]
const seconds_between_drip_scenes = 40

type Kitchen {
  time: Int,
  steamer: Steamer,
  // When her own stripes are due.
  quiet_times: List<Int>,
  // She's at the window until then.
  back_at: Int,
  // This is none until she puts out the flame.
  cool_at: Int? = none,
  // What she did in the last second.
  doing: Doing = :tending,
  pours: List<Pour> = [],
  events: List<Event> = [],
  scenes: List<Scene> = [],
  diary: ProofOnly<Diary>,
}
  claim @diary.end() == @time and @pours.size <= stripe_count
  claim scenes_lead_to(@scenes, @steamer.tin, @time)
  claim pours_lead_to(@pours, @steamer.tin, @time)
  claim events_lead_to(@events, @pours, @time)
  claim minds_each_ladle(@pours, @diary)
  claim @steamer.seconds_to_pour
    == if @pours.last() is some(pour) { max(pour.time + pour_seconds - @time, 0) } else { 0 }
  claim every pour in @pours { pour.time + pour_seconds <= @time + @steamer.seconds_to_pour }
  claim @back_at <= @time or not @steamer.is_pouring()
  claim if @cool_at is some(time) {
    @pours.size == stripe_count
      and is_all_set(@steamer.tin)
      and not @steamer.is_pouring()
      and @pours[stripe_count - 1].time + pour_seconds <= time
  }

// The ladles that one of my moments took. It `went_short` if she was free to pour more for it, but
// had none to spare.
data Share { ladles: Int = 0, went_short: Bool = false }

// No event has happened, and she has been at the window just until she was due back.
spec fn only_cooked(before: Kitchen, after: Kitchen) -> Bool {
  after.events == before.events
    and after.back_at == before.back_at
    and after.cool_at == before.cool_at
    and after.diary.began == before.diary.began
    and before.time <= after.time
    and every at, doing in after.diary.seconds {
      if at < before.diary.seconds.size {
        doing == before.diary.seconds[at]
      } else {
        (doing == :at_window) == (after.diary.began + at < after.back_at)
      }
    }
}

// She has lingered as I wrote so far, and is due back when my lines say.
spec fn follows_my_lines(kitchen: Kitchen) -> Bool {
  lingers_as_written(kitchen.events, kitchen.diary) and every time: Int {
    time < kitchen.time or is_lingering(kitchen.events, time) == (time < kitchen.back_at)
  }
}

// A moment in the minute from `at` could still happen on time.
spec fn is_in_time_for(kitchen: Kitchen, at: Int) -> Bool {
  (every event in kitchen.events { event.at <= at })
    and if kitchen.pours.last() is some(pour) {
      is_on_time(kitchen.time, at, pour)
    } else {
      kitchen.time == at and kitchen.back_at <= at and is_all_set(kitchen.steamer.tin)
    }
}

spec fn line_of(cue: Cue) -> Line { Line { at: cue.at, cause: cue.cause, words: cue.words } }

fn Kitchen.new(time: Int, take quiet_times: List<Int>, seed: Int) -> Kitchen {
  Kitchen {
    time,
    steamer: Steamer.new(seed),
    quiet_times,
    back_at: time,
    diary: proof_only(Diary { began: time, seconds: [] }),
  }
}

fn Kitchen.seconds_since_pour(self) -> Int { @time - @pours[@pours.size - 1].time }

fn Kitchen.seconds_since_scene(self) -> Int? { @time - try @scenes.last()?.time }

fn Kitchen.scene(self, doing: Doing, take event: Event?) -> Scene {
  Scene { time: @time, doing, steamer: @steamer, event_count: @events.size, event }
}

fn Kitchen.keep_scene(edit self) {
  claim identical(self, Kitchen { ..old self, scenes: @scenes })

  if @seconds_since_scene() != 0 { @scenes.push(@scene(@doing, none)) }
}

fn Kitchen.ladles_left(self) -> Int { stripe_count - @pours.size }

fn Kitchen.is_free(self) -> Bool {
  not @steamer.is_pouring() and @back_at <= @time and @steamer.tin.has_set()
}

fn Kitchen.is_cool(self) -> Bool { @cool_at is some(time) and time <= @time }

fn Kitchen.doing_now(self) -> Doing {
  if @time < @back_at { return :at_window }
  if @steamer.is_pouring() { :pouring } else if @cool_at is none { :tending } else { :cooling }
}

fn Kitchen.is_worth_a_scene(self, was_free: Bool) -> Bool {
  if @time == @back_at or (@is_free() and not was_free) { return true }
  if @cool_at is some(time) { return @time == time or @time == time - cooling_seconds / 2 }
  if @steamer.tin.has_set() { return false }
  if not @steamer.drops.is_empty() and @seconds_since_scene() is some(seconds) {
    return seconds >= seconds_between_drip_scenes
  }

  scene_seconds.has(@seconds_since_pour())
}

fn Kitchen.spend_second(edit self) {
  claim only_cooked(old self, self) and identical(@pours, old @pours) and @time == old @time + 1

  (doing, was_free) = (@doing_now(), @is_free())

  // She wipes the lid as soon as she's back from the window, and then often enough to keep it dry.
  if doing == :tending and (@doing == :at_window or @time % wiping_seconds == 0) {
    @steamer.wipe_lid()
  }

  @doing = doing
  @steamer.tick()
  @time += 1
  @diary = proof_only(Diary { began: @diary.began, seconds: @diary.seconds + [@doing] })
  if @is_worth_a_scene(was_free) { @keep_scene() }
}

fn Kitchen.tip_ladle(edit self, manner: Manner) {
  proved require not @steamer.is_pouring() and @back_at <= @time and @pours.size < stripe_count
  proved require manner == :rushed or is_all_set(@steamer.tin)
  claim only_cooked(old self, self) and @time == old @time
  claim @pours.size == (old @pours).size + 1 and @pours[@pours.size - 1].time == @time

  @pours.push(Pour { time: @time, manner, onto: proof_only(@steamer.tin) })
  @steamer.tip_ladle()
}

fn Kitchen.empty_ladle(edit self) {
  claim only_cooked(old self, self) and identical(@pours, old @pours)
  claim @time == old @time + (old @steamer).seconds_to_pour

  while @steamer.is_pouring() { @spend_second() }
}

fn Kitchen.record(edit self, cue: Cue, start: Int, ladles: Int) {
  proved require @pours.size > 0 and is_in_time_for(self, cue.at) and cue.at <= start <= @time
  proved require every event in @events { event.time <= start }
  claim identical(self, Kitchen { ..old self, events: @events, scenes: @scenes })
  claim lines_told(@events)
    == lines_told(old @events) + if cue.cause == :hers { [] } else { [line_of(cue)] }
  claim is_in_time_for(self, cue.at)
  claim every time: Int {
    is_lingering(@events, time)
      == if cue.cause is :mine(:linger(minutes)) and @time <= time {
        time < @time + 60 * minutes
      } else {
        is_lingering(old @events, time) and (time < start or cue.cause is :mine(:wait) | :hers)
      }
  }

  Cue { at, cause, words, .. } = cue
  event = Event { at, cause, words, start, time: @time, stripe: @pours.size - 1, ladles }
  @events.push(event)
  @scenes.push(@scene(@doing_now(), event))
}

// Ladles that the plan didn't expect to be spare are poured once my moments are over.
fn Kitchen.is_quiet_stripe_due(self, coming: [Cue]) -> Bool {
  poured = @pours.count(pour => pour.manner == :quiet)
  if @quiet_times.get(poured) is some(due) { due <= @time } else { coming.is_empty() }
}

// Spends a second in which none of my moments happens.
fn Kitchen.carry_on(edit self, coming: [Cue]) {
  proved require follows_my_lines(self)
  claim follows_my_lines(self) and lines_told(@events) == lines_told(old @events)
  claim @time == old @time + 1 and @back_at == old @back_at and @pours.size >= (old @pours).size
  claim old @cool_at is none or @cool_at == old @cool_at

  if @is_free() and @cool_at is none {
    if @ladles_left() == 0 {
      @steamer.turn_off()
      @cool_at = @time + cooling_seconds
    } else if plan.is_hurry_near(coming, @ladles_left(), @time) {
      @tip_ladle(:ahead)
    } else if @is_quiet_stripe_due(coming) {
      @tip_ladle(:quiet)
      @record(plan.quiet_cue(@time, @pours.size - 1), @time, 1)
    }
  }

  @spend_second()
}

// Returns the kitchen as it will be when she's next free, if that's before the deadline. Only the
// steamer can tell when it will set, so this waits in a copy.
fn when_free(kitchen: Kitchen, deadline: Int) -> Kitchen? {
  claim if result is some(later) {
    only_cooked(kitchen, later)
      and identical(later.pours, kitchen.pours)
      and later.is_free()
      and later.time < deadline
  }

  claim if kitchen.is_free() and kitchen.time < deadline { result is not none }

  var later = kitchen
  while not later.is_free() and later.time < deadline {
    invariant not kitchen.is_free() or identical(later, kitchen)

    later.spend_second()
  }

  if later.time < deadline { later } else { none }
}

// Starts a stripe for the first of these moments if she can. The first pour always has a ladle.
fn Kitchen.pour_when_free(edit self, coming: [Cue]) -> Share {
  proved require coming.size > 0 and is_in_time_for(self, coming[0].at)
  claim only_cooked(old self, self) and is_in_time_for(self, coming[0].at) and @pours.size > 0

  later = when_free(self, coming[0].at + minute) else return Share {}
  if not @pours.is_empty() and not plan.has_ladle(coming, @ladles_left()) {
    return Share { went_short: true }
  }

  self = later
  @tip_ladle(:patient)
  Share { ladles: 1 }
}

// Rushes a ladle onto the cake before the deadline. If the cake has set, she wants to pour another
// ahead of it, so that it lands on a wet stripe.
fn Kitchen.hurry(edit self, deadline: Int) -> Share {
  proved require is_in_time_for(self, deadline - minute) and @back_at <= @time
  claim only_cooked(old self, self) and is_in_time_for(self, deadline - minute) and @pours.size > 0

  if @time + @steamer.seconds_to_pour >= deadline { return Share {} }
  if @ladles_left() == 0 { return Share { went_short: true } }

  wants_one_ahead = @is_free() and @time + pour_seconds < deadline
  went_short = wants_one_ahead and @ladles_left() == 1
  if wants_one_ahead and not went_short { @tip_ladle(:ahead) }

  // The one ahead is the hurry's too, whether she poured it just now or earlier, in `carry_on`.
  has_one_ahead = @pours.last()?.manner == :ahead
  @empty_ladle()
  @tip_ladle(:rushed)
  Share { ladles: if has_one_ahead { 2 } else { 1 }, went_short }
}

fn Kitchen.leave_window(edit self) {
  claim identical(self, Kitchen { ..old self, scenes: @scenes, back_at: min(old @back_at, @time) })

  if @time < @back_at {
    @keep_scene()
    @back_at = @time
  }
}

fn Kitchen.carry_on_until_due(edit self, coming: [Cue]) {
  proved require coming.size > 0 and is_in_time_for(self, coming[0].at) and follows_my_lines(self)
  claim is_in_time_for(self, coming[0].at) and follows_my_lines(self) and @time >= coming[0].at
  claim lines_told(@events) == lines_told(old @events) and @pours.size >= (old @pours).size

  while @time < coming[0].at { @carry_on(coming) }
}

// Lets the first of these moments happen.
fn Kitchen.attend(edit self, coming: [Cue]) -> Share {
  proved require coming.size > 0 and is_in_time_for(self, coming[0].at) and follows_my_lines(self)
  proved require @time >= coming[0].at and (@pours.size > 0 or coming[0].cause != :arrival)
  proved require coming[0].cause != :hers
  claim is_in_time_for(self, coming[0].at) and follows_my_lines(self) and @pours.size > 0
  claim lines_told(@events) == lines_told(old @events) + [line_of(coming[0])]
  claim @cool_at == old @cool_at and @time >= old @time

  cue = coming[0]
  start = @time
  if cue.cause != :mine(:wait) { @leave_window() }
  share = match cue.cause {
    :mine(:hurry) => @hurry(cue.at + minute)
    :arrival => Share {}
    else => @pour_when_free(coming)
  }

  if cue.cause is :mine(:bump) {
    @empty_ladle()
    @steamer.knock_askew(if @pours.size % 2 == 0 { knock } else { -knock })
  } else if cue.cause is :mine(:linger(minutes)) {
    @empty_ladle()
    @back_at = @time + minutes * minute
  }

  @record(cue, start, share.ladles)
  share
}

// Cooks on after my last moment, until the child comes or there's nothing left to do.
fn Kitchen.wait_for_child(edit self, day: Afternoon) {
  proved require follows_my_lines(self) and is_in_time_for(self, day.arrival.at) and @pours.size > 0
  claim follows_my_lines(self)
    and lines_told(@events) == lines_told(old @events)
    and @pours.size > 0
  claim not day.is_arrival_written or is_in_time_for(self, day.arrival.at)
  claim (@is_cool() and @is_free()) or (day.is_arrival_written and @time >= day.arrival.at)

  while not (@is_cool() and @is_free()) {
    if day.is_arrival_written and @time >= day.arrival.at { break }
    @carry_on([])
  }
}

fn Kitchen.wait_for_cake(edit self) {
  proved require follows_my_lines(self)
  claim follows_my_lines(self) and lines_told(@events) == lines_told(old @events) and @is_cool()
  claim @time >= old @time and @back_at == old @back_at
  claim if old @cool_at is some(time) { @time == max(old @time, time) }

  while not @is_cool() {
    invariant if old @cool_at is some(time) { @cool_at == time and @time <= max(old @time, time) }

    @carry_on([])
  }
}

pub fn cook(day: Afternoon, seed: Int) -> Day uses nothing {
  proved require afternoon.is_in_order(day)

  // Each of my lines is an event just once, in order, with its time and its words. The arrival is
  // the last of them, unless the peeling starts with it.
  spec arrival = Line { at: day.arrival.at, cause: :arrival, words: day.arrival.words }
  claim (lines_told(result.events) == lines_written(day) + [arrival]
      and day.is_arrival_written
      and result.harvest.words == "The cake is cool at last.")
    or (lines_told(result.events) == lines_written(day)
      and result.harvest.words == arrival.words
      and (result.harvest.at < arrival.at + 60 or not day.is_arrival_written))
  claim result.harvest.at >= arrival.at

  // A child that I didn't write down doesn't call her from the window.
  claim day.is_arrival_written or not is_lingering(result.events, result.harvest.at)

  var kitchen = arrange(day, seed)
  kitchen.wait_for_child(day)
  is_cool_in_time = kitchen.cool_at is some(time) and time < day.arrival.at + minute
  is_early = day.is_arrival_written and not is_cool_in_time
  if is_early { _ = kitchen.attend([plan.arrival_cue(day)]) }
  kitchen.wait_for_cake()

  words = if is_early { "The cake is cool at last." } else { day.arrival.words }
  harvest = Memory { at: max(day.arrival.at, kitchen.time), words }
  Day {
    pours: kitchen.pours,
    events: kitchen.events,
    scenes: kitchen.scenes,
    harvest,
    cake: kitchen.steamer.tin,
    traces: kitchen.steamer.traces,
    diary: kitchen.diary,
  }
}
