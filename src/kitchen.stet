// Grandmother's afternoon. She only chooses when to pour, whether to wipe the lid and how the tin
// stands. What that does to the cake is up to the steamer.
import ./afternoon { Act, Afternoon, Memory }
import ./clock { minute }
import ./lid { wiping_seconds }
import ./plan { Turn, cooling_seconds, hurried_seconds, keeps_hurries_whole }
import ./steamer { Steamer, ladleful, pour_seconds }
import ./tin {
  Tin, amount, is_all_set, is_bed_of, is_firm, keeps_set_cells, stays_set, stripe_count,
}

// How many cells a knock raises one end of the tin.
const knock = 11

// The seconds after a ladle tips at which a scene is kept. The batter moves fastest at first.
const scene_seconds = [6, 14, 22, 32, 44, 60, 130, 200, 270, 330, 390, 450, 540, 630]
const seconds_between_drip_scenes = 40

pub type Doing = pouring | tending | at_window | cooling

// The kitchen at one second of the afternoon.
pub data Scene { time: Int, doing: Doing, steamer: Steamer }

// `onto` is the tin as it was when the ladle tipped.
pub data Pour { time: Int, turn: Turn, onto: ProofOnly<Tin> }

// A moment, and the stripe that was the newest when it happened.
pub data Event { at: Int, act: Act, words: Text, stripe: Int }

// What she was doing in each second since she began.
pub spec data Diary { began: Int, seconds: List<Doing> }

spec fn Diary.end(self) -> Int { @began + @seconds.size }

// All that happened. `cake` is the tin as the child finds it. Only `cook` can make one, so these
// rules hold for whatever is drawn or told.
pub type Day {
  pub readonly pours: List<Pour>,
  pub readonly events: List<Event>,
  pub readonly scenes: List<Scene>,
  pub readonly arrival: Memory,
  pub readonly cake: Tin,
  diary: ProofOnly<Diary>,
}
  // The cake has set, and is one full ladle of each of nine stripes.
  claim @pours.size == stripe_count and is_all_set(@cake)
  claim every stripe in 0..stripe_count { amount(@cake, stripe) == ladleful }
  claim scenes_lead_to(@scenes, @cake, @arrival.at)
  claim pours_lead_to(@pours, @cake, @arrival.at)
  claim keeps_hurries_whole(@pours.map(pour => pour.turn))
  claim lingers_as_written(@pours, @diary) and @diary.end() <= @arrival.at

// The scenes are in order of time, and a cell that has set in one is the same ever after.
pub spec fn scenes_lead_to(scenes: [Scene], tin: Tin, time: Int) -> Bool {
  every at, scene in scenes {
    scene.time <= time and keeps_set_cells(scene.steamer.tin, tin) and every earlier in 0..at {
      scenes[earlier].time < scene.time
        and keeps_set_cells(scenes[earlier].steamer.tin, scene.steamer.tin)
    }
  }
}

// Each stripe was poured after the one before, and not before it was due. It parts from the cake
// just where that had set by then, which is everywhere unless she cut the last stripe short.
pub spec fn pours_lead_to(pours: [Pour], tin: Tin, time: Int) -> Bool {
  pours.size == tin.beds.size and every stripe, pour in pours {
    pour.turn.due <= pour.time <= time
      and (stripe == 0 or pours[stripe - 1].time < pour.time)
      and pour.onto.beds.size == stripe
      and keeps_set_cells(pour.onto, tin)
      and is_bed_of(tin.beds[stripe], pour.onto)
      and (is_firm(tin.beds[stripe])
        or (stripe > 0 and pours[stripe - 1].turn.manner == :cut_short))
  }
}

// She goes to the window when the ladle is empty. If she doesn't linger, she's back at once.
spec fn leaves_at(pour: Pour) -> Int { pour.time + pour_seconds }

spec fn back_at(pour: Pour) -> Int {
  leaves_at(pour) + if pour.turn.manner is :linger(minutes) { 60 * minutes } else { 0 }
}

// She's at the window for every second of each lingering, and for no other. Each is over before she
// pours again, and before the diary ends.
pub spec fn lingers_as_written(pours: [Pour], diary: Diary) -> Bool {
  (every stripe, pour in pours {
    diary.began <= pour.time
      and back_at(pour) <= diary.end()
      and (stripe == 0 or back_at(pours[stripe - 1]) <= pour.time)
  })
    and every at, doing in diary.seconds {
      (doing == :at_window)
        == any pour in pours { leaves_at(pour) <= diary.began + at < back_at(pour) }
    }
}

// The diary has only grown, and all that it has gained is this.
spec fn only_did(before: Diary, after: Diary, doing: Doing) -> Bool {
  after.began == before.began
    and before.seconds.size <= after.seconds.size
    and every at, done in after.seconds { done == (before.seconds.get(at) else doing) }
}

type Kitchen {
  time: Int,
  steamer: Steamer,
  doing: Doing = :tending,
  pours: List<Pour> = [],
  events: List<Event> = [],
  scenes: List<Scene> = [],
  diary: ProofOnly<Diary>,
}
  claim @diary.end() == @time
  claim scenes_lead_to(@scenes, @steamer.tin, @time)
  claim pours_lead_to(@pours, @steamer.tin, @time)
  claim every method except [take_turn] { only_waited(old self, self) }

spec fn only_waited(before: Kitchen, after: Kitchen) -> Bool {
  before.time <= after.time
    and identical(after.pours, before.pours)
    and (before.steamer.is_pouring()
      or (not after.steamer.is_pouring() and stays_set(before.steamer.tin, after.steamer.tin)))
}

// She has finished with the last ladle, and let it set unless she was hurried.
spec fn is_ready_to_pour(kitchen: Kitchen) -> Bool {
  not kitchen.steamer.is_pouring()
    and if kitchen.pours.last() is some(pour) {
      pour.time < kitchen.time
        and (pour.turn.manner == :cut_short or is_all_set(kitchen.steamer.tin))
    } else {
      is_all_set(kitchen.steamer.tin)
    }
}

fn Kitchen.new(time: Int, seed: Int) -> Kitchen {
  Kitchen {
    time,
    steamer: Steamer.new(seed),
    diary: proof_only(Diary { began: time, seconds: [] }),
  }
}

fn Kitchen.seconds_since_pour(self) -> Int { @time - @pours[@pours.size - 1].time }

fn Kitchen.seconds_since_scene(self) -> Int? { @time - try @scenes.last()?.time }

fn Kitchen.keep_scene(edit self) {
  if @seconds_since_scene() != 0 {
    @scenes.push(Scene { time: @time, doing: @doing, steamer: @steamer })
  }
}

fn Kitchen.is_worth_a_scene(self) -> Bool {
  if @steamer.tin.has_set() { return false }
  if not @steamer.drops.is_empty() and @seconds_since_scene() is some(seconds) {
    return seconds >= seconds_between_drip_scenes
  }

  scene_seconds.has(@seconds_since_pour())
}

fn Kitchen.spend_second(edit self, doing: Doing) {
  claim @time == old @time + 1 and only_did(old @diary, @diary, doing)
  claim @steamer.seconds_to_pour == max((old @steamer).seconds_to_pour - 1, 0)

  // She wipes the lid as soon as she's back from the window, and then often enough to keep it dry.
  if doing == :tending and (@doing == :at_window or @time % wiping_seconds == 0) {
    @steamer.wipe_lid()
  }

  @doing = doing
  @steamer.tick()
  @time += 1
  @diary = proof_only(Diary { began: @diary.began, seconds: @diary.seconds + [@doing] })
  if @is_worth_a_scene() { @keep_scene() }
}

fn Kitchen.spend_until(edit self, time: Int, doing: Doing) {
  claim @time == max(old @time, time) and only_did(old @diary, @diary, doing)

  while @time < time { @spend_second(doing) }
}

// A hurry belongs to its upper stripe.
fn act_of(manner: plan.Manner) -> Act? {
  match manner {
    :patient => :wait
    :cut_short => none
    :rushed => :hurry
    :linger(minutes) => :linger(minutes)
    :bump => :bump
  }
}

fn Kitchen.take_turn(edit self, turn: Turn) {
  proved require is_ready_to_pour(self) and lingers_as_written(@pours, @diary)
  claim is_ready_to_pour(self) and lingers_as_written(@pours, @diary)
  claim @pours.map(pour => pour.turn) == (old @pours).map(pour => pour.turn) + [turn]

  @spend_until(turn.due, :tending)
  start = @time
  @pours.push(Pour { time: start, turn, onto: proof_only(@steamer.tin) })
  @steamer.tip_ladle()
  if act_of(turn.manner) is some(act) {
    @events.push(Event { at: start, act, words: turn.words, stripe: @pours.size - 1 })
  }

  spec tipped = @diary
  while @steamer.is_pouring() {
    invariant @time + @steamer.seconds_to_pour == start + pour_seconds
    invariant only_did(tipped, @diary, :pouring)

    @spend_second(:pouring)
  }

  match turn.manner {
    :patient | :rushed => {}
    :bump => @steamer.knock_askew(if @pours.size % 2 == 0 { knock } else { -knock })
    :linger(minutes) => {
      @spend_until(@time + minutes * minute, :at_window)
      @keep_scene()
    }
    :cut_short => {
      @spend_until(start + hurried_seconds, :tending)
      return
    }
  }

  while not @steamer.tin.has_set() {
    invariant lingers_as_written(@pours, @diary)

    @spend_second(:tending)
  }

  @keep_scene()
}

fn Kitchen.cool(edit self) {
  claim only_did(old @diary, @diary, :cooling)

  @steamer.turn_off()
  for _ in 0..2 {
    @spend_until(@time + cooling_seconds / 2, :cooling)
    @keep_scene()
  }
}

pub fn cook(day: Afternoon, seed: Int) -> Day uses nothing {
  proved require afternoon.fits(day)

  // Every moment has its stripe, in order, and the child has the words that were given.
  claim plan.follows(result.pours.map(pour => pour.turn), plan.cues(day))
  claim result.arrival.words == day.arrival.words and result.arrival.at >= day.arrival.at

  var kitchen = Kitchen.new(day.beginning.at, seed)
  turns = plan.turns(day)
  for turn in turns {
    invariant is_ready_to_pour(kitchen) and lingers_as_written(kitchen.pours, kitchen.diary)

    kitchen.take_turn(turn)
  }

  prove kitchen.pours.map(pour => pour.turn) == turns
  prove is_all_set(kitchen.steamer.tin)
  kitchen.cool()
  Day {
    pours: kitchen.pours,
    events: kitchen.events,
    scenes: kitchen.scenes,
    arrival: Memory { at: max(day.arrival.at, kitchen.time), words: day.arrival.words },
    cake: kitchen.steamer.tin,
    diary: kitchen.diary,
  }
}
