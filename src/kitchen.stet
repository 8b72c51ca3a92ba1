// Grandmother's afternoon. She only chooses when to pour, whether to wipe the lid and how the tin
// stands. What that does to the cake is up to the steamer.
import ./afternoon { Afternoon, Memory }
import ./clock { minute }
import ./lid { wiping_seconds }
import ./plan { Turn, cooling_seconds, hurried_seconds }
import ./steamer { Steamer }
import ./tin { Tin }

// How many cells a knock raises one end of the tin.
const knock = 11

// The seconds after a ladle tips at which a scene is kept. The batter moves fastest at first.
const scene_seconds = [6, 14, 22, 32, 44, 60, 130, 200, 270, 330, 390, 450, 540, 630]
const seconds_between_drip_scenes = 40

pub type Doing = pouring | tending | at_window | cooling

// The kitchen at one second of the afternoon.
pub data Scene { time: Int, doing: Doing, steamer: Steamer }

pub data Pour { time: Int, turn: Turn }

// All that happened. `cake` is the tin as the child finds it.
pub data Day { pours: List<Pour>, scenes: List<Scene>, arrival: Memory, cake: Tin }

type Kitchen {
  time: Int,
  steamer: Steamer,
  doing: Doing = :tending,
  pours: List<Pour> = [],
  scenes: List<Scene> = [],
}

fn Kitchen.seconds_since_pour(self) -> Int { @time - @pours[@pours.size - 1].time }

fn Kitchen.seconds_since_scene(self) -> Int? { @time - try @scenes.last()?.time }

fn Kitchen.keep_scene(edit self) {
  if @seconds_since_scene() != 0 {
    @scenes.push(Scene { time: @time, doing: @doing, steamer: @steamer })
  }
}

fn Kitchen.is_worth_a_scene(self) -> Bool {
  if @steamer.tin.has_set() { return false }
  if not @steamer.drops.is_empty() and @seconds_since_scene() is some(seconds) {
    return seconds >= seconds_between_drip_scenes
  }

  scene_seconds.has(@seconds_since_pour())
}

fn Kitchen.spend_second(edit self, doing: Doing) {
  // She wipes the lid as soon as she's back from the window, and then often enough to keep it dry.
  if doing == :tending and (@doing == :at_window or @time % wiping_seconds == 0) {
    @steamer.wipe_lid()
  }

  @doing = doing
  @steamer.tick()
  @time += 1
  if @is_worth_a_scene() { @keep_scene() }
}

fn Kitchen.spend_until(edit self, time: Int, doing: Doing) {
  while @time < time { @spend_second(doing) }
}

fn Kitchen.take_turn(edit self, turn: Turn) {
  @spend_until(turn.due, :tending)
  start = @time
  @pours.push(Pour { time: start, turn })
  @steamer.tip_ladle()
  while @steamer.is_pouring() { @spend_second(:pouring) }

  match turn.manner {
    :patient | :rushed => {}
    :bump => @steamer.knock_askew(if @pours.size % 2 == 0 { knock } else { -knock })
    :linger(minutes) => {
      @spend_until(@time + minutes * minute, :at_window)
      @keep_scene()
    }
    :cut_short => {
      @spend_until(start + hurried_seconds, :tending)
      return
    }
  }

  while not @steamer.tin.has_set() { @spend_second(:tending) }
  @keep_scene()
}

fn Kitchen.cool(edit self) {
  @steamer.turn_off()
  for _ in 0..2 {
    @spend_until(@time + cooling_seconds / 2, :cooling)
    @keep_scene()
  }
}

pub fn cook(day: Afternoon, seed: Int) -> Day {
  var kitchen = Kitchen { time: day.beginning.at, steamer: Steamer.new(seed) }
  for turn in plan.turns(day) { kitchen.take_turn(turn) }
  kitchen.cool()
  Day {
    pours: kitchen.pours,
    scenes: kitchen.scenes,
    arrival: Memory { at: max(day.arrival.at, kitchen.time), words: day.arrival.words },
    cake: kitchen.steamer.tin,
  }
}
