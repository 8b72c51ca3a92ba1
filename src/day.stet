// The record of an afternoon in the kitchen, and the rules that it keeps.
part of kitchen

pub type Doing = pouring | tending | at_window | cooling

// The kitchen at one second of the afternoon, when `event_count` events had happened. If the last
// of them is happening now, it's the scene's `event`.
pub data Scene { time: Int, doing: Doing, steamer: Steamer, event_count: Int, event: Event? }

// The newest stripe.
pub fn Scene.stripe(self) -> Int { @steamer.tin.beds.size - 1 }

// Why a ladle was poured. One that's `ahead` is the first of a hurry's two.
pub type Manner = patient | quiet | ahead | rushed

// `onto` is the tin as it was when the ladle tipped.
pub data Pour { time: Int, manner: Manner, onto: ProofOnly<Tin> }

// A cue as it happened. Its turn came at `start`, and it happened at `time`, which is later if it
// had to wait for the cake or the ladle. It belongs to `stripe`, and joined that if it took no
// ladles.
pub data Event {
  at: Int,
  cause: Cause,
  words: Text,
  start: Int,
  time: Int,
  stripe: Int,
  ladles: Int,
}

// What she was doing in each second since she began.
pub spec data Diary { began: Int, seconds: List<Doing> }

spec fn Diary.end(self) -> Int { @began + @seconds.size }

// All that happened. `cake` is the tin as the child finds it. Only `cook` can make one, so these
// rules hold for whatever is drawn or told.
pub type Day {
  pub readonly pours: List<Pour>,
  pub readonly events: List<Event>,
  pub readonly scenes: List<Scene>,
  // When the peeling starts. This is the arrival, unless that came early and is one of the events.
  pub readonly harvest: Memory,
  pub readonly cake: Tin,
  pub readonly traces: List<Traces>,
  diary: ProofOnly<Diary>,
}
  // The cake has set, and is one full ladle of each of nine stripes.
  claim @pours.size == stripe_count and is_all_set(@cake)
  claim every stripe in 0..stripe_count { amount(@cake, stripe) == ladleful }
  claim scenes_lead_to(@scenes, @cake, @harvest.at)
  claim pours_lead_to(@pours, @cake, @harvest.at)
  claim events_lead_to(@events, @pours, @harvest.at)
  claim lingers_as_written(@events, @diary) and minds_each_ladle(@pours, @diary)
  // The diary stops early only if there's no lingering left to record.
  claim @diary.end() <= @harvest.at
  claim every time in @diary.end()..@harvest.at { not is_lingering(@events, time) }

// The scenes are in order of time, and a cell that has set in one is the same ever after.
pub spec fn scenes_lead_to(scenes: [Scene], tin: Tin, time: Int) -> Bool {
  every at, scene in scenes {
    scene.time <= time and keeps_set_cells(scene.steamer.tin, tin) and every earlier in 0..at {
      (scenes[earlier].time < scene.time
          or (scene.event is not none and scenes[earlier].time == scene.time))
        and keeps_set_cells(scenes[earlier].steamer.tin, scene.steamer.tin)
    }
  }
}

// Each stripe was poured after the one before. It parts from the cake just where that had set by
// then, which is everywhere unless she was rushed.
pub spec fn pours_lead_to(pours: [Pour], tin: Tin, time: Int) -> Bool {
  pours.size == tin.beds.size and every stripe, pour in pours {
    pour.time <= time
      and (stripe == 0 or pours[stripe - 1].time + pour_seconds <= pour.time)
      and pour.onto.beds.size == stripe
      and keeps_set_cells(pour.onto, tin)
      and is_bed_of(tin.beds[stripe], pour.onto)
      and (is_firm(tin.beds[stripe]) or pour.manner == :rushed)
  }
}

// Whether a time is in the minute from `at`, or else is when a ladle that tipped by then is empty.
pub spec fn is_on_time(time: Int, at: Int, newest: Pour) -> Bool {
  newest.time < at + 60 and (time < at + 60 or time == newest.time + 24)
}

// Each event happened on time, after the one before, to the stripe that was then the newest.
pub spec fn events_lead_to(events: [Event], pours: [Pour], time: Int) -> Bool {
  every at, event in events {
    event.at <= event.start <= event.time <= time
      and 0 <= event.stripe < pours.size
      and is_on_time(event.time, event.at, pours[event.stripe])
      and pours[event.stripe].time <= event.time
      and (event.stripe == pours.size - 1 or event.time <= pours[event.stripe + 1].time)
      and every earlier in 0..at {
        events[earlier].at <= event.at
          and events[earlier].time <= event.start
          and events[earlier].stripe <= event.stripe
      }
  }
}

// Whether my lines have her at the window in this second. Any but a wait calls her away.
pub spec fn is_lingering(events: [Event], time: Int) -> Bool {
  last = events.last() else return false
  if last.cause is :mine(:linger(minutes)) and last.time <= time {
    return time < last.time + 60 * minutes
  }

  if last.cause != :mine(:wait) and last.cause != :hers and last.start <= time { return false }
  is_lingering(events[..events.size - 1], time)
}

pub spec fn lingers_as_written(events: [Event], diary: Diary) -> Bool {
  every at, doing in diary.seconds {
    (doing == :at_window) == is_lingering(events, diary.began + at)
  }
}

// She's never at the window during a pour.
pub spec fn minds_each_ladle(pours: [Pour], diary: Diary) -> Bool {
  every at, doing in diary.seconds {
    every pour in pours {
      doing != :at_window or not (pour.time <= diary.began + at < pour.time + 24)
    }
  }
}

// One of my lines, as I wrote it or as it happened.
pub spec data Line { at: Int, cause: Cause, words: Text }

pub spec fn lines_told(events: [Event]) -> [Line] {
  events
    .filter(event => event.cause != :hers)
    .map(event => Line { at: event.at, cause: event.cause, words: event.words })
}

// This leaves out the arrival.
pub spec fn lines_written(day: Afternoon) -> [Line] {
  [Line { at: day.beginning.at, cause: :mine(:wait), words: day.beginning.words }]
    + day.interruptions.map(one => Line { at: one.at, cause: :mine(one.act), words: one.words })
}
