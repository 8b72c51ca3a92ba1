// Puts the frames of the afternoon in order.
import markup
import ./clock
import ./diagram
import ./film { Frame }
import ./harvest
import ./kitchen { Day, Pour, Scene }
import ./packet
import ./peel { Piece }
import ./plan { Cause }
import ./room { Pose }
import ./slice
import ./story
import ./tin { Place, degree, stripe_count, width }

// How the newest batter is getting on.
fn progress(scene: Scene) -> Text {
  tin = scene.steamer.tin
  if scene.doing == :pouring { return "Sowing." }
  heart = tin.cell(Place { x: width / 2, y: max(tin.height(width / 2) - 5, 0) })
  wet = tin.columns.sum(column => column.wet_count())
  state = if wet == 0 { "All set" } else { "{wet.with_noun("cell", "cells")} still wet" }
  "{state}, and {heart.heat / degree}°C in the middle."
}

fn has_child(day: Day, scene: Scene) -> Bool {
  day.events[..scene.event_count].any(event => event.cause == :arrival)
}

// A moment that has to wait for the ladle can end just after its minute. The clock waits for it, so
// it never passes the minute of this scene's event, or else of the next to come.
fn time_shown(day: Day, scene: Scene) -> Int {
  event = scene.event else day.events.get(scene.event_count) else return scene.time
  min(scene.time, event.at + clock.minute - 1)
}

// What a frame has round its cake: the kitchen above, and the caption below.
data Setting {
  time: Int,
  pose: Pose,
  cause: Cause?,
  has_child: Bool,
  is_faded: Bool = false,
  subject: Text,
  words: Str,
  remark: Text,
}

// Draws a frame, with a label beside the cake for each of these pours.
fn Setting.draw(self, pours: [Pour], cake: Html) -> Html {
  scenery = room.draw(@time, @pose, room.brings_bus(@cause, @words), @has_child)
  above: Html = if @is_faded { "<g opacity='.6'>{scenery}</g>" } else { scenery }
  """
    {above}
    {diagram.ruler()}{diagram.sowing_times(pours)}{cake}
    {packet.caption("{clock.show(@time)} · {@subject}", @words, @remark)}
    """
}

fn steaming(day: Day, scene: Scene) -> Html {
  (stripe, child) = (scene.stripe(), has_child(day, scene))
  latest = day.events[..scene.event_count].last_where(event => event.stripe == stripe)
  words = if scene.doing == :cooling and scene.event is none {
    "She puts out the flame. Now there {if child { "is only the cake" } else { "are two things" }} to wait for."
  } else if latest is some(event) {
    event.words
  } else {
    "She means to give this one all the time that it needs."
  }

  // A bus or a knock holds her for two minutes, and then she's back at the stove.
  cause = if latest is some(event) and scene.time < event.time + 2 * clock.minute {
    some(event.cause)
  } else {
    none
  }

  setting = Setting {
    time: time_shown(day, scene),
    pose: room.pose_while(scene.doing, cause, child),
    cause,
    has_child: child,
    subject: story.stripe_name(stripe),
    words,
    remark: progress(scene),
  }

  setting.draw(day.pours[..stripe + 1], diagram.draw(scene))
}

fn arrival(day: Day) -> Html {
  setting = Setting {
    time: day.harvest.at,
    pose: :with_child,
    cause: :arrival,
    has_child: true,
    subject: "harvest",
    words: day.harvest.words,
    remark: "Lift from the top.",
  }

  setting.draw(
    day.pours,
    "\n{slice.on_plate(day.cake, stripe_count)}{slice.hand(690.0, 420.0, -14.0)}",
  )
}

// The kitchen goes back to one of the piece's moments, a little faded, while the hand lifts it.
fn peeling(day: Day, piece: Piece, scene: Scene, percent: Int) -> Html {
  event = scene.event else panic("a piece is lifted under the scene of one of its moments")
  child = has_child(day, scene)

  // A hurry is remembered by the run to the gate, and not by its ladle.
  pose = if event.cause == :mine(:hurry) {
    Pose.running
  } else {
    room.pose_while(scene.doing, event.cause, child)
  }

  setting = Setting {
    time: event.at,
    pose,
    cause: event.cause,
    has_child: child,
    is_faded: true,
    subject: story.stripe_name(event.stripe),
    words: event.words,
    remark: story.caption(day, event.stripe).mark,
  }

  setting.draw(day.pours[..piece.lowest], "\n{slice.peeling(day.cake, piece, percent)}")
}

// What one frame shows. While a piece is peeled, `percent` of its length has been lifted.
type Shot =
  | steaming(read Scene)
  | arrival
  | peeling(piece: Piece, scene: read Scene, percent: Int)
  | harvest

// The day runs forward, and then each piece goes back through its moments. It's lifted under the
// latest of them, and hangs free for the rest.
fn shots(day: Day) -> List<Shot> {
  var in_order = List<Shot>()
  for scene in day.scenes { in_order.push(:steaming(scene)) }
  in_order.push(:arrival)
  for piece in peel.pieces(day.cake) {
    var percents: List<Int> = [25, 60, 100]
    for scene in reverse day.scenes {
      if scene.event is none or not (piece.lowest <= scene.stripe() <= piece.highest) { continue }
      for percent in percents { in_order.push(:peeling(piece, scene, percent)) }
      percents = [100]
    }
  }

  in_order.push(:harvest)
  in_order
}

fn Shot.picture(self, day: Day) -> Html {
  match self {
    :steaming(scene) => steaming(day, scene)
    :arrival => arrival(day)
    :peeling(piece, scene, percent) => peeling(day, piece, scene, percent)
    :harvest => harvest.draw(day)
  }
}

// How long a frame stays in the film, in tenths of a second.
const glimpse = 5
const pause = 14
const time_to_read = 40
const time_to_read_all = 150

fn Shot.tenths(self) -> Int {
  match self {
    :steaming(scene) if scene.event is not none => time_to_read
    :steaming(scene) => if scene.steamer.tin.has_set() { pause } else { glimpse }
    :arrival => time_to_read
    :peeling(_, _, percent) => if percent == 100 { time_to_read } else { glimpse }
    :harvest => time_to_read_all
  }
}

pub fn all(day: Day) -> List<Frame> uses nothing {
  shots(day).map(shot => Frame { picture: shot.picture(day), tenths: shot.tenths() })
}
