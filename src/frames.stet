// Puts the frames of the afternoon in order.
import markup
import ./clock
import ./diagram
import ./film { Frame }
import ./harvest
import ./kitchen { Day, Scene }
import ./packet
import ./peel { Piece }
import ./room
import ./slice
import ./story
import ./tin { Place, degree, stripe_count, width }

// How the newest batter is getting on.
fn progress(scene: Scene) -> Text {
  tin = scene.steamer.tin
  if scene.doing == :pouring { return "Sowing." }
  heart = tin.cell(Place { x: width / 2, y: max(tin.height(width / 2) - 5, 0) })
  wet = tin.columns.sum(column => column.wet_count())
  state = if wet == 0 { "All set" } else { "{wet.with_noun("cell", "cells")} still wet" }
  "{state}, and {heart.heat / degree}°C in the middle."
}

fn has_child(day: Day, scene: Scene) -> Bool {
  day.events[..scene.event_count].any(event => event.cause == :arrival)
}

// A moment that has to wait for the ladle can end just after its minute. The clock waits for it.
fn time_shown(day: Day, scene: Scene) -> Int {
  event =
    day.events.get(scene.event_count - if scene.is_event { 1 } else { 0 }) else return scene.time
  min(scene.time, event.at + clock.minute - 1)
}

fn steaming(day: Day, scene: Scene) -> Html {
  stripe = scene.steamer.tin.beds.size - 1
  (time, child) = (time_shown(day, scene), has_child(day, scene))
  latest = day.events[..scene.event_count].last_where(event => event.stripe == stripe)
  words = if scene.doing == :cooling and not scene.is_event {
    "She puts out the flame. Now there {if child { "is only the cake" } else { "are two things" }} to wait for."
  } else if latest is some(event) {
    event.words
  } else {
    "She means to give this one all the time that it needs."
  }

  // A bus or a knock holds her for two minutes, and then she's back at the stove.
  cause = if latest is some(event) and scene.time < event.time + 2 * clock.minute {
    some(event.cause)
  } else {
    none
  }

  heading = "{clock.show(time)} · {story.stripe_name(stripe)}"
  """
    {room.draw(time, room.pose_while(scene.doing, cause, child), room.brings_bus(cause, words), child)}
    {diagram.ruler()}{diagram.sowing_times(day.pours[..stripe + 1])}{diagram.draw(scene)}
    {packet.caption(heading, words, progress(scene))}
    """
}

fn arrival(day: Day) -> Html {
  """
    {room.draw(day.harvest.at, :with_child, room.brings_bus(:arrival, day.harvest.words), true)}
    {diagram.ruler()}{diagram.sowing_times(day.pours)}
    {slice.on_plate(day.cake, stripe_count)}{slice.hand(690.0, 420.0, -14.0)}
    {packet.caption("{clock.show(day.harvest.at)} · harvest", day.harvest.words, "Lift from the top.")}
    """
}

// The kitchen goes back to one of the piece's moments, a little faded, while the hand lifts it.
fn peeling(day: Day, piece: Piece, scene: Scene, percent: Int) -> Html {
  (event, child) = (day.events[scene.event_count - 1], has_child(day, scene))

  // A hurry is remembered by the run to the gate, and not by its ladle.
  pose = if event.cause == :mine(:hurry) {
    room.Pose.running
  } else {
    room.pose_while(scene.doing, event.cause, child)
  }

  heading = "{clock.show(event.at)} · {story.stripe_name(event.stripe)}"
  """
    <g opacity='.6'>{room.draw(event.at, pose, room.brings_bus(event.cause, event.words), child)}</g>
    {diagram.ruler()}{diagram.sowing_times(day.pours[..piece.lowest])}
    {slice.peeling(day.cake, piece, percent)}
    {packet.caption(heading, event.words, story.caption(day, event.stripe).mark)}
    """
}

// How long a frame stays in the film, in tenths of a second.
const glimpse = 5
const pause = 14
const time_to_read = 40
const time_to_linger = 150

pub fn all(day: Day) -> List<Frame> uses nothing {
  var frames = List<Frame>()
  for scene in day.scenes {
    tenths = if scene.is_event {
      time_to_read
    } else if scene.steamer.tin.has_set() {
      pause
    } else {
      glimpse
    }

    frames.push(Frame { picture: steaming(day, scene), tenths })
  }

  frames.push(Frame { picture: arrival(day), tenths: time_to_read })
  for piece in peel.pieces(day.cake) {
    moments = day.scenes.filter(scene => {
      scene.is_event and piece.lowest <= scene.steamer.tin.beds.size - 1 <= piece.highest
    })

    for at, scene in reverse moments {
      if at == moments.size - 1 {
        for percent in [25, 60] {
          frames.push(Frame { picture: peeling(day, piece, scene, percent), tenths: glimpse })
        }
      }

      frames.push(Frame { picture: peeling(day, piece, scene, 100), tenths: time_to_read })
    }
  }

  frames.push(Frame { picture: harvest.draw(day), tenths: time_to_linger })
  frames
}
