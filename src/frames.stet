// Puts the frames of the afternoon in order.
import markup
import ./clock
import ./diagram
import ./kitchen { Day, Scene }
import ./packet
import ./room
import ./story
import ./tin { Place, Tin, degree, width }

// How the newest batter is getting on.
fn progress(scene: Scene) -> Text {
  tin = scene.steamer.tin
  if scene.doing == :pouring { return "Sowing." }
  heart = tin.cell(Place { x: width / 2, y: max(tin.height(width / 2) - 5, 0) })
  wet = tin.columns.sum(column => column.wet_count())
  state = if wet == 0 { "All set" } else { "{wet.with_noun("cell", "cells")} still wet" }
  "{state}, and {heart.heat / degree}°C in the middle."
}

fn steaming(day: Day, scene: Scene) -> Html {
  stripe = scene.steamer.tin.beds.size - 1
  turn = day.pours[stripe].turn
  words = if scene.doing == :cooling {
    "She puts out the flame. Now there are two things to wait for."
  } else if turn.manner == :cut_short {
    "She means to give this one all the time that it needs."
  } else {
    turn.words
  }

  // A bus or a knock holds her for two minutes, and then she's back at the stove.
  is_fresh = scene.time < day.pours[stripe].time + 2 * clock.minute
  manner = if is_fresh { turn.manner } else { :patient }
  heading = "{clock.show(scene.time)} · {story.stripe_name(stripe)}"
  """
    {room.draw(scene.time, room.pose_while(scene.doing, manner), manner == :rushed)}
    {diagram.ruler()}{diagram.sowing_times(day.pours[..stripe + 1])}{diagram.draw(scene)}
    {packet.caption(heading, words, progress(scene))}
    """
}

pub fn all(day: Day) -> List<Html> { day.scenes.map(scene => steaming(day, scene)) }
