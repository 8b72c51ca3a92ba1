// The little picture of the kitchen above the diagram: the clock, the window and who is where.
import markup
import unicode
import ./clock { hour }
import ./kitchen { Doing }
import ./plan { Cause }

pub type Pose = at_stove | ladling | startled | running | at_window | with_child

// `cause` is that of an event which has only just happened.
pub fn pose_while(doing: Doing, cause: Cause?, has_child: Bool) -> Pose {
  match (doing, cause) {
    (:pouring, _) => :ladling
    (:at_window, _) => :at_window
    (_, some(:mine(:bump))) => :startled
    (_, some(:mine(:hurry))) => :running
    (_, some(:arrival)) => :with_child
    (:cooling, none) => if has_child { :with_child } else { :at_window }
    else => :at_stove
  }
}

pub fn brings_bus(cause: Cause?, words: Str) -> Bool {
  cause is some(:mine(:hurry) | :arrival)
    and unicode
      .split_where(words, c => not unicode.is_letter(c) and not unicode.is_digit(c))
      .any(word => word.equals_no_case_ascii("bus"))
}

// `facing` is 1 for right and -1 for left, and the angles are in degrees.
data Stance { x: Int, facing: Int, lean: Int, arm: Int }

table stance(pose: Pose) -> Stance {
  :at_stove   => Stance { x: 332, facing: -1, lean: 2, arm: 10 }
  :ladling    => Stance { x: 326, facing: -1, lean: 8, arm: -45 }
  :startled   => Stance { x: 346, facing: -1, lean: -9, arm: -95 }
  :running    => Stance { x: 538, facing: 1, lean: 13, arm: -60 }
  :at_window  => Stance { x: 566, facing: 1, lean: 5, arm: 0 }
  :with_child => Stance { x: 378, facing: 1, lean: 6, arm: -10 }
}

fn clock_hands(time: Int) -> Html {
  hours = time.floor_mod(12 * hour) * 360 / (12 * hour)
  minutes = time.floor_mod(hour) * 360 / hour
  """
    <g transform='translate(136 262)' stroke='#57432f' stroke-linecap='round'>
    <path d='M0 3V-18' stroke-width='3.5' transform='rotate({hours})'/>
    <path d='M0 4V-28' stroke-width='2' transform='rotate({minutes})'/></g>
    """
}

pub fn draw(time: Int, pose: Pose, has_bus: Bool, has_child: Bool) -> Html {
  Stance { x, facing, lean, arm } = stance(pose)
  bus: Html = if has_bus { "<use href='#bus'/>" } else { "" }
  child: Html = if has_child { "<use href='#child' x='524' y='346'/>" } else { "" }
  """
    <use href='#kitchen'/>{clock_hands(time)}{bus}<use href='#window-frame'/>{child}
    <g transform='translate({x} 346) scale({facing} 1) skewX({-lean})'>
    <use href='#grandmother'/><use href='#arm' transform='translate(0 -83) rotate({arm})'/></g>
    """
}

test "the clock's hands tell the time" {
  hands = clock_hands(15 * hour + hour / 2).text()
  expect hands.contains("rotate(105)") and hands.contains("rotate(180)")
}

expect brings_bus(
  each(Cause.arrival, Cause.mine(:hurry)),
  each("bus", "A BUS.", "“Bus!”", "the bus's horn"),
)

expect not brings_bus(
  Cause.arrival,
  each("", "A taxi.", "Busy.", "minibus", "buses", "abusé", "busé", "bus9"),
)

expect not brings_bus(Cause.mine(each(:wait, :bump, :linger(1))), "A bus.")
