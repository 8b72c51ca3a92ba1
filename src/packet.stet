// The faded seed packet that every picture is printed on.
import markup
import random
import ./lettering { Area, Style }
import ./tin { Color }

const paper: Html = embed "art/paper.svg"
const diagram_parts: Html = embed "art/diagram.svg"
const room_parts: Html = embed "art/room.svg"
const hand_parts: Html = embed "art/hand.svg"

pub table paint(color: Color) -> Str {
  :pink  => "#df8f9b"
  :white => "#fdf8ea"
  :green => "#8fb080"
}

fn border() -> List<Html> {
  var sprigs = List<Html>()
  for x in 84..=756 by 48 {
    for y in [76, 1164] { sprigs.push("<use href='#sprig' x='{x}' y='{y}'/>") }
  }

  for y in 92..=1148 by 48 {
    for x in [36, 804] {
      sprigs.push("<use href='#sprig' transform='translate({x} {y}) rotate(90)'/>")
    }
  }

  sprigs
}

// Age spots, a crease and the ring from a cup. They're the same in every frame.
fn wear() -> Html {
  var rng = random.new(1958), spots = List<Html>()
  for _ in 0..90 {
    (x, y) = (rng.between(10, 830), rng.between(10, 1190))
    spots.push("<circle cx='{x}' cy='{y}' r='{1 + rng.below(3) * rng.below(3)}'/>")
  }

  """
    <g fill='#9c7437' opacity='.11'>{spots}</g>
    <g fill='none' stroke='#9c7437'>
    <circle cx='742' cy='1090' r='74' stroke-width='6' stroke-dasharray='250 20 90 60' opacity='.12'/>
    <path d='M0 1052L128 1200' opacity='.3'/><path d='M0 1049L131 1200' stroke='#fff' opacity='.5'/>
    </g>
    """
}

// Draws the box under the diagram: a heading, a moment, and a remark in smaller type.
pub fn caption(heading: Str, words: Str, remark: Str) -> Html {
  body = lettering.paragraph(words, Area { x: 90, y: 968, width: 660, height: 70 }, 24.0)
  foot = Area { x: 60, y: 1041, width: 720, height: 32 }
  """
    <path d='M76 936H764' stroke='#5f7355'/>
    <g text-anchor='middle'>
    <text x='420' y='960' font-size='15' letter-spacing='2' fill='#a45d5e'>{heading.upper_ascii()}</text>
    </g>{body}
    <g fill='#55694b'>{lettering.paragraph(remark, foot, 16.0, Style { is_italic: false })}</g>
    """
}

// Every picture that was ever saved starts with these bytes, which is how we know our own. If
// `document` comes to start another way, the pictures that start this way are still ours.
pub const opening: Str = """
  <svg xmlns='http://www.w3.org/2000/svg' viewBox='0 0 840 1200' fill='#57432f'
    font-family="Georgia, 'Liberation Serif', 'Times New Roman', serif">
  <defs>
    <radialGradient id="sun-faded"
  """

// Returns a whole SVG file, with `content` printed on the packet.
pub fn document(content: Html) -> Text uses nothing {
  page: Html = """
    <svg xmlns='http://www.w3.org/2000/svg' viewBox='0 0 840 1200' fill='#57432f'
      font-family="Georgia, 'Liberation Serif', 'Times New Roman', serif">
    {paper}{diagram_parts}{room_parts}{hand_parts}{border()}
    <g clip-path='url(#panel)'>{content}</g>{wear()}
    </svg>
    """
  page.xml()
}

expect document(caption("No. 1", "A bus.", "Level.")).contains("sow thinly, wait")
expect document("").starts_with(opening)
