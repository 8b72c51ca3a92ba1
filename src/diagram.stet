// The planting diagram: the tin in its steamer, with the depths marked beside it.
import markup
import ./cells { floor, page_x, page_y }
import ./clock
import ./kitchen { Pour, Scene }
import ./lid { Lid, full_bead }
import ./packet
import ./steamer { Steamer, ladle_depth }
import ./tin { cells_per_mm, color_of, stripe_count, width }

const rim = 446
const lid_underside = 412

// Depths are measured from where the top of the cake will be, as they are from the soil's surface.
pub fn ruler() -> Html {
  full = stripe_count * ladle_depth
  var ticks = "M106 {floor}V{page_y(full)}", labels = List<Html>()
  for depth in 0..=full by cells_per_mm {
    y = page_y(full - depth)
    is_labeled = depth % ladle_depth == 0
    ticks.add("M106 {y}h{if is_labeled { 12 } else { 5 }}")
    if is_labeled {
      labels.push("<text x='101' y='{y + 4}'>{depth / cells_per_mm} mm</text>")
    }
  }

  """
    <path d='{ticks}' fill='none' stroke='#57432f'/>
    <g font-size='12' text-anchor='end'>{labels}
    <text x='112' y='{page_y(full) - 16}' font-size='11' letter-spacing='1.5'>DEPTH</text></g>
    """
}

// Labels each stripe with the time that it was sown.
pub fn sowing_times(pours: [Pour]) -> Html {
  var labels = List<Html>()
  for stripe, pour in pours {
    y = page_y(stripe * ladle_depth + ladle_depth / 2)
    labels.push("""
      <text x='730' y='{y - 2}' font-weight='bold'>No. {stripe + 1}</text>
      <text x='730' y='{y + 11}' font-style='italic'>{clock.show(pour.time)}</text>
      """)
  }

  "<g font-size='12'>{labels}</g>"
}

// The rows that are still to be sown.
fn furrows() -> Text {
  var path = ""
  for stripe in 1..=stripe_count {
    path.add("M{page_x(0)} {page_y(stripe * ladle_depth)}H{page_x(width)}")
  }

  path
}

fn stove(scene: Scene) -> Html {
  var flames = List<Html>()
  if scene.steamer.is_lit {
    for at in 0..13 {
      lean = (scene.time / 2 + at * 5) % 7 * 4 - 12
      flames.push("<use href='#flame' transform='translate({180 + at * 40} 896) rotate({lean})'/>")
    }
  }

  """
    {flames}<path d='M112 846H728Q716 872 680 872H160Q124 872 112 846Z' fill='#b5cad0' stroke='#57432f' stroke-width='1.5'/>
    <path d='M150 855H690M176 863H664' stroke='#4f7386' stroke-dasharray='14 12' stroke-dashoffset='{scene.time % 26}'/>
    <path d='M170 846v-12M420 846v-12M670 846v-12' stroke='#57432f' stroke-width='5'/>
    """
}

fn draw_lid(cover: Lid, steamer: Steamer) -> Html {
  var water = List<Html>()
  for bead in cover.beads {
    radius = 1 + 6 * bead.water / full_bead
    water.push("<circle cx='{page_x(bead.x) + 2}' cy='{lid_underside}' r='{radius}'/>")
  }

  for x in steamer.drops {
    landing = page_y(steamer.tin.height(x) + steamer.puddles.depths[x])
    water.push("""
      <path d='M{page_x(x) + 2} {lid_underside + 8}V{landing - 18}' stroke-dasharray='2 6'/>
      <use href='#drop' x='{page_x(x) + 2}' y='{landing - 10}'/>
      """)
  }

  """
    <g fill='#8fb4c6' stroke='#4f7386'>{water}</g>
    <g stroke='#57432f' stroke-width='1.5' fill='#d3b57f'>
    <path d='M398 384q22-26 44 0' fill='none' stroke-width='4'/>
    <path d='M116 {lid_underside}v-8Q420 358 724 404v8Z'/>
    <path d='M150 405Q420 372 690 405M230 406Q420 388 610 406' fill='none' stroke-dasharray='9 4' stroke-width='.8'/></g>
    """
}

fn draw_ladle(scene: Scene) -> Html {
  steamer = scene.steamer
  x = page_x(steamer.spout() - 3)
  landing = page_y(steamer.tin.height(steamer.spout() - 3))
  paint = packet.paint(color_of(scene.stripe()))
  """
    <path d='M{x - 26} 370L{x - 6} 378Q{x + 6} 384 {x + 4} 410L{x + 2} {landing + 4}h-10L{x - 8} 410Q{x - 8} 392 {x - 26} 370'
      fill='{paint}' stroke='#57432f' stroke-width='.8'/>
    <use href='#ladle' x='{x - 12}' y='382'/>
    """
}

fn steam(scene: Scene) -> List<Html> {
  var wisps = List<Html>()
  if not scene.steamer.is_lit { return wisps }
  top = page_y((scene.steamer.tin.beds.size + 1) * ladle_depth)
  for at in 0..7 {
    y = top - (scene.time * 7 + at * 53) % 90
    if y > rim + 30 {
      wisps.push("<use href='#wisp' x='{180 + at * 80}' y='{y}' opacity='.6'/>")
    }
  }

  wisps
}

pub fn draw(scene: Scene) -> Html {
  steamer = scene.steamer
  angle = -F64(steamer.tilt).atan2(F64(width)).to_degrees()
  above: Html = if steamer.lid is some(cover) { draw_lid(cover, steamer) } else { "" }
  ladle: Html = if steamer.is_pouring() { draw_ladle(scene) } else { "" }
  batter = cells.draw(steamer.tin, steamer.puddles, x => steamer.tin.height(x))
  walls = "M{page_x(0) - 3} {rim}V{floor + 3}H{page_x(width) + 3}V{rim}"
  """
    {stove(scene)}
    <g transform='rotate({angle.to_fixed(1)} 420 640)'>
    <path d='{walls}' fill='#d9c9a3' fill-opacity='.55'/>
    <path d='{furrows()}' stroke='#8a744e' stroke-dasharray='2 6'/>
    {steam(scene)}{ladle}{batter}
    <path d='{walls}' fill='none' stroke='#6f6656' stroke-width='6' stroke-linejoin='round' stroke-linecap='round'/>
    </g>{above}<use href='#key'/>
    """
}
