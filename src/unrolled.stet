// Draws the unrolled case. A grain that the seam cuts is shown at both sides, so the picture joins
// up when it's rolled into a tube.
import markup
import ./casing { Case }
import ./outline { Bounds, Outline }
import ./paint
import ./shape { Shape, Vector }
import ./tube { Tube, collar_depth }

const arc_steps = 96

// Returns the border of the unrolled tube, along with its collar.
fn border(on: Tube) -> List<Vector> {
  laps = List.filled_by(arc_steps + 1, step => F64(step) / F64(arc_steps) - 0.5)
  laps.map(lap => on.frame(lap, -collar_depth).origin)
    + laps.reversed().map(lap => on.frame(lap, F64(on.length)).origin)
}

pub fn bounds(on: Tube) -> Bounds { Outline(border(on).map(spot => spot.rounded())).bounds }

// A grain and its silk are within one diameter of its center, and no lap is shorter than the tail.
fn is_in_view(on: Tube, body: Shape) -> Bool {
  on.lap_of(body.center()).abs() < 0.5 + body.diameter() / F64(on.tail)
}

pub fn draw(built: Case) -> Html {
  on = built.tube
  var beds = List<Html>(), threads = List<Html>(), stones = List<Html>(), seams = List<Html>()
  for stone in built.stones {
    stone.place.for_each_copy(spot => {
      body = Shape.of(spot)
      if is_in_view(on, body) {
        up = Vector { x: 0.0, y: 1.0 }.turned(on.frame(on.lap_of(body.center())).turn)
        beds.push(paint.silk_bed(stone.grain, body))
        threads.push(paint.silk_thread(stone.grain, body))
        stones.push(paint.stone(stone.grain, body, up))
        seams.push(paint.silk_seam(stone.grain, body))
      }
    })
  }

  cut = paint.points(border(on))
  collar = built.collar.map(piece => "M{paint.points(Shape.of(piece.here).corners)}z")
  """
    <clipPath id='unrolled'><path d='M{cut}z'/></clipPath>
    <g id='case' clip-path='url(#unrolled)' fill='none' stroke-linejoin='round'>
    <path d='M{cut}z' fill='#241d17'/>
    <g stroke='#3f3122'>{beds}</g>
    <g stroke='{paint.silk_color}' stroke-opacity='0.6'>{threads}</g>
    <path d='{collar.join("")}' fill='{paint.silk_color}'/>
    {stones}
    <g stroke='{paint.silk_color}'>{seams}</g>
    </g>
    """
}
