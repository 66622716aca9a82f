// Draws grains as SVG. The units are micrometers, and y points up.
import colors { Color }
import markup
import math { tau }
import random
import ./grain { Grain, Mineral }
import ./shape { Shape, Vector, whole }

// A color in Oklab's polar form. `spread` is how much the lightness varies from grain to grain.
data Pigment { lightness: F64, chroma: F64, hue_degrees: F64, spread: F64 }

fn pigment_of(mineral: Mineral) -> Pigment {
  (lightness, chroma, hue_degrees, spread) = match mineral {
    :quartz => (0.90, 0.018, 70.0, 0.04)
    :granite => (0.70, 0.036, 45.0, 0.06)
    :sandstone => (0.73, 0.090, 74.0, 0.07)
    :jasper => (0.54, 0.115, 42.0, 0.06)
    :garnet => (0.42, 0.125, 12.0, 0.05)
    :olivine => (0.58, 0.065, 120.0, 0.07)
    :turquoise => (0.70, 0.080, 195.0, 0.06)
    :slate => (0.48, 0.034, 245.0, 0.08)
    :basalt => (0.39, 0.012, 270.0, 0.05)
    :pyrite => (0.79, 0.115, 92.0, 0.05)
  }

  Pigment { lightness, chroma, hue_degrees, spread }
}

// A grain is drawn alike wherever it appears.
fn dice_for(drawn: Grain) -> random.Rng { random.stream(drawn.outline.area(), drawn.number) }

fn wobble(edit rng: random.Rng, amount: F64) -> F64 { amount * (2.0 * rng.float() - 1.0) }

fn Pigment.varied(self, edit rng: random.Rng) -> Pigment {
  Pigment {
    ..self,
    lightness: @lightness + wobble(edit rng, @spread),
    chroma: @chroma * (1.0 + wobble(edit rng, 0.2)),
    hue_degrees: @hue_degrees + wobble(edit rng, 7.0),
  }
}

fn Pigment.lit(self, extra_light: F64) -> Color {
  tint = Vector.toward(@hue_degrees.to_radians()).times(@chroma)
  colors.oklab(@lightness + extra_light, tint.x, tint.y)
}

// Returns a spot as it's written in a path.
fn coordinates(spot: Vector) -> Text { "{whole(spot.x)},{whole(spot.y)}" }

pub fn points(corners: [Vector]) -> Text { corners.map(corner => coordinates(corner)).join(" ") }

type Marking = flecks | layers | veins | glint

table marking_of(mineral: Mineral) -> Marking {
  :granite or :basalt or :olivine => :flecks
  :sandstone or :jasper or :slate => :layers
  :quartz or :turquoise           => :veins
  :garnet or :pyrite              => :glint
}

fn between(from: Vector, to: Vector, share: F64) -> Vector {
  from.plus(to.minus(from).times(share))
}

// Returns the spot that's this share of the way around a shape, counting each edge alike.
fn around(face: Shape, share: F64) -> Vector {
  edges = share * F64(face.corners.size)
  at = whole(edges.floor()).floor_mod(face.corners.size)
  face.corners[at].plus(face.edge(at).times(edges - edges.floor()))
}

fn strokes(path: Str, color: Color, width: F64) -> Html {
  "<path d='{path}' fill='none' stroke='{color.text()}' stroke-width='{whole(width)}' stroke-linecap='round'/>"
}

// Returns a path of dots that are scattered over a face.
fn dots(face: Shape, edit rng: random.Rng) -> Text {
  center = face.center()
  var path = ""
  for _ in 0..12 {
    spot = between(center, around(face, rng.float()), rng.float().sqrt())
    path.add("M{coordinates(spot)}h0")
  }

  path
}

// Draws a mineral's markings on the top face of a grain.
fn markings(marking: Marking, face: Shape, pigment: Pigment, edit rng: random.Rng) -> Html {
  center = face.center()
  size = face.diameter()
  start = rng.float()
  match marking {
    :flecks => {
      dark = strokes(dots(face, edit rng), pigment.lit(-0.17), 0.055 * size)
      pale = strokes(dots(face, edit rng), pigment.lit(0.13), 0.04 * size)
      "{dark}{pale}"
    }
    :layers => {
      var layers = List<Html>()
      for layer in 1..=4 {
        depth = 0.1 * F64(layer) + wobble(edit rng, 0.025)
        ends = points([around(face, start + depth), around(face, start - depth)])
        shade = pigment.lit(if layer % 2 == 0 { 0.06 } else { -0.05 })
        layers.push(strokes("M{ends}", shade, size * (0.04 + wobble(edit rng, 0.02))))
      }

      "{layers}"
    }
    :veins => {
      fork = between(center, around(face, rng.float()), 0.4)
      var path = ""
      for branch in 0..3 {
        heading = start + F64(branch) / 3.0
        bend = between(fork, around(face, heading + wobble(edit rng, 0.1)), 0.5)
        path.add("M{points([fork, bend, around(face, heading)])}")
      }

      strokes(path, pigment.lit(-0.13), 0.018 * size)
    }
    :glint => {
      spark = points([face.corners[0], face.corners[1], between(center, face.corners[3], 0.5)])
      "<path d='M{spark}z' fill='{pigment.lit(0.1).text()}'/>"
    }
  }
}

// Draws a grain as a flat top with a facet down to each edge. It's lit from the left of `up`. All
// else comes from the grain and its corners, so its two halves match where the seam cuts it.
pub fn stone(drawn: Grain, body: Shape, up: Vector) -> Html {
  var rng = dice_for(drawn)
  pigment = pigment_of(drawn.mineral).varied(edit rng)
  light = up.turned(Vector.toward(tau / 10.0))
  peak = body.center().plus(light.times(0.1 * body.diameter()))
  top = Shape {
    corners: body.corners.map(corner => {
      peak.plus(corner.minus(peak).times(0.66 + wobble(edit rng, 0.09)))
    }),
  }

  var facets = List<Html>()
  for at, corner in body.corners {
    edge = body.edge(at)
    facing = light.cross(edge) / edge.length()
    next = body.next(at)
    corners = points([corner, body.corners[next], top.corners[next], top.corners[at]])
    facets.push("<path d='M{corners}z' fill='{pigment.lit(0.09 * facing - 0.025).text()}'/>")
  }

  marks = markings(marking_of(drawn.mineral), top, pigment, edit rng)
  """
    <g><polygon class='grain-{drawn.number}' points='{points(body.corners)}' fill='{pigment.lit(0.0).text()}'/>{marks}{facets}</g>

    """
}

pub const silk_color: Str = "#e8d29c"

fn girth(drawn: Grain) -> F64 { F64(drawn.outline.area()).sqrt() }

// Draws the silk that a grain is bedded in. This goes under all the grains, and shows in the gaps.
pub fn silk_bed(drawn: Grain, body: Shape) -> Html {
  "<path d='M{points(body.corners)}z' stroke-width='{whole(0.36 * girth(drawn))}'/>"
}

// Draws a thread that zigzags out from under a grain and back, all the way around it.
pub fn silk_thread(drawn: Grain, body: Shape) -> Html {
  var rng = dice_for(drawn), turns = List<Vector>()
  size = girth(drawn)
  for at, corner in body.corners {
    edge = body.edge(at)
    outward = Vector { x: edge.y, y: -edge.x }.times(size / edge.length())
    stitches = 1 + whole(5.0 * edge.length() / size)
    for stitch in 0..stitches {
      foot = corner.plus(edge.times(F64(stitch) / F64(stitches)))
      lean = edge.times((0.5 + wobble(edit rng, 0.9)) / F64(stitches))
      turns.push(foot)
      turns.push(foot.plus(lean).plus(outward.times(0.2 + wobble(edit rng, 0.07))))
    }
  }

  "<path d='M{points(turns)}z' stroke-width='{whole(0.016 * size)}'/>"
}

// Draws the seam of silk along a grain's edge, over the grain.
pub fn silk_seam(drawn: Grain, body: Shape) -> Html {
  "<path d='M{points(body.corners)}z' stroke-width='{whole(0.028 * girth(drawn))}'/>"
}
