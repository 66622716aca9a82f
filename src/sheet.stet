// Lays the drawings out on a sheet, which prints at life size.
import markup
import ./casing { Case }
import ./outline { Bounds, millimeters }
import ./unrolled

// SVG's y points down, and the drawings' y points up.
pub fn document(view: Bounds, drawing: Html) -> Text {
  width = view.width()
  height = view.height()
  svg: Html = """
    <svg xmlns='http://www.w3.org/2000/svg' width='{millimeters(width)}mm' height='{millimeters(height)}mm' viewBox='{view.left} {-view.top} {width} {height}'>
    <title>Caddisfly Gravel Work</title>
    <g transform='scale(1 -1)'>
    {drawing}
    </g>
    </svg>

    """

  svg.xml()
}

// The case alone, to wrap around a mug.
pub fn mug_wrap(built: Case) -> Text { document(unrolled.bounds(built.tube), unrolled.draw(built)) }
