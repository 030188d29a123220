// Closed outlines made of cubic Béziers, as in a font. The y axis points up from the baseline.

pub data Point { x: Int, y: Int }

// A starting point, and then two handles and an end point for each curve.
pub type Contour { points: List<Point> }

// How far a handle reaches toward its corner. A circle's is 55%, and a letter's bowl is fuller.
const tension_percent = 58

fn reach(from: Int, corner: Int) -> Int { from + (corner - from) * tension_percent / 100 }

pub fn start(x: Int, y: Int) -> Contour { Contour { points: [Point { x, y }] } }

fn Contour.end(self) -> Point { @points.last() else panic("a contour has a start") }

pub fn Contour.curve(self, first: (Int, Int), second: (Int, Int), to: (Int, Int)) -> Contour {
  Contour { points: @points + [first, second, to].map(((x, y)) => Point { x, y }) }
}

pub fn Contour.line(self, x: Int, y: Int) -> Contour {
  from = @end()
  @curve((from.x, from.y), (x, y), (x, y))
}

// A quarter of an oval, from its side to its top or bottom.
pub fn Contour.to_crest(self, x: Int, y: Int) -> Contour {
  from = @end()
  @curve((from.x, reach(from.y, y)), (reach(x, from.x), y), (x, y))
}

// A quarter of an oval, from its top or bottom to its side.
pub fn Contour.to_side(self, x: Int, y: Int) -> Contour {
  from = @end()
  @curve((reach(from.x, x), from.y), (x, reach(y, from.y)), (x, y))
}

// Rectangles and ovals run clockwise.
pub fn rectangle(left: Int, bottom: Int, right: Int, top: Int) -> Contour {
  start(left, bottom).line(left, top).line(right, top).line(right, bottom)
}

pub fn oval(left: Int, bottom: Int, right: Int, top: Int) -> Contour {
  (x, y) = ((left + right) / 2, (bottom + top) / 2)
  start(left, y).to_crest(x, top).to_side(right, y).to_crest(x, bottom).to_side(left, y)
}

// A contour cuts a hole in one that runs the other way.
pub fn Contour.reversed(self) -> Contour { Contour { points: @points.reversed() } }

pub fn Contour.moved(self, to: fn(Point) -> Point) -> Contour {
  Contour { points: @points.map(point => to(point)) }
}

// SVG's y axis points down.
pub fn Contour.svg_path(self) -> Text {
  pairs = @points.map(point => "{point.x},{-point.y}")
  "M {pairs[0]} C {pairs[1..].join(" ")} Z"
}
