// How each letter is built. The face is a plain sans, made of stems, bowls and arches.
import ./design { Settings }
import ./outline { Contour, Point, oval, rectangle, start }

pub const alphabet = "abcdehilmnopu"

pub const x_height = 500
const ascender = 720
const middle = x_height / 2

// A curve has to be thicker than a stem to look as dark, and a horizontal thinner.
const stem = 80
const thick = 86
const thin = 64

// The space beside a round side, a straight one, and the open side of a c.
const round_side = 42
const straight_side = 72
const open_side = 34

// The ink runs from 0 to `width`, and `left` and `right` are the space on each side of it.
pub data Shape { contours: List<Contour>, width: Int, left: Int, right: Int }

// Returns none for a letter that isn't in the alphabet.
pub fn draw(letter: Char, settings: Settings) -> Shape? {
  shape = match letter {
    'a' => bowl_and_stem(settings, x_height)
    'b' => bowl_and_stem(settings, ascender).mirrored()
    'c' => draw_c(settings)
    'd' => bowl_and_stem(settings, ascender)
    'e' => draw_e(settings)
    'h' => stem_and_arch(settings, ascender)
    'i' => straight_sided([rectangle(0, 0, stem, x_height), oval(-12, 606, stem + 12, 710)], stem)
    'l' => straight_sided([rectangle(0, 0, stem, ascender)], stem)
    'm' => draw_m(settings)
    'n' => stem_and_arch(settings, x_height)
    'o' => draw_o(settings)
    'p' => bowl_and_stem(settings, ascender).turned()
    'u' => stem_and_arch(settings, x_height).turned()
    else => return none
  }

  Shape { ..shape, left: shape.left + settings.spacing, right: shape.right + settings.spacing }
}

// Returns the right, bottom and top of a letter's curves. Its strokes keep their weight.
fn extremes(settings: Settings, house_width: Int) -> (Int, Int, Int) {
  (house_width * settings.width / 100, -settings.overshoot, x_height + settings.overshoot)
}

fn straight_sided(contours: List<Contour>, width: Int) -> Shape {
  Shape { contours, width, left: straight_side, right: straight_side }
}

fn Shape.mirrored(self) -> Shape {
  contours = @contours.map(contour => contour.moved(at => Point { x: @width - at.x, y: at.y }))
  Shape { contours, width: @width, left: @right, right: @left }
}

fn Shape.turned(self) -> Shape {
  flipped = @contours.map(contour => contour.moved(at => Point { x: at.x, y: x_height - at.y }))
  Shape { ..self, contours: flipped }.mirrored()
}

// ## Round letters

fn draw_o(settings: Settings) -> Shape {
  (width, bottom, top) = extremes(settings, 470)
  counter = oval(thick, bottom + thin, width - thick, top - thin).reversed()
  Shape {
    contours: [oval(0, bottom, width, top), counter],
    width,
    left: round_side,
    right: round_side,
  }
}

// The bowl ends inside the stem, so that it thins where they join.
fn bowl_and_stem(settings: Settings, height: Int) -> Shape {
  (width, bottom, top) = extremes(settings, 455)
  contours: List<Contour> = [
    oval(0, bottom, width - 36, top),
    oval(thick, bottom + thin, width - stem, top - thin).reversed(),
    rectangle(width - stem, 0, width, height),
  ]

  Shape { contours, width, left: round_side, right: straight_side }
}

fn draw_c(settings: Settings) -> Shape {
  (width, bottom, top) = extremes(settings, 430)
  crest = width * 53 / 100
  upper_terminal = start(width, 345).curve((width - 16, 450), (crest + 100, top), (crest, top))
  stroke = open_bowl(upper_terminal, width, crest, bottom, top)
    .curve((crest + 60, top - thin), (width - 96, 410), (width - stem, 345))

  Shape { contours: [stroke], width, left: round_side, right: open_side }
}

fn draw_e(settings: Settings) -> Shape {
  (width, bottom, top) = extremes(settings, 450)
  (crest, bar) = (width * 51 / 100, 228)
  shoulder = start(width, bar).line(width, middle).to_crest(crest, top)
  stroke = open_bowl(shoulder, width, crest, bottom, top)
    .to_side(width - thick, bar + thin)
    .line(width - thick, bar)
  crossbar = rectangle(thick / 2, bar, width - thick / 2, bar + thin).reversed()

  Shape { contours: [stroke, crossbar], width, left: round_side, right: round_side }
}

// What c and e share. It goes on from the top, around the outside to the lower terminal, and back
// up the inside.
fn open_bowl(so_far: Contour, width: Int, crest: Int, bottom: Int, top: Int) -> Contour {
  so_far.to_side(0, middle)
    .to_crest(crest, bottom)
    .curve((crest + 105, bottom), (width - 22, 48), (width - 4, 150))
    .line(width - 4 - stem, 150)
    .curve((width - 102, 88), (crest + 60, bottom + thin), (crest, bottom + thin))
    .to_side(thick, middle)
    .to_crest(crest, top - thin)
}

// ## Arched letters

fn stem_and_arch(settings: Settings, height: Int) -> Shape {
  (width, _, top) = extremes(settings, 410)
  straight_sided([rectangle(0, 0, stem, height), arch(0, width, top)], width)
}

fn draw_m(settings: Settings) -> Shape {
  (width, _, top) = extremes(settings, 680)
  second_stem = (width - stem) / 2
  straight_sided(
    [
      rectangle(0, 0, stem, x_height),
      arch(0, second_stem + stem, top),
      arch(second_stem, width, top),
    ],
    width,
  )
}

// Springs from a stem that begins at `left`, and comes down as one that ends at `right`.
fn arch(left: Int, right: Int, top: Int) -> Contour {
  (join, crest) = (left + stem, left + (right - left) * 59 / 100)
  (inner_crest, inner_top) = (crest - 22, top - thin - 4)
  start(join - 16, 380)
    .curve((join + 14, top - 42), (crest - 78, top), (crest, top))
    .to_side(right, 325)
    .line(right, 0)
    .line(right - stem, 0)
    .line(right - stem, 312)
    .to_crest(inner_crest, inner_top)
    .to_side(join, 275)
    .line(join - 16, 275)
}
