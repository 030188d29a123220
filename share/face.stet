// A face is one version's letters, ready to be set in words.
import ./design { Letter, Settings }
import ./letters { alphabet }
import ./outline { Point }

// `advance` is how far the next letter starts from this one, and `path` is for an SVG.
pub data Glyph { letter: Text, advance: Int, path: Text }

// Every length in a face is in font units, multiplied by `scale`.
pub data Face { scale: Int, glyphs: List<Glyph> }

// Only the letter on trial follows the settings. The rest are in the house style.
pub fn Face.new(on_trial: Letter, settings: Settings, scale: Int = 1) -> Face {
  var glyphs = List<Glyph>()
  for letter in alphabet.chars {
    is_on_trial = "{letter}" == on_trial.name
    glyphs.push(glyph(letter, if is_on_trial { settings } else { Settings {} }, scale))
  }

  Face { scale, glyphs }
}

fn glyph(letter: Char, settings: Settings, scale: Int) -> Glyph {
  shape = letters.draw(letter, settings) else panic("every letter of the alphabet is drawn")
  paths = shape.contours.map(contour => {
    contour.moved(at => Point { x: (shape.left + at.x) * scale, y: at.y * scale }).svg_path()
  })

  advance = (shape.left + shape.width + shape.right) * scale
  Glyph { letter: "{letter}", advance, path: paths.join(" ") }
}

const word_space = 240

pub data PlacedGlyph { x: Int, path: Text }
pub data Line { glyphs: List<PlacedGlyph> = [], width: Int = 0 }

// A letter that the face doesn't have is left out.
pub fn Face.set(self, text: Str) -> Line {
  var line = Line {}
  for letter in text.chars {
    if letter == ' ' { line.width += word_space * @scale }
    found = @glyphs.first_where(it => it.letter == "{letter}") else continue
    line.glyphs.push(PlacedGlyph { x: line.width, path: found.path })
    line.width += found.advance
  }

  line
}
