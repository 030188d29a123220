// Words that are set in a face. Their size is the font size of whatever they're in.
import ../../share/face { Face, Line }

// A word's drawing is one em high, and this much of that is above the baseline.
const em = 1000
const ascent = 760

fn ems(face: Face, line: Line) -> F64 { F64(line.width) / F64(em * face.scale) }

// How many ems the word takes in the face where it's longest.
pub fn widest(faces: [Face], word: Str) -> F64 {
  var width = 0.0
  for face in faces { width = max(width, ems(face, face.set(word))) }
  width
}

// Its width follows from its viewBox. A width in ems would be the same number for both twins.
pub view Word(face: Face, word: Str) {
  live line = face.set(word)

  <svg
    class="word"
    role="img"
    aria-label={word}
    viewBox="0 {-ascent * face.scale} {@line.width} {em * face.scale}"
  >
    <Glyphs line={@line}/>
  </svg>
}

// Enough to fill a wide plate at the smallest size.
const letters_per_line = 90

// The words over and over, each line starting from the next of them. A line is one drawing, since a
// browser moves each drawing to a whole pixel, which would spoil the spacing of small text.
pub view RunningText(face: Face, words: List<Text>, lines: Int) {
  <div class="running-text" aria-hidden="true">
    for first_word in 0..lines {
      // The box is narrower than any plate, so its height alone sets the scale.
      <svg
        viewBox="0 {-ascent * face.scale} {em * face.scale} {em * face.scale}"
        preserveAspectRatio="xMinYMin meet"
      >
        <Glyphs line={face.set(repeated(words, first_word))}/>
      </svg>
    }
  </div>
}

fn repeated(words: [Text], first: Int) -> Text {
  if words.is_empty() { return "" }
  var text = "", next = first
  while text.size < letters_per_line {
    text.add("{words[next % words.size]} ")
    next += 1
  }

  text
}

view Glyphs(line: Line) {
  for i, glyph in line.glyphs key i { <path d={glyph.path} transform="translate({glyph.x})"/> }
}
