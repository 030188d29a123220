// One unlabeled proof, at display size, at three text sizes, or at both. It has no guide lines,
// which would let people measure what they're meant to judge by eye.
import ../../share/face { Face }
import ../../share/plan { Sheet }
import ./specimen { RunningText, Word, widest }
import ./wording { figure_name }

const text_points = [18, 12, 9]

// With no large word above it, there's room for a paragraph at each size.
table line_count(sheet: Sheet, points: Int) -> Int {
  :text | 18 => 4
  :text | 12 => 5
  :text | _  => 6
  _     | 18 => 1
  _     | _  => 2
}

// The font size, as a percentage of a plate's width, at which the widest figure fits. Every figure
// has to be set at this one size, or a narrow version would look bigger.
pub fn display_size(figures: [Face], word: Str) -> F64 {
  88.0 / max(widest(figures, word), 2.6)  // A short word would otherwise be too tall.
}

pub view ProofPlate(
  sheet: Sheet,
  number: Int,
  face: Face,
  word: Str,
  size: F64,
  words: List<Text>,
  is_reversed: Bool,
  children: view(),
) {
  <figure class="plate" id="figure-{number}">
    <div class="proof on-{sheet.name}" class.reversed={is_reversed}>
      if sheet is not :text {
        <div class="display" style.font-size="{size}cqi"><Word face={face} word={word}/></div>
      }
      for points in text_points if sheet is not :display {
        <div class="text">
          <span class="points">"{points} pt"</span>
          <div style.font-size="{points}pt">
            <RunningText face={face} words={words} lines={line_count(sheet, points)}/>
          </div>
        </div>
      }
    </div>
    <figcaption>
      <span class="figure-number">{figure_name(sheet, number)}</span>children()
    </figcaption>
  </figure>
}
