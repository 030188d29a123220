// One unlabeled proof, at display size, at three text sizes, or at both. It has no guide lines,
// which would let people measure what they're meant to judge by eye.
import ../../share/face { Face }
import ../../share/plan { Sheet }
import ./sheet_layout { layout_of }
import ./specimen { RunningText, Word, widest }
import ./wording { figure_name }

// The font size, as a percentage of a plate's width, at which the widest figure fits. Every figure
// has to be set at this one size, or a narrow version would look bigger.
pub fn display_size(figures: [Face], word: Str) -> F64 {
  88.0 / max(widest(figures, word), 2.6)  // A short word would otherwise be too tall.
}

pub view ProofPlate(
  sheet: Sheet,
  number: Int,
  face: Face,
  word: Str,
  size: F64,
  words: List<Text>,
  is_reversed: Bool,
  children: view(),
) {
  live layout = layout_of(sheet)

  <figure class="plate" id="figure-{number}">
    <div class="proof" class.text-only={not @layout.has_large_word} class.reversed={is_reversed}>
      if @layout.has_large_word {
        <div class="display" style.font-size="{size}cqi"><Word face={face} word={word}/></div>
      }
      for paragraph in @layout.paragraphs {
        <div class="text">
          <span class="points">"{paragraph.points} pt"</span>
          <div style.font-size="{paragraph.points}pt">
            <RunningText face={face} words={words} lines={paragraph.lines}/>
          </div>
        </div>
      }
    </div>
    <figcaption>
      <span class="figure-number">{figure_name(sheet, number)}</span>children()
    </figcaption>
  </figure>
}
