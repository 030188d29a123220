// One unlabeled proof, at display size and at three text sizes. It has no guide lines, which would
// let people measure what they're meant to judge by eye.
import ../../share/face { Face }
import ./specimen { RunningText, Word, widest }

const text_points = [18, 12, 9]

// The font size, as a percentage of a plate's width, at which the widest figure fits. Every figure
// has to be set at this one size, or a narrow version would look bigger.
pub fn display_size(figures: [Face], word: Str) -> F64 {
  88.0 / max(widest(figures, word), 2.6)  // A short word would otherwise be too tall.
}

pub view ProofPlate(
  number: Int,
  face: Face,
  word: Str,
  size: F64,
  words: List<Text>,
  is_reversed: Bool,
  children: view(),
) {
  <figure class="plate" id="figure-{number}">
    <div class="proof" class.reversed={is_reversed}>
      <div class="display" style.font-size="{size}cqi"><Word face={face} word={word}/></div>
      for points in text_points {
        <div class="text">
          <span class="points">"{points} pt"</span>
          <div style.font-size="{points}pt">
            <RunningText face={face} words={words} lines={if points > 12 { 1 } else { 2 }}/>
          </div>
        </div>
      }
    </div>
    <figcaption><span class="figure-number">"Fig. {number}"</span>children()</figcaption>
  </figure>
}
