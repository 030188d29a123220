// A sheet's figures, below the controls for how to look at them.
import ../../share/face { Face }
import ../../share/plan { Question, Sheet, split_words }
import ./proof_plate { ProofPlate, display_size }
import ./sheet_layout { layout_of }

// What a member has chosen with those controls.
pub data Viewing { word_index: Int = 0, is_reversed: Bool = false }

pub fn Viewing.word(self, question: Question) -> Text { split_words(question.words)[@word_index] }

// `control` goes beside each figure's number, and is given that number.
pub view ProofSheet(
  question: Question,
  sheet: Sheet,
  figures: List<Face>,
  edit viewing: Viewing,
  control: view(Int),
) {
  live words = split_words(question.words)
  live word = @viewing.word(question)
  live size = display_size(figures, @word)

  <div class="row">
    if layout_of(sheet).has_large_word {
      <div class="segmented" role="group" aria-label="Display word">
        for i, choice in @words key i {
          <button aria-pressed={i == @viewing.word_index} on.click={@viewing.word_index = i}>
            {choice}
          </button>
        }
      </div>
    }
    <label class="end">
      <input type="checkbox" role="switch" checked={edit @viewing.is_reversed}/>"White on black"
    </label>
  </div>
  <div class="plates">
    for i, drawn in figures key i {
      <ProofPlate
        sheet={sheet}
        number={i + 1}
        face={drawn}
        word={@word}
        size={@size}
        words={@words}
        is_reversed={@viewing.is_reversed}
      >
        control(i + 1)
      </ProofPlate>
    }
  </div>
}
