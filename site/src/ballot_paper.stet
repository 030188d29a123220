// One sheet of an open ballot: a member's figures, beside the slip on which they rank them.
import ../../share/face { Face }
import ../../share/plan { Sheet, split_words }
import ../../src/ballots { Summary }
import ./proof_plate { ProofPlate, display_size }
import ./ranking_slip { RankingSlip }
import ./sheet_layout { layout_of }
import ./slip_work { slip_work }
import ./wording { figure_name, ordinal }

// A sheet that isn't shown draws nothing, but still sees its cast through and guards its uncast
// work. The children go on its slip.
pub view BallotPaper(
  ballot: Summary,
  sheet: Sheet,
  figures: List<Face>,
  saved: List<Int>,
  is_shown: Bool,
  children: view(),
) {
  var word_index = 0
  var is_reversed = false

  live work = slip_work(ballot.number, sheet, saved)
  live words = split_words(ballot.question.words)
  live word = @words[@word_index]
  live size = display_size(figures, @word)

  if not is_shown { return }
  <div class="paper" class.with-slip={ballot.is_admitted}>
    <div class="stack">
      if ballot.is_admitted {
        <p class="instructions">
          "Look at the " <b>{ballot.question.letter.name}</b>
          " at {layout_of(sheet).sizes_in_words}, and rank all {figures.size} figures, best first. Two of them are identical. The numbering is yours alone, so your {figure_name(sheet, 1)} may not be anyone else's."
        </p>
      } else {
        <p class="alert warning" id="onlooker">
          "You can't vote in this ballot, because you aren't on its roll, which was fixed when it opened. A deleted invitation loses its place on the roll, though its name stays listed. You can look at the figures, and read the result once it closes."
        </p>
      }
      <div class="row">
        if layout_of(sheet).has_large_word {
          <div class="segmented" role="group" aria-label="Display word">
            for i, choice in @words key i {
              <button aria-pressed={i == @word_index} on.click={@word_index = i}>{choice}</button>
            }
          </div>
        }
        <label class="end">
          <input type="checkbox" role="switch" checked={edit @is_reversed}/>"White on black"
        </label>
      </div>
      <div class="plates">
        for i, drawn in figures key i {
          <ProofPlate
            sheet={sheet}
            number={i + 1}
            face={drawn}
            word={@word}
            size={@size}
            words={@words}
            is_reversed={@is_reversed}
          >
            if ballot.is_admitted {
              <PlaceButton
                sheet={sheet}
                figure={i + 1}
                ranking={@work.ranking}
                on.toggle={@work.toggle(i + 1)}
              />
            }
          </ProofPlate>
        }
      </div>
    </div>
    if ballot.is_admitted {
      <RankingSlip sheet={sheet} figures={figures} word={@word} work={@work}>
        children()
      </RankingSlip>
    }
  </div>
}

// Gives a figure the next free place, or takes back the place that it has.
view PlaceButton(sheet: Sheet, figure: Int, ranking: List<Int>, on.toggle) {
  live is_ranked = ranking.has(figure)
  live place = ordinal((ranking.find(figure) else ranking.size) + 1)
  live label: Text = if @is_ranked { "Ranked {@place}" } else { "Rank {@place}" }

  <button
    class="place end"
    aria-pressed={@is_ranked}
    aria-label="{figure_name(sheet, figure)}: {@label}"
    on.click={on.toggle()}
  >
    {@label}
  </button>
}
