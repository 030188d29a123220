// One sheet of an open ballot: a member's figures, beside the slip on which they rank them.
import ../../share/face { Face }
import ../../share/plan { Sheet }
import ../../src/ballots { Summary }
import ./proof_sheet { ProofSheet, Viewing }
import ./ranking_slip { RankingSlip }
import ./sheet_layout { layout_of }
import ./slip_work { slip_work }
import ./wording { figure_name, ordinal }

// A sheet that isn't shown draws nothing, but keeps how it was being viewed. The children go on its
// slip.
pub view BallotPaper(
  ballot: Summary,
  sheet: Sheet,
  figures: List<Face>,
  work: slip_work,
  is_shown: Bool,
  children: view(),
) {
  var viewing = Viewing {}
  live word = @viewing.word(ballot.question)

  if not is_shown { return }
  if ballot.is_admitted {
    <div class="paper with-slip">
      <div class="stack">
        <p class="instructions">
          "Look at the " <b>{ballot.question.letter.name}</b>
          " at {layout_of(sheet).sizes_in_words}, and rank all {figures.size} figures, best first. Two of them are identical. The numbering is yours alone, so your {figure_name(sheet, 1)} may not be anyone else's."
        </p>
        <ProofSheet
          question={ballot.question}
          sheet={sheet}
          figures={figures}
          viewing={edit @viewing}
        >
          view control(figure) {
            <PlaceButton sheet={sheet} figure={figure} work={work}/>
          }
        </ProofSheet>
      </div>
      <RankingSlip sheet={sheet} figures={figures} word={@word} work={work}>children()</RankingSlip>
    </div>
  } else {
    <div class="paper">
      <div class="stack">
        <p class="alert warning" id="onlooker">
          "You can't vote in this ballot, because you aren't on its roll, which was fixed when it opened. A deleted invitation loses its place on the roll, though its name stays listed. You can look at the figures, and read the result once it closes."
        </p>
        <ProofSheet
          question={ballot.question}
          sheet={sheet}
          figures={figures}
          viewing={edit @viewing}
        />
      </div>
    </div>
  }
}

// Gives a figure the next free place, or takes back the place that it has.
view PlaceButton(sheet: Sheet, figure: Int, work: slip_work) {
  live is_ranked = work.ranking.has(figure)
  live place = ordinal((work.ranking.find(figure) else work.ranking.size) + 1)
  live label: Text = if @is_ranked { "Ranked {@place}" } else { "Rank {@place}" }

  <button
    class="place end"
    aria-pressed={@is_ranked}
    aria-label="{figure_name(sheet, figure)}: {@label}"
    on.click={work.toggle(figure)}
  >
    {@label}
  </button>
}
