// The slip that lists a member's ranking. They can drag its rows, and then cast it.
import extra/sortable { Sortable }
import ../../share/face { Face }
import ../../share/plan { Sheet }
import ./sheet_layout { SlipSample, layout_of }
import ./slip_work { slip_work }
import ./specimen { Word, widest }
import ./wording { figure_name, ordinal, sheet_name }

const sample_width = 128.0

fn size_in_pixels(sample: SlipSample, figures: [Face], word: Str) -> F64 {
  match sample {
    :fitted => min(28.0, sample_width / widest(figures, word))
    :pixels(size) => size
  }
}

pub view RankingSlip(
  sheet: Sheet,
  figures: List<Face>,
  word: Str,
  work: slip_work,
  children: view(),
) {
  live left_to_rank = figures.size - work.ranking.size
  live sample_size = layout_of(sheet).slip_sample.map(it => size_in_pixels(it, figures, word))

  fn reorder(move: sortable.Move<Int>) {
    var moved = copy work.ranking
    move.apply(edit moved, figure => figure)
    work.change(moved)
  }

  // A `disabled` button drops the focus, so one that's spent by its own press is `aria-disabled`.
  // One that's removed hands the focus to the slip.
  <aside class="slip stack" aria-label="Your ballot" tabindex="-1">
    <hgroup>
      <h2>
        "Your ballot" if sheet is not :both { " · {sheet_name(sheet)}" }
      </h2>
      <p class="caption">"Best first · Drag to reorder"</p>
    </hgroup>
    <div class="places">
      <div aria-hidden="true">
        for place in 1..=figures.size { <div class="blank">{ordinal(place)}</div> }
      </div>
      <Sortable
        class="ranked"
        items={work.ranking}
        id={figure => figure}
        name={figure => figure_name(sheet, figure)}
        label="Your ranking"
        on.move={reorder(value)}
      >
        view row(figure) {
          <span class="figure-number">{figure_name(sheet, figure)}</span>
          if @sample_size is some(size) {
            <span class="sample" style.font-size="{size}px" aria-hidden="true">
              <Word face={figures[figure - 1]} word={word}/>
            </span>
          }
        }
      </Sortable>
    </div>
    <p id="progress" role="status" class.success={work.is_saved}>
      if work.is_saved {
        if sheet is :both { "Your ballot" } else { {sheet_name(sheet)} }
        " is cast. You can change it until closing."
      } else if work.is_casting {
        "Casting your ballot…"
      } else {
        if @left_to_rank > 0 {
          "{@left_to_rank.with_noun("figure", "figures")} left to rank."
        } else {
          "Not cast yet."
        }
        if work.has_voted { " Your earlier ranking still counts." }
      }
    </p>
    <div class="row">
      <button
        class="primary"
        disabled={@left_to_rank > 0}
        aria-disabled={work.is_saved}
        on.click={if not work.is_saved { await work.cast() }}
      >
        "Cast ballot"
      </button>
      if work.has_voted and not work.is_saved {
        <button class="ghost end" on.click={work.undo_changes()}>"Undo changes"</button>
      } else {
        <button
          class="ghost end"
          aria-disabled={work.ranking.is_empty()}
          on.click={work.change([])}
        >
          "Start over"
        </button>
      }
    </div>
    children()
    <small class="muted">
      "Nobody else is shown your ranking. Labels and totals are sealed until closing, even from the lead. With few voters, or when nearly all agree, the totals can still give your choices away."
    </small>
  </aside>
}
