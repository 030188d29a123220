// A closed ballot's result.
import locale
import ../../share/design { Letter }
import ../../share/plan { Question }
import ../../src/results { Count, Report }
import ./construction { Construction }
import ./standings { Standings }
import ./unmasked { UnmaskedFigures }
import ./wording { average }

pub view BallotResult(question: Question, quorum: Int, report: Report) {
  if report.count is some(count) {
    <Verdict count={count} letter={question.letter} twin_label={report.twin_label}/>
    <Standings count={count}/>
  } else {
    <div class="plate withheld" id="verdict">
      <h2>"No result"</h2>
      <p>
        "Fewer than {quorum} members voted. Totals would give their rankings away, so nothing was counted."
      </p>
    </div>
  }
  <UnmaskedFigures question={question} report={report}/>
}

pub fn headline(count: Count) -> Text {
  match count.verdict {
    :clear => "{count.standings[0].label} wins"
    :too_close | :tied => "Too close to see"
    :could_be_luck => "Could be luck"
  }
}

fn explanation(count: Count) -> Text {
  (winner, runner_up) = (count.standings[0].label, count.standings[1].label)
  match count.verdict {
    :clear if count.needed is not none => "Its lead over {runner_up} is at least as big as the gap between the identical twins, and it beats guessing against every rival, so it stands."
    :clear => "Its lead over {runner_up} is at least as big as the gap between the identical twins, so it stands."
    :too_close => "{winner} came first, but its lead over {runner_up} is smaller than the gap between the identical twins."
    :could_be_luck => {
      rivals = count.standings.filter(it => it.mark is :could_be_luck).map(it => it.label)
      "{winner} came first, but too few voters preferred it to {locale.list(rivals)} to rule out guessing."
    }
    :tied => {
      leaders = count.standings.filter(it => it.place == 1).map(it => it.label)
      "{locale.list(leaders)} tied for first."
    }
  }
}

view Verdict(count: Count, letter: Letter, twin_label: Str) {
  live first = count.standings[0]
  live lead_name: Text = if count.verdict is :clear {
    "Winner's lead"
  } else {
    "First place's lead"
  }

  <div class="plate verdict" id="verdict">
    <div class="finding">
      <h2 class.too-close={count.verdict is not :clear}>{headline(count)}</h2>
      <p>{explanation(count)}</p>
      if count.needed is some(needed) {
        <p id="needed">
          "To beat guessing, {needed} of {count.voters} voters had to prefer {@first.label} to each rival."
        </p>
      }
      <dl>
        <Measure name={@lead_name} places={average(count.lead_total, count.voters)}>
          "How far its average place is ahead of the next version's."
        </Measure>
        <Measure name="Twins' gap" places={average(count.gap_total, count.voters)} class="gap">
          "{twin_label} appeared twice. This is how many figures people put between the two, on average."
        </Measure>
      </dl>
    </div>
    <figure>
      <Construction letter={letter} settings={@first.settings}/>
      <figcaption class="caption">
        if count.verdict is :tied { "Joint first" } else { "First place" }
        " · {@first.label}"
      </figcaption>
    </figure>
  </div>
}

view Measure(name: Str, places: Str, children: view(), ...div) {
  <div ...>
    <dt class="caption">{name}</dt>
    <dd class="amount"><b>{places}</b>" places"</dd>
    <dd class="muted">children()</dd>
  </div>
}
