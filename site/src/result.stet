// A closed ballot's result.
import locale
import ../../share/design { Letter }
import ../../share/plan { Question, Sheet }
import ../../src/results { Count, Report, SheetReport }
import ./construction { Construction }
import ./standings { Standings }
import ./unmasked { UnmaskedFigures }
import ./wording { about, average, id_prefix, isolated, sheet_name }

pub view BallotResult(question: Question, quorum: Int, report: Report) {
  if report.sheets is [only] {
    <SheetResult
      letter={question.letter}
      quorum={quorum}
      twin_label={report.twin_label}
      shown={only}
    />
  } else {
    <div class="plate ruling" id="headline">
      <div class="finding">
        <h2>{headline(report.sheets.map(it => it.count))}</h2>
        if report.unbeaten is some(labels) { <Unbeaten labels={labels}/> }
      </div>
    </div>
    for shown in report.sheets {
      <section id="{id_prefix(shown.sheet)}result">
        <h2>{sheet_name(shown.sheet)}</h2>
        <SheetResult
          letter={question.letter}
          quorum={quorum}
          twin_label={report.twin_label}
          shown={shown}
        />
      </section>
    }
  }
  for shown in report.sheets { <UnmaskedFigures question={question} report={shown}/> }
}

view Unbeaten(labels: List<Text>) {
  <div id="unbeaten">
    if labels.is_empty() {
      <p><b>"No version holds up at both sizes"</b></p>
    } else {
      <h3 class="caption">"Not beaten at either size"</h3>
      <ul>
        for label in labels { <li>{label}</li> }
      </ul>
    }
    <small class="muted">
      "A version is beaten at a size unless it's first there, or is marked “Too close to see” or “Could be luck”."
    </small>
  </div>
}

view SheetResult(letter: Letter, quorum: Int, twin_label: Str, shown: SheetReport) {
  if shown.count is some(count) {
    <Verdict sheet={shown.sheet} count={count} letter={letter} twin_label={twin_label}/>
    <Standings sheet={shown.sheet} count={count}/>
  } else {
    <div class="plate ruling withheld" id="{id_prefix(shown.sheet)}verdict">
      <h2 aria-level={level_of(shown.sheet)}>"No result"</h2>
      <p>
        if shown.sheet is :both {
          "Fewer than {quorum} members voted. Totals would give their rankings away, so nothing was counted."
        } else {
          "Fewer than {quorum} members voted on {sheet_name(shown.sheet)}. Totals would give their rankings away, so it wasn't counted."
        }
      </p>
    </div>
  }
}

// A size's verdict comes under its name.
fn level_of(sheet: Sheet) -> Int {
  if sheet is :both { 2 } else { 3 }
}

// There's a count for each of the ballot's sheets. No two of its versions have the same label.
pub fn headline(counts: [Count?]) -> Text {
  [text, display] = counts else return verdict_of(counts[0])
  if text is none and display is none { return "No result" }
  if winner_of(text) is some(winner) and winner_of(display) == winner {
    return "{isolated(winner)} wins at both sizes"
  }

  "{about(:text, verdict_of(text))} · {about(:display, verdict_of(display))}"
}

fn winner_of(counted: read Count?) -> Text? {
  count = try counted
  if count.verdict is :clear { count.standings[0].label } else { none }
}

fn verdict_of(counted: read Count?) -> Text {
  count = counted else return "No result"
  match count.verdict {
    :clear => "{isolated(count.standings[0].label)} wins"
    :too_close | :tied => "Too close to see"
    :could_be_luck => "Could be luck"
  }
}

fn explanation(count: Count) -> Text {
  (winner, runner_up) = (isolated(count.standings[0].label), isolated(count.standings[1].label))
  match count.verdict {
    :clear if count.needed is not none => "Its lead over {runner_up} is at least as big as the gap between the identical twins, and it beats guessing against every rival, so it stands."
    :clear => "Its lead over {runner_up} is at least as big as the gap between the identical twins, so it stands."
    :too_close => "{winner} came first, but its lead over {runner_up} is smaller than the gap between the identical twins."
    :could_be_luck => {
      rivals = count.standings.filter(it => it.mark is :could_be_luck).map(it => isolated(it.label))
      "{winner} came first, but too few voters preferred it to {locale.list(rivals)} to rule out guessing."
    }
    :tied => {
      leaders = count.standings.filter(it => it.place == 1).map(it => isolated(it.label))
      "{locale.list(leaders)} tied for first."
    }
  }
}

view Verdict(sheet: Sheet, count: Count, letter: Letter, twin_label: Str) {
  live first = count.standings[0]
  live lead_name: Text = if count.verdict is :clear {
    "Winner's lead"
  } else {
    "First place's lead"
  }

  <div class="plate ruling verdict" id="{id_prefix(sheet)}verdict">
    <div class="finding">
      <h2 class.too-close={count.verdict is not :clear} aria-level={level_of(sheet)}>
        {verdict_of(count)}
      </h2>
      <p>{explanation(count)}</p>
      if count.needed is some(needed) {
        <p id="{id_prefix(sheet)}needed">
          "To beat guessing, {needed} of {count.voters} voters had to prefer {isolated(@first.label)} to each rival."
        </p>
      }
      <dl>
        <Measure name={@lead_name} places={average(count.lead_total, count.voters)}>
          "How far its average place is ahead of the next version's."
        </Measure>
        <Measure name="Twins' gap" places={average(count.gap_total, count.voters)} class="gap">
          "{isolated(twin_label)} appeared twice. This is how many figures people put between the two, on average."
        </Measure>
      </dl>
    </div>
    <figure>
      <Construction letter={letter} settings={@first.settings}/>
      <figcaption class="caption">
        if count.verdict is :tied { "Joint first" } else { "First place" }
        " · {isolated(@first.label)}"
      </figcaption>
    </figure>
  </div>
}

view Measure(name: Str, places: Str, children: view(), ...div) {
  <div ...>
    <dt class="caption">{name}</dt>
    <dd class="amount"><b>{places}</b>" places"</dd>
    <dd class="muted">children()</dd>
  </div>
}
