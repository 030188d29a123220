// A closed ballot's result.
import ../../share/design { Letter }
import ../../share/plan { Question, Sheet }
import ../../src/results { Count, Report, SheetReport }
import ./construction { Construction }
import ./result_wording {
  explanation, first_place_caption, headline, lead_caption, verdict_of, why_withheld,
}
import ./standings { Standings }
import ./unmasked { UnmaskedFigures }
import ./wording { average, id_prefix, isolated, sheet_name }

pub view BallotResult(question: Question, quorum: Int, report: Report) {
  if report.sheets is [only] {
    <SheetResult
      letter={question.letter}
      quorum={quorum}
      twin_label={report.twin_label}
      shown={only}
    />
  } else {
    <div class="plate ruling" id="headline">
      <div class="finding">
        <h2>{headline(report.sheets.map(it => it.count))}</h2>
        if report.unbeaten is some(labels) { <Unbeaten labels={labels}/> }
      </div>
    </div>
    for shown in report.sheets {
      <section id="{id_prefix(shown.sheet)}result">
        <h2>{sheet_name(shown.sheet)}</h2>
        <SheetResult
          letter={question.letter}
          quorum={quorum}
          twin_label={report.twin_label}
          shown={shown}
        />
      </section>
    }
  }
  for shown in report.sheets { <UnmaskedFigures question={question} report={shown}/> }
}

view Unbeaten(labels: List<Text>) {
  <div id="unbeaten">
    if labels.is_empty() {
      <p><b>"No version holds up at both sizes"</b></p>
    } else {
      <h3 class="caption">"Not beaten at either size"</h3>
      <ul>
        for label in labels { <li>{label}</li> }
      </ul>
    }
    <small class="muted">
      "A version is beaten at a size unless it's first there, or is marked “Too close to see” or “Could be luck”."
    </small>
  </div>
}

view SheetResult(letter: Letter, quorum: Int, twin_label: Str, shown: SheetReport) {
  if shown.count is some(count) {
    <VerdictPlate sheet={shown.sheet} count={count} letter={letter} twin_label={twin_label}/>
    <Standings sheet={shown.sheet} count={count}/>
  } else {
    <div class="plate ruling withheld" id="{id_prefix(shown.sheet)}verdict">
      <h2 aria-level={level_of(shown.sheet)}>"No result"</h2>
      <p>{why_withheld(shown.sheet, quorum)}</p>
    </div>
  }
}

// A size's verdict comes under its name.
fn level_of(sheet: Sheet) -> Int {
  if sheet is :both { 2 } else { 3 }
}

view VerdictPlate(sheet: Sheet, count: Count, letter: Letter, twin_label: Str) {
  live first = count.standings[0]

  <div class="plate ruling verdict" id="{id_prefix(sheet)}verdict">
    <div class="finding">
      <h2 class.too-close={count.verdict is not :clear} aria-level={level_of(sheet)}>
        {verdict_of(count)}
      </h2>
      <p>{explanation(count)}</p>
      if count.needed is some(needed) {
        <p id="{id_prefix(sheet)}needed">
          "To beat guessing, {needed} of {count.voters} voters had to prefer {isolated(@first.label)} to each rival."
        </p>
      }
      <dl>
        <Measure name={lead_caption(count)} places={average(count.lead_total, count.voters)}>
          "How far its average place is ahead of the next version's."
        </Measure>
        <Measure name="Twins' gap" places={average(count.gap_total, count.voters)} class="gap">
          "{isolated(twin_label)} appeared twice. This is how many figures people put between the two, on average."
        </Measure>
      </dl>
    </div>
    <figure>
      <Construction letter={letter} settings={@first.settings}/>
      <figcaption class="caption">{first_place_caption(count)}</figcaption>
    </figure>
  </div>
}

view Measure(name: Str, places: Str, children: view(), ...div) {
  <div ...>
    <dt class="caption">{name}</dt>
    <dd class="amount"><b>{places}</b>" places"</dd>
    <dd class="muted">children()</dd>
  </div>
}
