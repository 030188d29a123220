// An open ballot's sheets. If there are two, a member switches between them.
import widgets/tabs
import ../../share/face { Face }
import ../../share/plan { Sheet }
import ../../src/ballots { Summary }
import ./ballot_paper { BallotPaper }
import ./slip_work { WithSlipWork }
import ./wording { sheet_name }

// If the ballot has no sheet like the one that's chosen, it shows its first.
pub view Sheets(
  ballot: Summary,
  figures: Map<Sheet, List<Face>>,
  saved: Map<Sheet, List<Int>>,
  edit chosen: Sheet,
) {
  live sheets = ballot.question.sheets()
  live shown = if @sheets.has(@chosen) { @chosen } else { @sheets[0] }

  // On a phone the slip is far below the tabs, so this goes back up to them.
  fn go_to(position: Size) {
    @chosen = @sheets[position]
    Window.focus_match("#sheet-tabs [role=tab]", position)
    Window.scroll_to("sheet-tabs")
  }

  <TabsIfTwo ballot={ballot} saved={saved} shown={@shown} on.select={@chosen = value}>
    for sheet in @sheets {
      <WithSlipWork number={ballot.number} sheet={sheet} saved={saved[sheet]}>
        view content(work) {
          <BallotPaper
            ballot={ballot}
            sheet={sheet}
            figures={figures[sheet]}
            work={work}
            is_shown={sheet == @shown}
          >
            for position, other in @sheets if other != sheet key other {
              <OtherSheet
                sheet={other}
                is_cast={not saved[other].is_empty()}
                on.go={go_to(position)}
              />
            }
          </BallotPaper>
        }
      </WithSlipWork>
    }
  </TabsIfTwo>
}

view OtherSheet(sheet: Sheet, is_cast: Bool, on.go) {
  <div class="row other-sheet">
    <span>
      {sheet_name(sheet)}
      if is_cast { " is cast." } else { " still needs your vote." }
    </span>
    <button class="end" on.click={on.go()}>"Go to {sheet_name(sheet)}"</button>
  </div>
}

view TabsIfTwo(
  ballot: Summary,
  saved: Map<Sheet, List<Int>>,
  shown: Sheet,
  on.select: Sheet,
  children: view(),
) {
  if ballot.question.sizes is :together {
    children()
  } else {
    <div id="sheet-tabs" class="stack">
      <tabs.Tabs
        id="sheets"
        aria-label="Sheets"
        items={ballot.question.sheets()}
        selected={shown}
        on.select={on.select(value)}
      >
        view label(sheet) {
          <b>{sheet_name(sheet)}</b>
          if not saved[sheet].is_empty() {
            " " <span class="badge success">"Cast"</span>
          } else if ballot.is_admitted {
            " " <span class="badge warning">"Needs your vote"</span>
          }
        }
      </tabs.Tabs>
      <p id="two-sheets" class="muted">
        "Each size has a sheet of its own, which is shuffled, cast and counted by itself. T1 needn't be D1."
      </p>
    </div>
    <tabs.Panel id="sheets">children()</tabs.Panel>
  }
}
