// What a member can read in an open ballot's markup, with their browser's inspector.
import test_tabs { BrowserTab, css }
import server/scenarios
import ../share/design { Settings }
import ../share/plan { first_plan }
import ./closing
import ./helpers/accounts { lead }
import ./helpers/ballot_calls { open_ballot }
import ./helpers/pages { rank }
import ./helpers/samples { plan_with }
import ./main { play }
import ./results

test "in a ballot on widths, the twins aren't the two words with the same style"
    with scenarios, test_tabs {
  play(() => {
    var wanted = first_plan()
    (wanted.versions[0].settings.width, wanted.versions[2].settings.width) = (99, 101)
    lena = lead("lena")
    tab = lena.open_tab("/ballots/{open_ballot(lena, wanted)}")
    styles = [1, 2, 3, 4].map(it => tab.attribute(css("#figure-{it} .display svg"), "style"))
    expect styles.all(it => it == styles[0])

    // Each is still as wide as its word, which is 2.206, 2.216 or 2.224 ems.
    boxes = tab.bounding_boxes(css(".display svg"))
    expect Set.of(boxes.map(it => (it.width / it.height).to_fixed(3)))
      == Set<Text>.of(["2.206", "2.216", "2.224"])
  })
}

const attributes: [Str] = ["class", "style", "width", "height", "viewBox", "d", "transform"]

// Those attributes of an element and of what's in it, down to the first three letters of each line.
fn markup_of(tab: BrowserTab, element: Str) -> List<Text?> {
  var found = attributes.map(name => tab.attribute(css(element), name))
  is_line = tab.count(css("{element} > path")) > 3
  for child in 1..=(if is_line { 3 } else { tab.count(css("{element} > *")) }) {
    found.append(markup_of(tab, "{element} > :nth-child({child})"))
  }

  found
}

test "the twins have nothing in their markup in common that another figure lacks"
    with scenarios, test_tabs {
  set_time_limit(5m)
  moved = Settings { overshoot: each(10, 3), width: each(100, 113), spacing: each(0, -7) }
  if moved == Settings {} { return }
  play(() => {
    var wanted = plan_with(2)
    (wanted.versions[0].settings, wanted.versions[1].settings) = (Settings {}, moved)
    lena = lead("lena")
    tab = lena.open_tab("/ballots/{open_ballot(lena, wanted)}")
    rank(tab, [1, 2, 3])
    var twins = [1, 2, 3].map(figure => {
      markup_of(tab, "#figure-{figure}") + markup_of(tab, ".ranked li:nth-child({figure}) .sample")
    })

    lena.send(Server.closing.close(1))
    told = lena.send(Server.results.report(1)) else never
    other = twins.remove(told.sheets[0].figures.find_where(it => it.appearance is :only) else never)
    for i, value in other { expect twins[0][i] != twins[1][i] or twins[0][i] == value }
  })
}
