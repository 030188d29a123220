// What a member can read in an open ballot's markup, with their browser's inspector.
import test_tabs { BrowserTab, css }
import server/scenarios
import ../share/plan { first_plan }
import ./main { play }
import ./opening { open_ballot }
import ./people { lead }

test "in a ballot on widths, the twins aren't the two words with the same style"
    with scenarios, test_tabs {
  play(() => {
    var wanted = first_plan()
    (wanted.versions[0].settings.width, wanted.versions[2].settings.width) = (99, 101)
    lena = lead("lena")
    tab = lena.open_tab("/ballots/{open_ballot(lena, wanted)}")
    styles = [1, 2, 3, 4].map(it => tab.attribute(css("#figure-{it} .display svg"), "style"))
    expect styles.all(it => it == styles[0])
  })
}
