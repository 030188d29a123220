// The results of ballots that have a ranking for each size, written as in verdicts.tests.
import test_tabs { BrowserTab, css }
import server/scenarios { wait }
import ../share/plan { Sheet }
import ./account { joined, signed_in }
import ./ballots
import ./closing
import ./main { play }
import ./opening { by_size, open_ballot }
import ./people { lead }
import ./results
import ./verdicts { open_lettered, result_in, times, vote }
import ./voting { casting, overshoots }

// Lena opens a ballot, and voter0 casts the first ranking of each sheet, and so on. An empty one
// isn't cast. Returns the ballot's number.
fn voted(on_text: [Text], on_display: [Text]) -> Int {
  for i in 0..max(on_text.size, on_display.size) { _ = joined("voter{i}") }
  number = open_lettered(lead("lena"), on_text[0].size - 1, :apart)
  for i, letters in on_text { vote("voter{i}", number, letters, :text) }
  for i, letters in on_display {
    if not letters.is_empty() { vote("voter{i}", number, letters, :display) }
  }

  number
}

fn held(on_text: [Text], on_display: [Text]) -> Int {
  number = voted(on_text, on_display)
  signed_in("lena").send(Server.closing.close(number))
  number
}

fn page_of(name: Str, number: Int) -> BrowserTab { signed_in(name).open_tab("/ballots/{number}") }

// The list of ballots has to give the same one.
fn headline_in(tab: BrowserTab) -> Text {
  shown = tab.texts(css("#headline h2"))
  expect signed_in("lena").open_tab("/").texts(css("#closed .badge")) == shown
  shown[0]
}

fn totals(number: Int) -> List<Text> {
  signed_in("lena").send(Server.ballots.summary(number)).sheets.map(sheet => {
    count = sheet.count else return ""
    count.standings.map(it => "{it.label} {it.place_total}").join(", ")
  })
}

test "one version may win both sizes, or each its own, and Text's count is the same"
    with scenarios, test_tabs {
  (on_display, display_totals, headline) = each(
    ("A*BC", "A 5, B 10, C 15", "A wins at both sizes"),
    ("CBA*", "C 5, B 10, A 15", "Text: A wins · Display: C wins"),
  )

  play(() => {
    number = held(times(5, "A*BC"), times(5, on_display))
    tab = page_of("lena", number)
    expect totals(number) == ["A 5, B 10, C 15", display_totals] and headline_in(tab) == headline
    expect result_in(tab, :text) == "A wins | 1.00 | 0.00 | A 1.00 | B 2.00 | C 3.00"
  })
}

test "each size has to beat guessing among its own voters" with scenarios, test_tabs {
  play(() => {
    number = held(times(3, "A*BC") + times(2, "BA*C"), times(6, "BA*C") + times(1, "A*BC"))
    tab = page_of("lena", number)
    expect totals(number) == ["A 7, B 8, C 15", "B 8, A 13, C 21"]
    expect result_in(tab, :text)
      == "Could be luck | 0.20 | 0.00 | A 1.40 | B Could be luck 1.60 | C 3.00"
    expect result_in(tab, :display) == "B wins | 0.71 | 0.00 | B 1.14 | A 1.86 | C 3.00"
    expect tab.has_text(css("#text-needed"), "5 of 5")
      and tab.has_text(css("#display-needed"), "6 of 7")
    expect headline_in(tab) == "Text: Could be luck · Display: B wins"
  })
}

test "it could be luck at both sizes, even if one version comes first at both"
    with scenarios, test_tabs {
  (more, fewer) = each(("BA*C", "A*BC"), ("A*BC", "BA*C"))
  play(() => {
    number = held(times(3, "A*BC") + times(2, "BA*C"), times(3, more) + times(2, fewer))
    tab = page_of("lena", number)
    expect headline_in(tab) == "Text: Could be luck · Display: Could be luck"
  })
}

test "each size has its own gap, and each member is told theirs" with scenarios, test_tabs {
  play(() => {
    number = held(times(4, "AB*") + times(1, "*BA"), times(5, "BA*"))
    tab = page_of("lena", number)
    expect result_in(tab, :text)
      == "Too close to see | 0.60 | 1.00 | A 1.20 | B Too close to see 1.80"
    expect result_in(tab, :display) == "B wins | 1.00 | 0.00 | B 1.00 | A 2.00"
    expect headline_in(tab) == "Text: Too close to see · Display: B wins"
    expect ["text", "display"].map(
      it => tab.texts(css("#{it}-result"))[0].lower_ascii().contains("winner")
    ) == [false, true]

    for i in 0..4 {
      own = page_of("voter{i}", number)
      expect own.has_text(css("#text-my-gap"), "You put 1 figure between the twins.")
      expect own.has_text(css("#display-my-gap"), "side by side")
    }
  })
}

// The labels of the figures that a member placed, best first.
fn own_order(tab: BrowserTab, sheet: Str) -> Text {
  (places, labels) =
    (tab.texts(css("#{sheet}-unmasked .tags")), tab.texts(css("#{sheet}-unmasked b")))
  ["1st", "2nd", "3rd", "4th"]
    .filter_map(place => places.find_where(it => it.contains("Your {place}")))
    .map(at => labels[at])
    .join("")
}

test "a size with three voters has no result, and shows each of them only their own places"
    with scenarios, test_tabs {
  play(() => {
    number = voted(times(3, "A*BC"), times(4, "A*BC"))
    (ann, di) = (signed_in("voter0").open_tab("/"), signed_in("voter3").open_tab("/"))
    expect ann.texts(css("#open li:first-child .badge")) == ["You've voted"]
    expect di.texts(css("#open li:first-child .badge")) == ["Text needs your vote"]
    expect di.has_text(css("#open li:first-child"), "lena · Text: 3 voted · Display: 4 voted")

    tab = page_of("lena", number)
    tab.click("Close the ballot…")
    expect tab.has_text(css("dialog"), "Fewer than 4 members have voted on Text, so that size")
    tab.click("Close it")
    expect headline_in(tab) == "Text: No result · Display: A wins"
    expect result_in(tab, :text) == "No result" and totals(number) == ["", "A 4, B 8, C 12"]
    expect signed_in("voter0").send(Server.results.report(number)) is some(told)
      and told.sheets[0].count is none

    for member in [ann, di] { member.visit("/ballots/{number}") }
    expect (own_order(ann, "text"), own_order(ann, "display")) == ("AABC", "AABC")
    expect (own_order(di, "text"), own_order(di, "display")) == ("", "AABC")
    expect di.is_visible("You didn't vote on Text.")
    for (sheet, letter) in [(Sheet.text, "T"), (Sheet.display, "D")] {
      expect di.texts(css("#{sheet.name}-unmasked .figure-number"))
        == [1, 2, 3, 4].map(it => "{letter}{it}")
      expect di.texts(css("#{sheet.name}-unmasked b"))
        == overshoots(signed_in("voter3"), number, sheet).map(it => Text("ABC"[it..it + 1]))
    }
  })
}

test "three voters at each size are no result, though six have voted" with scenarios, test_tabs {
  play(() => {
    number = voted(times(3, "A*BC"), times(3, "") + times(3, "A*BC"))
    tab = page_of("lena", number)
    tab.click("Close the ballot…")
    expect tab.has_text(css("dialog"), "Fewer than 4 members have voted on each sheet")
    tab.click("Close it")
    expect headline_in(tab) == "No result" and totals(number) == ["", ""]
  })
}

test "the deadline closes both sheets, and counts each" with scenarios {
  play(() => {
    (lena, voters) = (lead("lena"), ["ann", "bo", "cy", "di"].map(name => joined(name)))
    _ = open_ballot(lena, by_size(), deadline: Clock.now() + 1h)
    for voter in voters { voter.send(casting([1, 2, 3, 4], sheet: :text)) }
    for voter in voters + [copy lena] { voter.send(casting([1, 2, 3, 4], sheet: :display)) }
    wait(61m)
    expect lena.send(Server.ballots.summary(1)).sheets.map(it => it.count?.voters) == [4, 5]
  })
}
