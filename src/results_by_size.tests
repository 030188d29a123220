// What a closed ballot shows if it has a ranking for each size.
import random
import test_tabs { BrowserTab, css }
import server/scenarios { wait }
import ../share/plan { Sheet }
import ./ballots
import ./closing
import ./helpers/accounts { joined, lead, signed_in }
import ./helpers/ballot_calls { casting, open_ballot, overshoots }
import ./helpers/lettered { held, voted }
import ./helpers/pages { page_of, result_in }
import ./helpers/samples { VersionCount, by_size, plan_with, times }
import ./main { play }
import ./results

// The list of ballots has to give the same one.
fn headline_in(tab: BrowserTab) -> Text {
  shown = tab.texts(css("#headline h2"))
  expect signed_in("lena").open_tab("/").texts(css("#closed .badge")) == shown
  shown[0]
}

fn unbeaten_in(tab: BrowserTab) -> Text {
  tab.texts(css("#unbeaten h3, #unbeaten li, #unbeaten b")).join(": ")
}

fn totals(number: Int) -> List<Text> {
  signed_in("lena").send(Server.ballots.summary(number)).sheets.map(sheet => {
    count = sheet.count else return ""
    count.standings.map(it => "{it.label} {it.place_total}").join(", ")
  })
}

test "one version may win both sizes, or each its own, and Text's count is the same"
    with scenarios, test_tabs {
  (on_display, display_totals, headline, unbeaten) = each(
    ("A*BC", "A 5, B 10, C 15", "A wins at both sizes", "Not beaten at either size: A"),
    (
      "CBA*",
      "C 5, B 10, A 15",
      "Text: A wins · Display: C wins",
      "No version holds up at both sizes",
    ),
  )

  play(() => {
    number = held(times(5, "A*BC"), times(5, on_display))
    tab = page_of("lena", number)
    expect totals(number) == ["A 5, B 10, C 15", display_totals] and headline_in(tab) == headline
    expect result_in(tab, :text) == "A wins | 1.00 | 0.00 | A 1.00 | B 2.00 | C 3.00"
    expect unbeaten_in(tab) == unbeaten
    tab.click("Draft another round")
    expect tab.is_checked("A ranking for each size")
  })
}

test "each size has to beat guessing among its own voters" with scenarios, test_tabs {
  play(() => {
    number = held(times(3, "A*BC") + times(2, "BA*C"), times(6, "BA*C") + times(1, "A*BC"))
    tab = page_of("lena", number)
    expect totals(number) == ["A 7, B 8, C 15", "B 8, A 13, C 21"]
    expect result_in(tab, :text)
      == "Could be luck | 0.20 | 0.00 | A 1.40 | B Could be luck 1.60 | C 3.00"
    expect result_in(tab, :display) == "B wins | 0.71 | 0.00 | B 1.14 | A 1.86 | C 3.00"
    expect tab.has_text(css("#text-needed"), "5 of 5")
      and tab.has_text(css("#display-needed"), "6 of 7")
    expect headline_in(tab) == "Text: Could be luck · Display: B wins"
    expect unbeaten_in(tab) == "Not beaten at either size: B"
  })
}

test "it could be luck at both sizes, even if one version comes first at both"
    with scenarios, test_tabs {
  (more, fewer) = each(("BA*C", "A*BC"), ("A*BC", "BA*C"))
  play(() => {
    number = held(times(3, "A*BC") + times(2, "BA*C"), times(3, more) + times(2, fewer))
    tab = page_of("lena", number)
    expect headline_in(tab) == "Text: Could be luck · Display: Could be luck"
    expect unbeaten_in(tab) == "Not beaten at either size: A: B"
  })
}

test "each size has its own gap, and each member is told theirs" with scenarios, test_tabs {
  play(() => {
    number = held(times(4, "AB*") + times(1, "*BA"), times(5, "BA*"))
    tab = page_of("lena", number)
    expect result_in(tab, :text)
      == "Too close to see | 0.60 | 1.00 | A 1.20 | B Too close to see 1.80"
    expect result_in(tab, :display) == "B wins | 1.00 | 0.00 | B 1.00 | A 2.00"
    expect headline_in(tab) == "Text: Too close to see · Display: B wins"
    expect unbeaten_in(tab) == "Not beaten at either size: B"
    expect ["text", "display"].map(
      it => tab.texts(css("#{it}-result"))[0].lower_ascii().contains("winner")
    ) == [false, true]

    for i in 0..4 {
      own = page_of("voter{i}", number)
      expect own.has_text(css("#text-my-gap"), "You put 1 figure between the twins.")
      expect own.has_text(css("#display-my-gap"), "side by side")
    }
  })
}

test "the versions that aren't beaten are in the draft's order, even if they're tied or behind"
    with scenarios, test_tabs {
  play(() => {
    number = held(times(3, "CBA*") + times(2, "BCA*"), times(2, "CBA*") + times(2, "BCA*"))
    expect unbeaten_in(page_of("lena", number)) == "Not beaten at either size: B: C"
  })
}

// The labels of the figures that a member placed, best first.
fn own_order(tab: BrowserTab, sheet: Str) -> Text {
  (places, labels) =
    (tab.texts(css("#{sheet}-unmasked .tags")), tab.texts(css("#{sheet}-unmasked b")))
  ["1st", "2nd", "3rd", "4th"]
    .filter_map(place => places.find_where(it => it.contains("Your {place}")))
    .map(at => labels[at])
    .join("")
}

test "a size with three voters has no result, and shows each of them only their own places"
    with scenarios, test_tabs {
  play(() => {
    number = voted(times(3, "A*BC"), times(4, "A*BC"))
    (ann, di) = (signed_in("voter0").open_tab("/"), signed_in("voter3").open_tab("/"))
    expect ann.texts(css("#open li:first-child .badge")) == ["You've voted"]
    expect di.texts(css("#open li:first-child .badge")) == ["Text needs your vote"]
    expect di.has_text(css("#open li:first-child"), "lena · Text: 3 voted · Display: 4 voted")

    tab = page_of("lena", number)
    tab.click("Close the ballot…")
    expect tab.has_text(css("dialog"), "Fewer than 4 members have voted on Text, so that size")
    tab.click("Close it")
    expect headline_in(tab) == "Text: No result · Display: A wins"
    expect result_in(tab, :text) == "No result" and totals(number) == ["", "A 4, B 8, C 12"]
    expect signed_in("voter0").send(Server.results.report(number)) is some(told)
      and told.sheets[0].count is none
      and told.unbeaten is none
    expect unbeaten_in(tab) == ""

    for member in [ann, di] { member.visit("/ballots/{number}") }
    expect (own_order(ann, "text"), own_order(ann, "display")) == ("AABC", "AABC")
    expect (own_order(di, "text"), own_order(di, "display")) == ("", "AABC")
    expect di.is_visible("You didn't vote on Text.")
    for (sheet, letter) in [(Sheet.text, "T"), (Sheet.display, "D")] {
      expect di.texts(css("#{sheet.name}-unmasked .figure-number"))
        == [1, 2, 3, 4].map(it => "{letter}{it}")
      expect di.texts(css("#{sheet.name}-unmasked b"))
        == overshoots(signed_in("voter3"), number, sheet).map(it => Text("ABC"[it..it + 1]))
    }
  })
}

test "three voters at each size are no result, though six have voted" with scenarios, test_tabs {
  play(() => {
    number = voted(times(3, "A*BC"), times(3, "") + times(3, "A*BC"))
    tab = page_of("lena", number)
    tab.click("Close the ballot…")
    expect tab.has_text(css("dialog"), "Fewer than 4 members have voted on each sheet")
    tab.click("Close it")
    expect headline_in(tab) == "No result" and totals(number) == ["", ""]
  })
}

test "the deadline closes both sheets, and counts each" with scenarios {
  play(() => {
    (lena, voters) = (lead("lena"), ["ann", "bo", "cy", "di"].map(name => joined(name)))
    _ = open_ballot(lena, by_size(), deadline: Clock.now() + 1h)
    for voter in voters { voter.send(casting(1, [1, 2, 3, 4], sheet: :text)) }
    for voter in voters + [copy lena] { voter.send(casting(1, [1, 2, 3, 4], sheet: :display)) }
    wait(61m)
    expect lena.send(Server.ballots.summary(1)).sheets.map(it => it.count?.voters) == [4, 5]
  })
}

// What the rules in NOTES.md make of these orders, each of which lists the versions, best first:
// their place totals, and whether each is beaten.
fn model(orders: [List<Int>], gap_total: Int) -> (List<Int>, List<Bool>) {
  places =
    List.filled_by(orders[0].size, version => orders.map(it => (it.find(version) else never) + 1))
  sums = places.map(it => Int(it.sum()))
  first = sums.find(sums.min() else never) else never
  beaten = List.filled_by(sums.size, version => {
    margin = List
      .filled_by(orders.size, i => if places[first][i] < places[version][i] { 1 } else { -1 })
      .sum()
    sums[version] > sums[first]
      and sums[version] - sums[first] >= gap_total
      and margin > 0
      and margin * margin >= 3 * orders.size
  })

  (sums, beaten)
}

// The model knows only what the members measured, and which twin each is told was struck out.
// Voters mostly share a taste at each size.
test "each size's result agrees with a count of the drawings that were ranked on its sheet" (
  seed: u64,
  version_count: VersionCount,
) with scenarios {
  set_time_limit(120s)
  play(() => {
    var rng = random.new(seed)
    lena = lead("lena")
    voters = [joined("ann"), joined("bo"), joined("cy"), copy lena, signed_in("admin")]
    _ = open_ballot(lena, by_size(plan_with(version_count)))

    var papers = List<(Int, Sheet, List<Int>, List<Int>)>()
    for sheet in [Sheet.text, Sheet.display] {
      taste = List.filled_by(version_count, _ => rng.below(100))
      for i, voter in voters {
        if rng.below(6) == 0 { continue }
        measured = overshoots(voter, 1, sheet)
        scores = measured.map(it => taste[it] + rng.below(30))
        ranking = List.filled_by(measured.size, at => Int(at) + 1).sorted_by(it => scores[it - 1])
        voter.send(casting(1, ranking, sheet: sheet))
        papers.push((i, sheet, measured, ranking))
      }
    }

    lena.send(Server.closing.close(1))
    told = voters.map(it => it.send(Server.results.report(1)) else never)
    var losses = List<List<Bool>>()
    for at, sheet in [Sheet.text, Sheet.display] {
      var orders = List<List<Int>>(), gap_total = 0
      for (i, cast_on, measured, ranking) in papers {
        if cast_on != sheet { continue }
        struck = told[i].sheets[at].figures.find_where(it => it.appearance is :duplicate) else never
        orders.push(ranking.filter(it => it != struck + 1).map(it => measured[it - 1]))
        seen = ranking.map(it => measured[it - 1])
        gap = (seen.find_last(measured[struck]) else never)
          - (seen.find(measured[struck]) else never)
          - 1
        expect told[i].sheets[at].my_gap == gap
        gap_total += gap
      }

      expect (told[0].sheets[at].count is none) == (orders.size < 4)
      count = told[0].sheets[at].count else continue
      (sums, beaten) = model(orders, gap_total)
      expect count.voters == orders.size and count.gap_total == gap_total
      expect count.standings.sorted_by(it => it.label).map(it => it.place_total) == sums
      losses.push(beaten)
    }

    if losses is [text, display] {
      standing = List.filled_by(version_count, i => i).filter(i => not text[i] and not display[i])
      expect told[0].unbeaten == standing.map(i => "Cut {i}")
    } else {
      expect told[0].unbeaten is none
    }
  })
}
