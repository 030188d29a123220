// What a closed ballot with one ranking shows. Those with a ranking for each size are in
// results_by_size.tests. The count is also tested with no server, beside its code.
import random
import tasks
import test_tabs { BrowserTab, css }
import server/scenarios { TestClient, becomes_true, kill, start }
import ../share/design { Version }
import ../share/plan { first_plan }
import ./ballot { Counted }
import ./ballots
import ./closing
import ./counting { Tally }
import ./helpers/accounts { id_of, joined, lead, signed_in }
import ./helpers/ballot_calls { cast_by, casting, open_ballot, overshoots, vote_by_eye }
import ./helpers/lettered { held, on_disk }
import ./helpers/pages { page_of, result_in }
import ./helpers/samples { VersionCount, plan_with, times }
import ./main { play }
import ./people
import ./voting

// The count of Flat, House and Generous.
fn count_from(place_totals: List<Int>, gap_total: Int) -> Count {
  seal = Seal { versions: first_plan().versions, twin: 0, seed: "seed" }
  tally = Tally { voters: 5, place_totals, gap_total }
  var outcome = Outcome { closed_at: Moment.epoch(), seal, counted: Map() }
  outcome.counted[:both] = Counted {
    tally,
    ruling: judging.rule(tally, [], must_beat_guessing: false),
  }

  count_of(outcome, :both) else never
}

expect count_from([13, 10, 7], 2).lead_total == 3
expect count_from([12, 9, 9], 0).lead_total == 0

// A question mark is for "too close to see".
fn standings_from(place_totals: List<Int>, gap_total: Int) -> Text {
  count_from(place_totals, gap_total).standings
    .map(it => "{it.place} {it.label}{if it.mark is :too_close { "?" } else { "" }}")
    .join(", ")
}

test standings_from {
  [13, 10, 7], 3  => "1 Generous, 2 House, 3 Flat"
  [13, 10, 7], 6  => "1 Generous, 2 House?, 3 Flat"
  [13, 10, 7], 7  => "1 Generous, 2 House?, 3 Flat?"
  [12, 9, 9], 0   => "1 House, 1 Generous?, 3 Flat"
  [12, 6, 12], 0  => "1 House, 2 Flat, 2 Generous"
  [10, 10, 10], 0 => "1 Flat, 1 House?, 1 Generous?"
}

fn rows(tab: BrowserTab) -> List<Text> {
  tab.texts(css("#standings tbody td")).chunks(6).map(cells => cells.join(" | "))
}

fn measures(tab: BrowserTab) -> List<Text> { tab.texts(css("#verdict .amount b")) }

test "sharp eyes give a clear winner, from each member's last ranking" with scenarios, test_tabs {
  play(() => {
    (lena, ann, bo, cy) = (lead("lena"), joined("ann"), joined("bo"), joined("cy"))
    others = List.filled_by(6, i => joined("voter{i}"))
    tab = ann.open_tab("/ballots/{open_ballot(lena)}")
    vote_by_eye(ann, 1, [0, 22, 10])
    vote_by_eye(ann, 1, [10, 22, 0])
    vote_by_eye(lena, 1, [22, 10, 0])
    vote_by_eye(bo, 1, [10, 0, 22])
    for voter in others + [cy] { vote_by_eye(voter, 1, [10, 22, 0]) }
    lena.send(casting(open_ballot(lena), [1, 2, 3, 4]))
    expect lena.send(Server.results.report(1)) is none

    admin = signed_in("admin")
    admin.send(Server.people.set_disabled(id_of(admin, "cy"), true))
    lena.send(Server.closing.close(1))
    expect becomes_true(15s, () => tab.is_visible("House wins"))
    expect measures(tab) == ["0.90", "0.00"]
    expect tab.texts(css("#verdict text")) == ["554 units", "+10"]
    expect rows(tab) == [
      "House | 1st | 10 | 100% | 0 | 1.10",
      "Generous | 2nd | 22 | 100% | 0 | 2.00",
      "Flat | 3rd | 0 | 100% | 0 | 2.90",
    ]
    expect tab.attribute(css("tr:last-child .mark"), "style") == "left: 95%;"
    expect tab.has_text(css("#my-gap"), "side by side")

    report_before = ann.send(Server.results.report(1))
    kill()
    start([])
    expect ann.send(Server.results.report(1)) == report_before
    expect ann.open_tab("/").texts(css("#closed .badge")) == ["House wins"]
  })
}

test "a new draft, as it comes, has a winner when all four agree, however its table is sorted"
    with scenarios, test_tabs {
  play(() => {
    admin = signed_in("admin")
    voters = [copy admin, joined("ann"), joined("bo"), joined("cy")]
    tab = admin.open_tab("/")
    for button in ["New ballot", "Save and open…", "Open the ballot"] { tab.click(button) }
    for voter in voters { vote_by_eye(voter, 1, [22, 10, 0]) }
    for button in ["Close the ballot…", "Close it"] { tab.click(button) }
    expect result_in(tab) == "Generous wins | 1.00 | 0.00 | Generous 1.00 | House 2.00 | Flat 3.00"

    anns = page_of("ann", 1)
    anns.click(css("#standings th button", showing: "Overshoot"))
    expect rows(anns) == [
      "Flat | 3rd | 0 | 100% | 0 | 3.00",
      "House | 2nd | 10 | 100% | 0 | 2.00",
      "Generous | 1st | 22 | 100% | 0 | 1.00",
    ]
    expect anns.texts(css("#verdict h2")) == ["Generous wins"]
  })
}

table label_of(overshoot: Int) -> Str {
  0    => "Flat"
  10   => "House"
  else => "Generous"
}

// Returns the overshoots of the twins, and then of the other two versions.
fn twin_and_others(member: TestClient) -> (Int, Int, Int) {
  twin = overshoots(member, 1).sum() - 32
  others = [0, 10, 22].filter(it => it != twin)
  (twin, others[0], others[1])
}

// Nobody can know which twin is counted, so the expected places come from the unmasked figures.
test "a lead that's smaller than the twins' gap is too close to see" with scenarios, test_tabs {
  play(() => {
    (lena, voters) = (lead("lena"), ["ann", "bo", "cy", "di"].map(name => joined(name)))
    _ = open_ballot(lena)
    (twin, a, b) = twin_and_others(lena)
    vote_by_eye(lena, 1, [twin, a, b, twin])
    for voter in voters[..2] { vote_by_eye(voter, 1, [a, b, twin, twin]) }
    for voter in voters[2..] { vote_by_eye(voter, 1, [b, a, twin, twin]) }
    lena.send(Server.closing.close(1))

    tab = lena.open_tab("/ballots/1")
    expect tab.texts(css("#verdict h2")) == ["Too close to see"]
      and measures(tab) == ["0.20", "0.40"]
    expect tab.has_text(
      css("#verdict"),
      "{label_of(a)} came first, but its lead over {label_of(b)} is smaller",
    )
    expect tab.has_text(css("#verdict"), "{label_of(twin)} appeared twice.")
    expect rows(tab).map(it => it.contains("Too close to see")) == [false, true, false]

    is_top_twin_counted =
      tab.texts(css(".tags")).any(it => it.contains("1st") and it.contains("counted"))
    expect tab.texts(css(".average")).join(" ")
      == (if is_top_twin_counted { "1.60 1.80 2.60" } else { "1.40 1.60 3.00" })
    expect (tab.attribute(css("tr:last-child .band"), "style") else "").contains("width: 20%")
  })
}

test "a tie for first is too close to see, even if the twins were never apart"
    with scenarios, test_tabs {
  play(() => {
    (lena, voters) = (lead("lena"), ["ann", "bo", "cy", "di"].map(name => joined(name)))
    _ = open_ballot(lena)
    for voter in voters[..2] { vote_by_eye(voter, 1, [22, 10, 0]) }
    for voter in voters[2..] { vote_by_eye(voter, 1, [10, 22, 0]) }
    lena.send(Server.closing.close(1))
    tab = lena.open_tab("/ballots/1")
    expect tab.texts(css("#verdict h2")) == ["Too close to see"]
    expect tab.is_visible("House and Generous tied for first.")
    expect tab.texts(css("td:nth-child(2)")) == ["1st", "1st", "3rd"]
    expect tab.is_visible("You didn't vote in this ballot.")
  })
}

test "two rankings aren't counted, but each member sees their own figures unmasked"
    with scenarios, test_tabs {
  play(() => {
    (lena, ann) = (lead("lena"), joined("ann"))
    _ = open_ballot(lena)
    (twin, a, b) = twin_and_others(ann)
    vote_by_eye(lena, 1, [twin, twin, b, a])
    vote_by_eye(ann, 1, [a, twin, b, twin])
    lena.send(Server.closing.close(1))
    expect lena.send(Server.results.report(1)) is some(shown) and shown.sheets[0].count is none

    (tab, ranking) = (ann.open_tab("/ballots/1"), cast_by(ann, 1))
    expect tab.is_visible("No result") and tab.has_text(css("#my-gap"), "You put 1 figure between")
    expect tab.texts(css("#unmasked b")) == overshoots(ann, 1).map(it => Text(label_of(it)))
    places = tab.texts(css(".my-place"))
    expect ranking.map(figure => places[figure - 1])
      == ["Your 1st", "Your 2nd", "Your 3rd", "Your 4th"]
    expect tab.texts(css(".tags")).map(it => it.contains("Twin"))
      == overshoots(ann, 1).map(it => it == twin)
  })
}

test "a ranking that races the closing is either counted or refused" with scenarios {
  play(() => {
    (lena, voters) = (lead("lena"), ["ann", "bo", "cy", "di"].map(name => joined(name)))
    racers = [joined("flo"), copy lena, joined("ed")]
    _ = open_ballot(lena)
    for voter in voters { voter.send(casting(1, [1, 2, 3, 4])) }
    simulate(only: [], () => {
      replies = tasks.map_index(
        3,
        i => racers[i].post_call(
          if i == 1 { Server.closing.close(1) } else { casting(1, [1, 2, 3, 4]) }
        ),
      )
      late_voters = replies.count(reply => reply.status() == 200) - 1
      expect lena.send(Server.results.report(1))?.sheets[0].count?.voters == 4 + late_voters
    })
  })
}

test "a second ballot, on six widths and spacings of the e" with scenarios, test_tabs {
  play(() => {
    var wanted = first_plan()
    (wanted.question.letter, wanted.question.words) = (:e, "needle")
    wanted.versions = [0, 1, 2, 3, 4, 5].map(i => Version {
      id: i,
      label: "Cut {i}",
      settings: Settings { width: 80 + 8 * i, spacing: 10 * i - 20 },
    })

    (lena, voters) = (lead("lena"), ["ann", "bo", "cy", "di"].map(name => joined(name)))
    expect (open_ballot(lena), open_ballot(lena, wanted)) == (1, 2)
    for member in voters {
      widths = member.send(Server.voting.figures(2))[:both].map(it => it.set("e").width / it.scale)
      expect Set.of(widths) == Set.of([404, 460, 516, 572, 628, 684])
      widest_first = [1, 2, 3, 4, 5, 6, 7].sorted_by(figure => -widths[figure - 1])
      member.send(casting(2, widest_first))
    }

    tab = lena.open_tab("/ballots/2")
    tab.click("Close the ballot…")
    expect tab.is_visible("Voting ends, and everyone sees the labels and the result.")
    tab.click("Close it")
    expect tab.is_visible("Cut 5 wins") and measures(tab) == ["1.00", "0.00"]
    expect tab.texts(css("#verdict text")) == ["684 units", "+10"]
    expect rows(tab)[0] == "Cut 5 | 1st | 10 | 120% | +30 | 1.00"
    expect rows(tab)[5] == "Cut 0 | 6th | 10 | 80% | −20 | 6.00"
  })
}

// The model knows only what the members measured, and which twin each is told was struck out.
test "a result agrees with a count of the drawings that were ranked" (
  seed: u64,
  version_count: VersionCount,
) with scenarios {
  set_time_limit(120s)
  play(() => {
    var rng = random.new(seed)
    lena = lead("lena")
    voters = [joined("ann"), joined("bo"), joined("cy"), copy lena]
    _ = open_ballot(lena, plan_with(version_count))

    var papers = List<(List<Int>, List<Int>)>()
    for voter in voters {
      var ranking = List.filled_by(version_count + 1, i => i + 1)
      rng.shuffle(edit ranking)
      papers.push((overshoots(voter, 1), ranking))
      voter.send(casting(1, ranking))
    }

    lena.send(Server.closing.close(1))
    var totals = List.filled(version_count, 0), gap_total = 0
    for i, (measured, ranking) in papers {
      told = voters[i].send(Server.results.report(1)) else never
      struck = told.sheets[0].figures.find_where(it => it.appearance is :duplicate) else never
      for above, figure in ranking.filter(it => it != struck + 1) {
        totals[measured[figure - 1]] += above + 1
      }

      marks = ranking
        .map(figure => if measured[figure - 1] == measured[struck] { "T" } else { "." })
        .join("")
      [_, between, _] = marks.split('T').list() else panic("exactly two figures are twins")
      expect told.sheets[0].my_gap == between.size and told.twin_label == "Cut {measured[struck]}"
      gap_total += between.size
    }

    count = lena.send(Server.ballots.summary(1)).sheets[0].count else never
    expect count.voters == 4 and count.gap_total == gap_total
    expect count.standings.sorted_by(it => it.label).map(it => it.place_total) == totals
  })
}

// ## Each verdict, from rankings that are spelled out

test "a lead that equals the gap wins, and that's saved where no release can rejudge it"
    with scenarios, test_tabs {
  play(() => {
    number = held(times(4, "AB*"))
    expect result_in(page_of("lena", number)) == "A wins | 1.00 | 1.00 | A 1.00 | B 2.00"
    expect on_disk("ballots", number)
        .at("outcome")
        .at("counted")
        .at("both")
        .at("ruling")
        .at("verdict")
        .as_text()
      == "clear"
  })
}

test "three voters get no result and no totals" with scenarios, test_tabs {
  play(() => {
    number = held(times(3, "A*B"))
    tab = page_of("lena", number)
    expect result_in(tab) == "No result" and tab.has_text(css("#verdict"), "Fewer than 4 members")
    expect on_disk("ballots", number).at("outcome").at("counted").json() == "\{}"
  })
}

test "with two versions, a win takes a margin that beats guessing" with scenarios, test_tabs {
  set_time_limit(5m)
  (for_a, for_b, shown, needed) = each(
    (4, 0, "A wins | 1.00 | 0.00 | A 1.00 | B 2.00", "4 of 4"),
    (6, 1, "A wins | 0.71 | 0.00 | A 1.14 | B 1.86", "6 of 7"),
    (9, 3, "A wins | 0.50 | 0.00 | A 1.25 | B 1.75", "9 of 12"),
    (4, 1, "Could be luck | 0.60 | 0.00 | A 1.20 | B Could be luck 1.80", "5 of 5"),
    (5, 1, "Could be luck | 0.67 | 0.00 | A 1.17 | B Could be luck 1.83", "6 of 6"),
    (8, 4, "Could be luck | 0.33 | 0.00 | A 1.33 | B Could be luck 1.67", "9 of 12"),
    (2, 2, "Too close to see | 0.00 | 0.00 | A 1.50 | B Too close to see 1.50", "4 of 4"),
  )

  play(() => {
    number = held(times(for_a, "A*B") + times(for_b, "B*A"))
    tab = page_of("lena", number)
    expect result_in(tab) == shown
    expect tab.is_visible("To beat guessing, {needed} voters had to prefer A to each rival.")

    // Only a win is said to have a winner.
    has_winner = shown.starts_with("A wins")
    expect tab.screen().lower_ascii().contains("winner") == has_winner
    expect tab.texts(css("#verdict dt"))[0]
      == (if has_winner { "Winner's lead" } else { "First place's lead" })
    expect tab.has_text(
      css("#standings figcaption"),
      if has_winner { "measured from the winner." } else { "measured from first place." },
    )

    tab.click("Ballots")
    expect tab.texts(css("#closed .badge")) == [shown.cut_text(" | ").0]
  })
}

test "first place has to beat guessing against every rival, and not just the runner-up"
    with scenarios, test_tabs {
  play(() => {
    number = held(times(5, "A*BC") + times(2, "CA*B"))
    tab = page_of("lena", number)
    expect result_in(tab) == "Could be luck | 1.00 | 0.00 | A 1.29 | B 2.29 | C Could be luck 2.43"
    expect tab.texts(css("#verdict .finding > p")) == [
      "A came first, but too few voters preferred it to C to rule out guessing.",
      "To beat guessing, 6 of 7 voters had to prefer A to each rival.",
    ]
  })
}

test "a lead that fails both tests is too close to see" with scenarios, test_tabs {
  play(() => {
    number = held(times(4, "AB*") + times(1, "*BA"))
    expect result_in(page_of("lena", number))
      == "Too close to see | 0.60 | 1.00 | A 1.20 | B Too close to see 1.80"
  })
}

// All five prefer A to C in the first, and B to C in the second.
test "in a tie for first, the rest are measured against the version that's earlier in the draft"
    with scenarios, test_tabs {
  (rankings, last_row) = each(
    (times(3, "BA*C") + ["A*BC", "A*CB"], "C 2.80"),
    (times(3, "A*BC") + ["BA*C", "BCA*"], "C Could be luck 2.80"),
  )

  play(() => {
    tab = page_of("lena", held(rankings))
    expect result_in(tab)
      == "Too close to see | 0.00 | 0.00 | A 1.60 | B Too close to see 1.60 | {last_row}"
    expect tab.is_visible("A and B tied for first.")
  })
}
