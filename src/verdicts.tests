// Whole ballots whose versions are A, B and C. A ranking is best first, and * is A's duplicate.
import json
import test_tabs { css }
import server/scenarios { TestClient, stored_rows }
import ../share/plan { Sheet, Sizes }
import ./closing
import ./helpers/accounts { id_of, joined, lead, signed_in }
import ./helpers/ballot_calls { casting, open_ballot }
import ./helpers/pages { result_in }
import ./helpers/samples { plan_with, ranked, times }
import ./main { play }
import ./seal { Seal }

fn on_disk(table: Str, number: Int) -> json.Doc {
  row = stored_rows(table).first_where(it => it.key == "{number}") else never
  json.parse(row.value) catch _ { panic("a stored row is JSON") }
}

// Nobody can be told which twin is counted, so this reads the server's disk.
fn seal_on_disk(number: Int) -> Seal {
  stored = on_disk("seals", number)
  Seal {
    versions: plan_with(stored.at("row").at("versions").items().count()).versions,
    twin: stored.at("row").at("twin").as_int() else never,
    seed: stored.at("row").at("seed").as_text() else never,
  }
}

// Opens ballots until A is the twin, and returns that one's number.
pub fn open_lettered(designer: TestClient, version_count: Size, sizes: Sizes = :together) -> Int {
  var wanted = plan_with(version_count)
  wanted.question.sizes = sizes
  for i, edit version in wanted.versions { version.label = "ABCDEF"[i..i + 1] }
  loop {
    number = open_ballot(designer, wanted)
    if seal_on_disk(number).twin == 0 { return number }
  }
}

pub fn vote(name: Str, number: Int, letters: Str, sheet: Sheet = :both) {
  shown = seal_on_disk(number).shuffle(sheet, id_of(signed_in("admin"), name))
  ranking = ranked(letters).map(it => (shown.find(it) else never) + 1)
  signed_in(name).send(casting(number, ranking, sheet: sheet))
}

// Holds a ballot with a new member for each ranking, and returns its number.
fn held(rankings: [Text]) -> Int {
  for i in 0..rankings.size { _ = joined("voter{i}") }
  lena = lead("lena")
  number = open_lettered(lena, rankings[0].size - 1)
  for i, letters in rankings { vote("voter{i}", number, letters) }
  lena.send(Server.closing.close(number))
  number
}

test "a lead that equals the gap wins, and that's saved where no release can rejudge it"
    with scenarios, test_tabs {
  play(() => {
    number = held(times(4, "AB*"))
    expect result_in(signed_in("lena").open_tab("/ballots/{number}"))
      == "A wins | 1.00 | 1.00 | A 1.00 | B 2.00"
    expect on_disk("ballots", number)
        .at("outcome")
        .at("counted")
        .at("both")
        .at("ruling")
        .at("verdict")
        .as_text()
      == "clear"
  })
}

test "three voters get no result and no totals" with scenarios, test_tabs {
  play(() => {
    number = held(times(3, "A*B"))
    tab = signed_in("lena").open_tab("/ballots/{number}")
    expect result_in(tab) == "No result" and tab.has_text(css("#verdict"), "Fewer than 4 members")
    expect on_disk("ballots", number).at("outcome").at("counted").json() == "\{}"
  })
}

test "with two versions, a win takes a margin that beats guessing" with scenarios, test_tabs {
  set_time_limit(5m)
  (for_a, for_b, shown, needed) = each(
    (4, 0, "A wins | 1.00 | 0.00 | A 1.00 | B 2.00", "4 of 4"),
    (6, 1, "A wins | 0.71 | 0.00 | A 1.14 | B 1.86", "6 of 7"),
    (9, 3, "A wins | 0.50 | 0.00 | A 1.25 | B 1.75", "9 of 12"),
    (4, 1, "Could be luck | 0.60 | 0.00 | A 1.20 | B Could be luck 1.80", "5 of 5"),
    (5, 1, "Could be luck | 0.67 | 0.00 | A 1.17 | B Could be luck 1.83", "6 of 6"),
    (8, 4, "Could be luck | 0.33 | 0.00 | A 1.33 | B Could be luck 1.67", "9 of 12"),
    (2, 2, "Too close to see | 0.00 | 0.00 | A 1.50 | B Too close to see 1.50", "4 of 4"),
  )

  play(() => {
    number = held(times(for_a, "A*B") + times(for_b, "B*A"))
    tab = signed_in("lena").open_tab("/ballots/{number}")
    expect result_in(tab) == shown
    expect tab.is_visible("To beat guessing, {needed} voters had to prefer A to each rival.")

    // Only a win is said to have a winner.
    has_winner = shown.starts_with("A wins")
    expect tab.screen().lower_ascii().contains("winner") == has_winner
    expect tab.texts(css("#verdict dt"))[0]
      == (if has_winner { "Winner's lead" } else { "First place's lead" })
    expect tab.has_text(
      css("#standings figcaption"),
      if has_winner { "measured from the winner." } else { "measured from first place." },
    )

    tab.click("Ballots")
    expect tab.texts(css("#closed .badge")) == [shown.cut_text(" | ").0]
  })
}

test "first place has to beat guessing against every rival, and not just the runner-up"
    with scenarios, test_tabs {
  play(() => {
    number = held(times(5, "A*BC") + times(2, "CA*B"))
    tab = signed_in("lena").open_tab("/ballots/{number}")
    expect result_in(tab) == "Could be luck | 1.00 | 0.00 | A 1.29 | B 2.29 | C Could be luck 2.43"
    expect tab.texts(css("#verdict .finding > p")) == [
      "A came first, but too few voters preferred it to C to rule out guessing.",
      "To beat guessing, 6 of 7 voters had to prefer A to each rival.",
    ]
  })
}

test "a lead that fails both tests is too close to see" with scenarios, test_tabs {
  play(() => {
    number = held(times(4, "AB*") + times(1, "*BA"))
    expect result_in(signed_in("lena").open_tab("/ballots/{number}"))
      == "Too close to see | 0.60 | 1.00 | A 1.20 | B Too close to see 1.80"
  })
}
