// Whole ballots whose versions are A, B and C. A ranking is best first, and * is A's duplicate.
import calls { Seen }
import json
import test_tabs { BrowserTab, css }
import server/scenarios { TestClient, stored_rows }
import ./account { joined, signed_in }
import ./closing
import ./counting { ranked }
import ./main { play }
import ./opening { open_ballot, plan_with }
import ./people { id_of, lead }
import ./seal { Seal }
import ./voting

fn on_disk(table: Str, number: Int) -> json.Doc {
  row = stored_rows(table).first_where(it => it.key == "{number}") else never
  json.parse(row.value) catch _ { panic("a stored row is JSON") }
}

// Nobody can be told which twin is counted, so this reads the server's disk.
fn seal_on_disk(number: Int) -> Seal {
  stored = on_disk("seals", number)
  Seal {
    versions: plan_with(stored.at("row").at("versions").items().count()).versions,
    twin: stored.at("row").at("twin").as_int() else never,
    seed: stored.at("row").at("seed").as_text() else never,
  }
}

// Opens ballots until A is the twin, and returns that one's number.
pub fn open_lettered(designer: TestClient, version_count: Size) -> Int {
  var wanted = plan_with(version_count)
  for i, edit version in wanted.versions { version.label = "ABCDEF"[i..i + 1] }
  loop {
    number = open_ballot(designer, wanted)
    if seal_on_disk(number).twin == 0 { return number }
  }
}

pub fn vote(name: Str, number: Int, letters: Str) {
  shown = seal_on_disk(number).shuffle(id_of(signed_in("admin"), name))
  ranking = ranked(letters).map(it => (shown.find(it) else never) + 1)
  signed_in(name).send(Server.voting.cast(number, ranking, Seen.of(List<Int>())))
}

// Holds a ballot with a new member for each ranking, and returns its number.
fn held(rankings: [Text]) -> Int {
  for i in 0..rankings.size { _ = joined("voter{i}") }
  lena = lead("lena")
  number = open_lettered(lena, rankings[0].size - 1)
  for i, letters in rankings { vote("voter{i}", number, letters) }
  lena.send(Server.closing.close(number))
  number
}

fn times(count: Size, letters: Str) -> List<Text> { List.filled(count, Text(letters)) }

// The verdict, the lead and the gap, and then each version's average place and any mark.
pub fn result_in(tab: BrowserTab) -> Text {
  cells = tab.texts(css("#standings tbody td")).chunks(6).map(it => "{it[0]} {it[5]}")
  (tab.texts(css("#verdict h2, #verdict .amount b")) + cells).join(" | ")
}

test "a lead that equals the gap wins, and that's saved where no release can rejudge it"
    with scenarios, test_tabs {
  play(() => {
    number = held(times(4, "AB*"))
    expect result_in(signed_in("lena").open_tab("/ballots/{number}"))
      == "A wins | 1.00 | 1.00 | A 1.00 | B 2.00"
    expect on_disk("ballots", number).at("outcome").at("ruling").at("verdict").as_text() == "clear"
  })
}

test "three voters get no result and no totals" with scenarios, test_tabs {
  play(() => {
    number = held(times(3, "A*B"))
    tab = signed_in("lena").open_tab("/ballots/{number}")
    expect result_in(tab) == "No result" and tab.has_text(css("#verdict"), "Fewer than 4 members")
    expect on_disk("ballots", number).at("outcome").at("tally").json() == "null"
  })
}
