// Ballots whose versions are A, B, C and so on, and whose twin is A, so that a test can say exactly
// how each member ranked them. A ranking such as "BA*C" is best first, and * is A's duplicate.
import json
import server/scenarios { TestClient, stored_rows }
import ../../share/plan { Sheet, Sizes }
import ../closing
import ../seal { Seal }
import ./accounts { id_of, joined, lead, signed_in }
import ./ballot_calls { casting, open_ballot }
import ./samples { plan_with, ranked }

pub fn on_disk(table: Str, number: Int) -> json.Doc {
  row = stored_rows(table).first_where(it => it.key == "{number}") else never
  json.parse(row.value) catch _ { panic("a stored row is JSON") }
}

// Nobody can be told which twin is counted, so this reads the server's disk.
fn seal_on_disk(number: Int) -> Seal {
  stored = on_disk("seals", number)
  Seal {
    versions: plan_with(stored.at("row").at("versions").items().count()).versions,
    twin: stored.at("row").at("twin").as_int() else never,
    seed: stored.at("row").at("seed").as_text() else never,
  }
}

// Opens ballots until A is the twin, and returns that one's number.
pub fn open_lettered(designer: TestClient, version_count: Size, sizes: Sizes = :together) -> Int {
  var wanted = plan_with(version_count)
  wanted.question.sizes = sizes
  for i, edit version in wanted.versions { version.label = "ABCDEF"[i..i + 1] }
  loop {
    number = open_ballot(designer, wanted)
    if seal_on_disk(number).twin == 0 { return number }
  }
}

pub fn vote_by_letters(name: Str, number: Int, letters: Str, sheet: Sheet = :both) {
  shown = seal_on_disk(number).shuffle(sheet, id_of(signed_in("admin"), name))
  ranking = ranked(letters).map(it => (shown.find(it) else never) + 1)
  signed_in(name).send(casting(number, ranking, sheet: sheet))
}

// Lena opens a ballot, and voter0 casts the first ranking, voter1 the next, and so on. An empty one
// isn't cast. If there are some for Display, the others are for Text. Returns the ballot's number.
pub fn voted(rankings: [Text], on_display: [Text] = []) -> Int {
  for i in 0..max(rankings.size, on_display.size) { _ = joined("voter{i}") }
  (sizes, first_sheet) = if on_display.is_empty() {
    (Sizes.together, Sheet.both)
  } else {
    (Sizes.apart, Sheet.text)
  }

  number = open_lettered(lead("lena"), rankings[0].size - 1, sizes)
  for (sheet, cast) in [(first_sheet, rankings), (Sheet.display, on_display)] {
    for i, letters in cast {
      if not letters.is_empty() { vote_by_letters("voter{i}", number, letters, sheet) }
    }
  }

  number
}

// The same, and then Lena closes it.
pub fn held(rankings: [Text], on_display: [Text] = []) -> Int {
  number = voted(rankings, on_display)
  signed_in("lena").send(Server.closing.close(number))
  number
}
