import ./face { Face, ink_of }

fn problems_with(words: Words, letter: Letter = :o) -> List<Text> {
  Plan {
    ..first_plan(),
    question: Question { title: "Which?", note: "", letter, words },
  }.problems()
}

test "each letter's usual words are ready for a ballot" (letter: Letter) {
  expect problems_with(usual_words(letter), letter).is_empty()
}

expect problems_with("  noon   commonhood ").is_empty()
expect problems_with("  ") == ["Enter at least one test word."]
expect problems_with("noon nine") == ["“nine” has no o in it."]
expect problems_with("commonplace") == ["“commonplace” is over 10 letters long."]

expect problems_with("Noon zoo")
  == ["The page can't draw the N in “Noon”.", "The page can't draw the z in “zoo”."]

test "no two versions share a label or their settings" {
  var plan = first_plan()
  plan.versions.push(Version { id: 4, label: " HOUSE", settings: Settings { overshoot: 0 } })
  expect plan.problems() == [
    "Versions 2 and 4 have the same label.",
    "Versions 1 and 4 are identical. Move a slider on one.",
  ]
}

test "labels that differ only in their spaces are the same label" {
  var plan = first_plan()
  plan.versions[0].label = "Very round"
  plan.versions[1].label = each("Very  round", "Very\u{a0}round", "Very\tround")
  plan.versions[2].label = "Veryround"
  expect plan.problems() == ["Versions 1 and 2 have the same label."]
}

test "no two versions share an id, which the bench tells them apart by" {
  version = first_plan().versions[0]
  expect Versions.of([version, version]) is none
}

test "each set of versions that would look alike on Display has a problem of its own" {
  versions = List.filled_by(6, i => Version {
    id: i,
    label: "Cut {i}",
    settings: Settings { width: 100 + i % 3, spacing: if i == 5 { 2 } else { i } },
  })

  question = Question { ..first_plan().question, words: "o", sizes: :apart }
  expect Plan { question, versions }.problems().map(it => Text(it.cut_text(" in spacing").0)) == [
    "Versions 3 and 6 are identical. Move a slider on one.",
    "Versions 1 and 4 differ only",
    "Versions 2 and 5 differ only",
  ]
}

// ## Only the twins are alike

// The edges of each letter's ink, from where the first begins. Nobody can see the space around
// them.
fn picture(face: Face, text: Str) -> List<(Int, Int, Int, Int)> {
  inks = face.set(text).glyphs.map(it => (it.x, ink_of(it.path)))
  start = inks[0].1.left
  inks.map(((x, ink)) => (x + ink.left - start, ink.bottom, x + ink.right - start, ink.top))
}

// Display shows one word at a time, and the other sheets also run them together.
fn shown_on(sheet: Sheet, words: Str) -> List<Text> {
  if sheet is :display { split_words(words) } else { ["{words} {words}"] }
}

// Each slider has two positions, so that versions often share some.
data Nudges { overshoot: Bool, width: Bool, spacing: Bool }
type Spelling = alone | doubled | before_l | after_i
type Spellings = List<Spelling> where 1 <= it.size <= 2
type Cuts = List<Nudges> where 2 <= it.size <= 4

table spell(spelling: Spelling, letter: Letter) -> Text {
  :alone    | _ => letter.name
  :doubled  | _ => letter.name.repeat(2)
  :before_l | _ => "{letter.name}l"
  :after_i  | _ => "i{letter.name}"
}

test "a plan can open exactly when no two of its versions look alike on any sheet" (
  letter: Letter,
  spellings: Spellings,
  cuts: Cuts,
) {
  words = spellings.map(it => spell(it, letter)).join("  ")
  question = Question { title: "Which?", note: "", letter, words, sizes: each(:together, :apart) }
  versions = List.filled_by(cuts.size, i => Version {
    id: i,
    label: "Cut {i}",
    settings: Settings {
      overshoot: if cuts[i].overshoot { 11 } else { 10 },
      width: if cuts[i].width { 101 } else { 100 },
      spacing: if cuts[i].spacing { 1 } else { 0 },
    },
  })

  all_differ = question.sheets().all(sheet => {
    figures = versions.map(
      it => shown_on(sheet, words).map(text => picture(Face(letter, it.settings), text))
    )
    Set.of(figures).size == versions.size
  })

  expect Plan { question, versions }.problems().is_empty() == all_differ
}
