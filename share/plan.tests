fn problems_with(words: Words, letter: Letter = :o) -> List<Text> {
  Plan {
    ..first_plan(),
    question: Question { title: "Which?", note: "", letter, words },
  }.problems()
}

test "each letter's usual words are ready for a ballot" (letter: Letter) {
  expect problems_with(usual_words(letter), letter).is_empty()
}

expect problems_with("  noon   commonhood ").is_empty()
expect problems_with("  ") == ["Enter at least one test word."]
expect problems_with("noon nine") == ["“nine” has no o in it."]
expect problems_with("commonplace") == ["“commonplace” is over 10 letters long."]

expect problems_with("Noon zoo")
  == ["The page can't draw the N in “Noon”.", "The page can't draw the z in “zoo”."]

test "no two versions share a label or their settings" {
  var plan = first_plan()
  plan.versions.push(Version { id: 4, label: " HOUSE", settings: Settings { overshoot: 0 } })
  expect plan.problems() == [
    "Versions 2 and 4 have the same label.",
    "Versions 1 and 4 are identical. Move a slider on one.",
  ]
}

test "labels that differ only in their spaces are the same label" {
  var plan = first_plan()
  plan.versions[0].label = "Very round"
  plan.versions[1].label = each("Very  round", "Very\u{a0}round", "Very\tround")
  plan.versions[2].label = "Veryround"
  expect plan.problems() == ["Versions 1 and 2 have the same label."]
}

test "no two versions share an id, which the bench tells them apart by" {
  version = first_plan().versions[0]
  expect Versions.of([version, version]) is none
}
