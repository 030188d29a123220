// A ballot as its lead designer plans it.
import json { Json }
import unicode
import ./design { Letter, Settings, Version }
import ./letters { alphabet }

pub const min_versions = 2
pub const max_versions = 6

// With fewer rankings than this, the totals would often give them away. They still can with more.
pub const quorum = 4

pub type Title = Text
  where not it.is_blank() and it.char_count() <= 100, "Enter a question of up to 100 characters."

pub type Note = Text where it.char_count() <= 500, "Keep the note to 500 characters."
pub type Words = Text where it.char_count() <= 60, "Keep the test words to 60 characters."

pub type Versions = List<Version>
  where min_versions <= it.size <= max_versions and have_own_ids(it),
    "A ballot needs two to six separate versions."

fn have_own_ids(versions: [Version]) -> Bool {
  versions.all(version => versions.count(other => other.id == version.id) == 1)
}

// A set of figures that a member ranks, named for the sizes that it shows.
pub type Sheet = both | text | display

// Whether members give one ranking for both sizes, or a ranking for each.
pub type Sizes = together | apart

// The part of a ballot that members see from the start.
pub data Question {
  title: Title,
  note: Note,
  letter: Letter,
  words: Words,
  sizes: Sizes = :together,
}

pub fn Question.sheets(self) -> List<Sheet> {
  match @sizes {
    :together => [:both]
    :apart => [:text, :display]
  }
}

pub data Plan { question: Question, versions: Versions }

// These are saved as they are, and all of their fields are the lead's to see and to set.
pub Question is Json
pub Plan is Json

// A new draft begins as a ballot that could be opened as it is.
pub fn first_plan() -> Plan {
  Plan {
    question: Question {
      title: "How far should the o overshoot?",
      note: "",
      letter: :o,
      words: usual_words(:o),
    },
    versions: [
      Version { id: 1, label: "Flat", settings: Settings { overshoot: 0 } },
      Version { id: 2, label: "House", settings: Settings {} },
      Version { id: 3, label: "Generous", settings: Settings { overshoot: 22 } },
    ],
  }
}

pub table usual_words(letter: Letter) -> Str {
  :o => "noon onion union moon"
  :c => "cocoa conic once ounce"
  :e => "none nine needle opened"
  :n => "noon onion union linen"
  :u => "union noun ounce humid"
}

pub fn split_words(words: Str) -> List<Text> {
  words.split(' ').list().filter(word => not word.is_empty()).map(word => Text(word))
}

// Why a plan can't be put to a ballot yet. An unfinished one can still be saved.
pub fn Plan.problems(self) -> List<Text> {
  word_problems(@question) + version_problems(@versions) + display_problems(@question, @versions)
}

const longest_word = 10

fn word_problems(question: Question) -> List<Text> {
  words = split_words(question.words)
  if words.is_empty() { return ["Enter at least one test word."] }
  words.filter_map(word => word_problem(word, question.letter))
}

fn word_problem(word: Str, on_trial: Letter) -> Text? {
  for letter in word.chars {
    if not alphabet.contains("{letter}") { return "The page can't draw the {letter} in “{word}”." }
  }

  if not word.contains(on_trial.name) { return "“{word}” has no {on_trial.name} in it." }
  if word.size > longest_word { return "“{word}” is over {longest_word} letters long." }
  none
}

// A page shows any run of spaces as one.
fn label_key(label: Str) -> Text { unicode.name_key(unicode.words(label).join(" ")) }

// A label for one more version, beside those that have these labels.
pub fn free_label(taken: [Text]) -> Text {
  claim every label in taken { label_key(label) != label_key(result) }

  var number: Int = taken.size + 1
  while taken.any(label => label_key(label) == label_key("Version {number}")) { number += 1 }
  "Version {number}"
}

fn version_problems(versions: [Version]) -> List<Text> {
  var problems = List<Text>()
  for i, version in versions {
    name = label_key(version.label)
    if versions[..i].find_where(it => label_key(it.label) == name) is some(earlier) {
      problems.push("Versions {earlier + 1} and {i + 1} have the same label.")
    }

    if versions[..i].find_where(it => it.settings == version.settings) is some(earlier) {
      problems.push("Versions {earlier + 1} and {i + 1} are identical. Move a slider on one.")
    }
  }

  problems
}

// Display shows one word at a time, and spacing can only be seen between letters.
fn display_problems(question: Question, versions: [Version]) -> List<Text> {
  has_long_word = split_words(question.words).any(word => word.char_count() >= 2)
  if question.sizes is :together or has_long_word { return [] }

  var by_shape = Map<Settings, List<Size>>()
  for i, version in versions {
    by_shape.get_or_insert(Settings { ..version.settings, spacing: 0 }, []).push(i)
  }

  var problems = List<Text>()
  for _, alike in by_shape {
    if alike.all(i => versions[i].settings == versions[alike[0]].settings) { continue }
    numbers = alike.map(i => "{i + 1}")
    last = numbers.size - 1
    problems.push(
      "Versions {numbers[..last].join(", ")} and {numbers[last]} differ only in spacing, which one letter can't show on Display. Add a longer test word, ideally as the first."
    )
  }

  problems
}
