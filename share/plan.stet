// A ballot as its lead designer plans it.
import ./design { Letter, Settings, Version }

pub const min_versions = 2
pub const max_versions = 6

pub type Title = Text
  where not it.is_blank() and it.char_count() <= 100, "Enter a question of up to 100 characters."

pub type Note = Text where it.char_count() <= 500, "Keep the note to 500 characters."
pub type Words = Text where it.char_count() <= 60, "Keep the test words to 60 characters."

pub type Versions = List<Version>
  where min_versions <= it.size <= max_versions, "A ballot needs two to six versions."

// The part of a ballot that members see from the start.
pub data Question { title: Title, note: Note, letter: Letter, words: Words }

pub data Plan { question: Question, versions: Versions }

// A new draft begins as a ballot that could be opened as it is.
pub fn first_plan() -> Plan {
  Plan {
    question: Question {
      title: "How far should the o overshoot?",
      note: "",
      letter: :o,
      words: "noon onion union moon",
    },
    versions: [
      Version { id: 1, label: "Flat", settings: Settings { overshoot: 0 } },
      Version { id: 2, label: "House", settings: Settings {} },
      Version { id: 3, label: "Generous", settings: Settings { overshoot: 22 } },
    ],
  }
}
