// What each sheet of an open ballot shows. This is all that Text and Display differ in, apart from
// their names, which are in wording.stet.
import ../../share/plan { Sheet }

pub data SheetLayout {
  sizes_in_words: Text,
  has_large_word: Bool,
  paragraphs: List<Paragraph>,
  slip_sample: SlipSample?,
}

pub data Paragraph { key points: Int, lines: Int }

// How a figure's word is set beside its number on the slip.
pub type SlipSample = fitted | pixels(F64)

pub table layout_of(sheet: Sheet) -> SheetLayout {
  :both    => both_sizes
  :text    => text_only
  :display => display_only
}

const both_sizes = SheetLayout {
  sizes_in_words: "display and text sizes",
  has_large_word: true,
  paragraphs: [
    Paragraph { points: 18, lines: 1 },
    Paragraph { points: 12, lines: 2 },
    Paragraph { points: 9, lines: 2 },
  ],
  slip_sample: :fitted,
}

// With no large word above it, there's room for a whole paragraph at each size.
const text_only = SheetLayout {
  sizes_in_words: "text sizes",
  has_large_word: false,
  paragraphs: [
    Paragraph { points: 18, lines: 4 },
    Paragraph { points: 12, lines: 5 },
    Paragraph { points: 9, lines: 6 },
  ],
  slip_sample: :pixels(16.0),  // That's 12 pt.
}

const display_only = SheetLayout {
  sizes_in_words: "display size",
  has_large_word: true,
  paragraphs: [],
  slip_sample: none,  // A large word wouldn't fit.
}
