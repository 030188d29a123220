// What a designer can choose: the letter that's on trial, and the three sliders. Lengths are in
// font units, of which an em has 1,000.

// The letters that can be put on trial. Each has a curve, so each has an overshoot.
pub type Letter = o | c | e | n | u

pub const min_overshoot = 0
pub const max_overshoot = 40

pub type Overshoot = Int
  where min_overshoot <= it <= max_overshoot, "Choose an overshoot from 0 to 40 units."

pub const min_width = 80
pub const max_width = 120
pub type Width = Int where min_width <= it <= max_width, "Choose a width from 80% to 120%."

pub const min_spacing = -30
pub const max_spacing = 30

pub type Spacing = Int
  where min_spacing <= it <= max_spacing, "Choose a spacing from -30 to 30 units."

// The defaults are the house style, in which all the other letters are drawn.
pub data Settings { overshoot: Overshoot = 10, width: Width = 100, spacing: Spacing = 0 }

pub type Label = Text
  where not it.is_blank() and it.char_count() <= 40, "Enter a label of up to 40 characters."

// The id only tells a version from the others in its ballot.
pub data Version { key id: Int, label: Label, settings: Settings }
