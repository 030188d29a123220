// The edges of a drawing, with the y axis pointing up.
pub data Ink { left: Int, bottom: Int, right: Int, top: Int }

// Measures an SVG path. No handle reaches outside a letter, so those can be counted too.
pub fn ink_of(path: Str) -> Ink {
  var xs = List<Int>(), ys = List<Int>()
  for word in path.split(' ') {
    (x, some(y)) = word.cut(',') else continue
    xs.push(x.to_int() else never)
    ys.push(-(y.to_int() else never))
  }

  Ink {
    left: xs.min() else never,
    bottom: ys.min() else never,
    right: xs.max() else never,
    top: ys.max() else never,
  }
}

fn ink_on_trial(letter: Letter, settings: Settings, scale: Int = 1) -> Ink {
  ink_of(Face(letter, settings, scale).set(letter.name).glyphs[0].path)
}

test "the o has the measurements that its sliders give" {
  settings = Settings { overshoot: 14, width: 110, spacing: -12 }
  expect ink_on_trial(:o, settings) == Ink { left: 30, bottom: -14, right: 547, top: 514 }

  noon = Face(:o, settings).set("noon")
  expect noon.glyphs.map(it => it.x) == [0, 554, 1131, 1708] and noon.width == 2262
}

test "curves overshoot by exactly the setting, and flat ends don't" (
  letter: Letter,
  settings: Settings,
) {
  ink = ink_on_trial(letter, settings)
  expect ink.top == (if letter is :u { 500 } else { 500 + settings.overshoot })
  expect ink.bottom == (if letter is :n { 0 } else { -settings.overshoot })
}

test "the smallest step of each slider changes the letter on trial, and no other" {
  letter = Letter.all[each(0..5)]
  nudged = each(Settings { overshoot: 11 }, Settings { width: 101 }, Settings { spacing: 1 })
  house = Face(letter, Settings {})
  changed = Face(letter, nudged).glyphs.filter(it => not house.glyphs.has(it))
  expect changed.map(it => it.letter) == [letter.name]
}

// The overshoot is left out, since an earlier test reads it straight off a drawing.
test "no width and spacing give the same drawing as another, so only the twins are alike" {
  letter = Letter.all[each(0..5)]
  var drawings = Set<Text>()
  for width in 80..=120 {
    for spacing in -30..=30 {
      drawings.add(glyph(Char(letter.name[0]), Settings { width, spacing }, 1).path)
    }
  }

  expect drawings.size == 41 * 61
}

test "a letter never touches its neighbors" (letter: Letter, settings: Settings) {
  ink = ink_on_trial(letter, settings)
  expect ink.left > 0 and ink.right < Face(letter, settings).set(letter.name).width
}

test "a scale multiplies every length exactly" (letter: Letter, settings: Settings) {
  Ink { left, bottom, right, top } = ink_on_trial(letter, settings)
  expect ink_on_trial(letter, settings, 7)
    == Ink { left: left * 7, bottom: bottom * 7, right: right * 7, top: top * 7 }
  expect Face(letter, settings, 7).set(alphabet).width
    == Face(letter, settings).set(alphabet).width * 7
}

expect Face(:o, Settings {}).set("zoé").glyphs.size == 1
expect Face(:o, Settings {}, 2).set("n n").width == 2 * (554 + 240 + 554)
