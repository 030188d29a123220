// A working drawing of the letter on trial, between two flat letters, with its guide lines and
// measurements. It gives a version away, so it's never on an open ballot.
import ../../share/design { Letter, Settings }
import ../../share/face { Face }
import ../../share/letters { x_height }

pub view Construction(letter: Letter, settings: Settings) {
  live line = Face(letter, settings).set("i{letter.name}i")
  live left = @line.glyphs[1].x - @line.width / 2
  live right = @line.glyphs[2].x - @line.width / 2

  <svg
    class="construction"
    viewBox="-750 -790 1500 1000"
    role="img"
    aria-label="Working drawing of the {letter.name}"
  >
    <rect class="body" x={@left} y="-640" width={@right - @left} height="740"/>
    <rect
      class="overshoot"
      x="-750"
      y={-x_height - settings.overshoot}
      width="1500"
      height={settings.overshoot}
    />
    <rect class="overshoot" x="-750" y="0" width="1500" height={settings.overshoot}/>
    for i, glyph in @line.glyphs key i {
      <path
        class={if i == 1 { "on-trial" } else { "neighbor" }}
        d={glyph.path}
        transform="translate({glyph.x - @line.width / 2})"
      />
    }
    <path class="guide" d="M -750,0 H 750 M -750,{-x_height} H 750"/>
    <path class="guide" d="M {@left},100 H {@right} M {@left},-640 V 125 M {@right},-640 V 125"/>
    <text x="0" y="175" text-anchor="middle">"{@right - @left} units"</text>
    <text x="700" y="-565" text-anchor="end">"+{settings.overshoot}"</text>
  </svg>
}
