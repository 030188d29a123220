// One version on the bench: its drawing, which follows its three sliders, and its label.
import editing { Draft }
import icons { Icon }
import ../../share/design { Letter, Settings, Version }
import ../../share/face { Face }
import ./construction { Construction }
import ./specimen { RunningText }
import ./wording { signed }

pub view VersionEditor(
  edit version: Draft<Version>,
  number: Int,
  letter: Letter,
  words: List<Text>,
  can_remove: Bool,
  on.remove,
) {
  live settings = @version.settings.value() else Settings {}
  live drawn = Face(letter, @settings)

  <figure class="plate" id="version-{number}">
    <Construction letter={letter} settings={@settings}/>
    <div class="samples">
      <div class="large"><RunningText face={@drawn} words={words} lines={1}/></div>
      <RunningText face={@drawn} words={words} lines={1}/>
    </div>
    <div class="sliders">
      <Slider
        label="Overshoot"
        number={number}
        reading="{@settings.overshoot}"
        min={design.min_overshoot}
        max={design.max_overshoot}
        value={edit @version.settings.overshoot}
      />
      <Slider
        label="Width"
        number={number}
        reading="{@settings.width}%"
        min={design.min_width}
        max={design.max_width}
        value={edit @version.settings.width}
      />
      <Slider
        label="Spacing"
        number={number}
        reading={signed(@settings.spacing)}
        min={design.min_spacing}
        max={design.max_spacing}
        value={edit @version.settings.spacing}
      />
    </div>
    <figcaption>
      <span class="figure-number">"Version {number}"</span>
      <div class="label">
        <input aria-label="Label of version {number}" value={edit @version.label} required/>
      </div>
      <button
        type="button"
        class="ghost icon"
        aria-label="Remove version {number}"
        disabled={not can_remove}
        on.click={on.remove()}
      >
        <Icon name={icons.x}/>
      </button>
    </figcaption>
  </figure>
}

view Slider(label: Str, number: Int, reading: Str, ...input) {
  <label>
    {label}
    <input type="range" aria-label="{label} of version {number}" .../>
    <span class="reading">{reading}</span>
  </label>
}
