// The sliders for how steps are found and matched.
import ../desk
import ../rules/settings { BagWeight, Hold, Jitter, Settings, Tolerance }
import ../rules/units

pub view Tuning() {
  live now = desk.tuning

  <section class="panel">
    <header>
      <h2>"How steps are matched"</h2>
      <button class="ghost small" disabled={@now == Settings {}} on.click={desk.tune(Settings {})}>
        "Reset"
      </button>
    </header>
    <Slider
      label="Tolerance"
      shown="±{@now.tolerance} g"
      setting={@now.tolerance}
      least={0}
      most={60}
      on.slide={desk.tune(Settings { ..@now, tolerance: Tolerance(value) })}
    />
    <Slider
      label="Empty bag"
      shown="{@now.bag} g"
      setting={@now.bag}
      least={5}
      most={300}
      on.slide={desk.tune(Settings { ..@now, bag: BagWeight(value) })}
    />
    <Slider
      label="Settled within"
      shown="±{@now.jitter} g"
      setting={@now.jitter}
      least={0}
      most={20}
      on.slide={desk.tune(Settings { ..@now, jitter: Jitter(value) })}
    />
    <Slider
      label="Settled for"
      shown={units.in_seconds(@now.hold)}
      setting={@now.hold}
      least={100}
      most={2000}
      step={100}
      on.slide={desk.tune(Settings { ..@now, hold: Hold(value) })}
    />
  </section>
}

view Slider(
  label: Str,
  shown: Str,
  setting: Int,
  least: Int,
  most: Int,
  step: Int = 1,
  on.slide: Int,
) {
  <label class="slider">
    <span>{label}</span>
    <input
      type="range"
      aria-label={label}
      aria-valuetext={shown}
      min={least}
      max={most}
      step={step}
      value={setting}
      on.input={on.slide(value)}
    />
    <b>{shown}</b>
  </label>
}
