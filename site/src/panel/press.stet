import ../circus
import ../rules/forces { gravity, press_load }

pub view Press() {
  live setting = circus.show.machinery.controls.press
  live kilograms = (press_load(circus.show.model) / gravity).to_fixed(0)

  <section>
    <h2>"Press " <span id="load">"{@kilograms} kg"</span></h2>
    <div class="beside">
      <input
        type="range"
        aria-label="Press"
        min="0"
        max="100"
        value={(@setting * 100.0).round()}
        on.input={circus.set_press(value / 100.0)}
      />
      <button on.click={circus.toggle_press()}>
        if @setting > 0.0 { "Let go" } else { "Squash it" }
      </button>
    </div>
  </section>
}
