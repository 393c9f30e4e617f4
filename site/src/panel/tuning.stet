// The controls that set the length of the chosen cable.
import browser
import ../tuner

pub view TuningForm() {
  live is_idle = tuner.chosen is none

  // The focus leaves the field once a length is set, so that the keys work again.
  <form
    id="tuning"
    class="tuning"
    aria-label="Tuning"
    tabindex="-1"
    on.submit={if tuner.set_typed() { Window.focus("tuning") }}
  >
    <div class="buttons">
      <span class="input">
        <input
          id="length"
          aria-label="Length in meters"
          aria-describedby="hint"
          aria-invalid={tuner.refusal is not none}
          inputmode="decimal"
          autocomplete="off"
          placeholder="Length"
          disabled={@is_idle}
          value={tuner.entry}
          on.input={tuner.type_in(value)}
          on.mount={select_on_focus(element)}
        />
        "m"
      </span>
      <button disabled={@is_idle}>"Set"</button>
      <button type="button" disabled={not tuner.is_own} on.click={tuner.restore()}>
        "As it came"
      </button>
    </div>
    <div class="buttons">
      for step in [-10, -1, 1, 10] {
        words = "{step.abs()} cm {if step < 0 { "shorter" } else { "longer" }}"
        <button
          type="button"
          aria-label={words}
          data-tip={words}
          disabled={@is_idle}
          on.click={tuner.step(step)}
        >
          "{if step < 0 { "−" } else { "+" }}{step.abs()}"
        </button>
      }
      <label>
        <input type="checkbox" checked={tuner.with_matches} on.change={tuner.toggle_matches()}/>
        "All that match"
      </label>
    </div>
  </form>
}

// What she types then replaces the old length.
fn select_on_focus(field: HTMLInputElement) { field.on_focus(_ => field.select()) }
