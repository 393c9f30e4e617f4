import math { pi, tau }
import ../circus

const turns_to_wind = 5.0

pub view Winch() {
  live setting = circus.show.controls.winch

  <section class="winch">
    <Crank/>
    <div>
      <h2>"Winch " <span id="wound">"{(circus.show.model.winch * 100.0).to_fixed(0)}%"</span></h2>
      <input
        type="range"
        aria-label="Winch"
        min="0"
        max="100"
        value={(@setting * 100.0).round()}
        on.input={circus.set_winch(value / 100.0)}
      />
      <button class.primary={@setting < 1.0} on.click={circus.toggle_winch()}>
        if @setting < 1.0 { "Wind it up" } else { "Let it down" }
      </button>
    </div>
  </section>
}

// A wheel to wind by dragging round and round it.
view Crank() {
  var held_angle: F64? = none

  fn follow(event: PointerEvent) {
    last = @held_angle else return
    turned = (angle_of(event) - last + pi).floor_mod(tau) - pi
    @held_angle = angle_of(event)
    circus.set_winch(circus.show.controls.winch + turned / tau / turns_to_wind)
  }

  <svg
    class="crank"
    viewBox="-50 -50 100 100"
    aria-hidden="true"
    on.pointerdown={@held_angle = angle_of(event)}
    on.pointermove={follow(event)}
    on.pointerup={@held_angle = none}
    on.pointercancel={@held_angle = none}
  >
    <g transform="rotate({circus.show.model.winch * turns_to_wind * 360.0})" fill="none">
      <circle r="45" stroke="#a8701f" stroke-width="7" pathLength="48" stroke-dasharray="1"/>
      for spoke in 0..3 {
        <path d="M0 -38V38" stroke="#d92b45" stroke-width="6" transform="rotate({spoke * 60})"/>
      }
      <circle r="39" stroke="#f5c453" stroke-width="7"/>
      <circle r="9" fill="#f5c453" stroke="#a8701f" stroke-width="3"/>
      <circle cy="-36" r="10" fill="#fff1dc" stroke="#9c1730" stroke-width="3"/>
    </g>
  </svg>
}

fn angle_of(event: PointerEvent) -> F64 {
  (event.y - event.height / 2.0).atan2(event.x - event.width / 2.0)
}
