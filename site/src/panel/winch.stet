import ../circus
import ../mouse { is_main_button_up }
import ../scene/crank { Crank }

const turns_to_wind = 5.0

pub view Winch() {
  live setting = circus.show.machinery.controls.winch

  <section class="winch">
    <Wheel/>
    <div>
      <h2>"Winch " <span id="wound">"{(circus.show.model.winch * 100.0).to_fixed(0)}%"</span></h2>
      <input
        type="range"
        aria-label="Winch"
        min="0"
        max="100"
        value={(@setting * 100.0).round()}
        on.input={circus.set_winch(value / 100.0)}
      />
      <button class.primary={@setting < 1.0} on.click={circus.toggle_winch()}>
        if @setting < 1.0 { "Wind it up" } else { "Let it down" }
      </button>
    </div>
  </section>
}

view Wheel() {
  var crank = Crank()

  fn follow(event: PointerEvent) {
    turns = @crank.follow(event, is_main_button_up(event)) else return
    circus.set_winch(circus.show.machinery.controls.winch + turns / turns_to_wind)
  }

  <svg
    class="crank"
    viewBox="-50 -50 100 100"
    aria-hidden="true"
    on.pointerdown={@crank.take_hold(event)}
    on.pointermove={follow(event)}
    on.pointerup={@crank.let_go(event)}
    on.pointercancel={@crank.let_go(event)}
  >
    <g transform="rotate({circus.show.model.winch * turns_to_wind * 360.0})" fill="none">
      <circle r="45" stroke="#a8701f" stroke-width="7" pathLength="48" stroke-dasharray="1"/>
      for spoke in 0..3 {
        <path d="M0 -38V38" stroke="#d92b45" stroke-width="6" transform="rotate({spoke * 60})"/>
      }
      <circle r="39" stroke="#f5c453" stroke-width="7"/>
      <circle r="9" fill="#f5c453" stroke="#a8701f" stroke-width="3"/>
      <circle cy="-36" r="10" fill="#fff1dc" stroke="#9c1730" stroke-width="3"/>
    </g>
  </svg>
}
