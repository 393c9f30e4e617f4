// The crank is wound by dragging round and round it. It follows the one pointer that took hold.
import math { pi, tau }

data Hold { pointer: Int, angle: F64 }

pub type Crank { hold: Hold? = none }

pub fn Crank.new() -> Crank { Crank {} }

// Another button may open a menu, and then it's never reported as let go.
pub fn Crank.take_hold(edit self, event: PointerEvent) {
  claim (@hold is not none) == (old @hold is not none or event.button == 0)

  if @hold is none and event.button == 0 {
    @hold = Hold { pointer: event.id, angle: angle_of(event) }
  }
}

// Returns how many turns the pointer has given it, or none if that pointer isn't holding it.
pub fn Crank.follow(edit self, event: PointerEvent, is_main_button_up: Bool) -> F64? {
  claim if old @hold is none { result is none and @hold is none }
  claim if is_main_button_up { result is none and @hold?.pointer != event.id }

  if is_main_button_up { @let_go(event) }
  last = try @hold
  if last.pointer != event.id { return none }
  turned = (angle_of(event) - last.angle + pi).floor_mod(tau) - pi
  @hold = Hold { ..last, angle: angle_of(event) }
  turned / tau
}

pub fn Crank.let_go(edit self, event: PointerEvent) {
  if @hold?.pointer == event.id { @hold = none }
}

fn angle_of(event: PointerEvent) -> F64 {
  (event.y - event.height / 2.0).atan2(event.x - event.width / 2.0)
}
