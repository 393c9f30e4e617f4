// The cable that she has chosen with Tune, and what the controls for it do.
import ./circus
import ./rules/cable { Joint }
import ./rules/designs { Design }
import ./rules/length { TypingError, centimeters_in, figure_of, read_length, stepped }

// A choice is kept by the cable's joints, since Undo and Redo can change its index.
var choice: (Design, Joint, Joint)? = none
pub live chosen = find_chosen()
pub live cable = @chosen.map(index => circus.show.model.rig.cables[index])
pub live is_own = @cable is some(it) and circus.show.kit.first_cable(it.from, it.to) is not none

pub var with_matches = false

// What she has typed and hasn't yet set, and why it was refused.
var draft: Text? = none
pub var refusal: TypingError? = none

live figure = @cable.map(it => figure_of(it.wound_length)) else ""
pub live entry = @draft else @figure

task follow_the_cable {
  restart on @choice, @figure

  drop_draft()
}

fn find_chosen() -> Int? {
  (design, from, to) = try @choice
  if design == circus.show.kit.design {
    circus.show.model.rig.cable_between(from, to)
  } else {
    none
  }
}

pub fn choose(index: Int) {
  picked = circus.show.model.rig.cables[index]
  @choice = (circus.show.kit.design, picked.from, picked.to)
}

pub fn drop_choice() { @choice = none }

pub fn toggle_matches() { @with_matches = not @with_matches }

pub fn type_in(text: Str) { (@draft, @refusal) = (text, none) }

// Returns false if it's refused.
pub fn set_typed() -> Bool {
  index = @chosen else return false
  length = read_length(@entry) catch reason {
    @refusal = reason
    return false
  }

  drop_draft()
  circus.tune(index, :to(length), @with_matches)
  true
}

pub fn step(centimeters: Int) {
  index = @chosen else return
  drop_draft()
  shown = centimeters_in(circus.show.model.rig.cables[index].wound_length)
  circus.tune(index, :to(stepped(shown, centimeters) else return), @with_matches, is_step: true)
}

pub fn restore() {
  drop_draft()
  circus.tune(@chosen else return, :as_it_came, @with_matches)
}

fn drop_draft() { (@draft, @refusal) = (none, none) }
