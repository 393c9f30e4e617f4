// What's said of a cable that she aims at.
import ../rules/cable { Cable }
import ../rules/length { figure_of }
import ../rules/model { Model }

pub fn caption(model: Model, cable: Cable) -> Text {
  pull = if model.is_tight(cable) { "{model.tension(cable).to_fixed(0)} N" } else { "slack" }
  "{figure_of(cable.wound_length)} m · {pull}"
}
