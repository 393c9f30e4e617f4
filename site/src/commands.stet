// What the buttons do when they replace the show. The hand mustn't keep hold of the old one.
import ./circus
import ./hand
import ./rules/designs { Design }

pub fn start(design: Design) {
  hand.drop_everything()
  circus.start(design)
}

pub fn undo() {
  hand.drop_everything()
  circus.go_back()
}
