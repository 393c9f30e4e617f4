// What the ringmaster has to say about the show, which is also a hint at what to try next.
import ../rules/contact { are_any_touching }
import ../rules/show { Show }

pub fn patter(show: Show) -> Text {
  (controls, rig) = (show.machinery.controls, show.model.rig)
  if show.is_being_rescued() {
    return "That mend left it out of shape. Allow us to let it down and wind it again…"
  }

  if show.is_being_laid_out() { return "One moment, while we lay the poles out again…" }
  if rig.cables.is_empty() {
    return "Not a cable left! Tie your own, or fetch a fresh heap."
  }

  if controls.press > 0.0 {
    return "Watch where the load goes. Then let go, and stand back!"
  }

  if controls.winch == 0.0 {
    // A heap is only laid out once the winch is right down.
    if not show.model.is_let_down() { return "Down it comes, all the way…" }
    return "Nothing but poles and string. Now wind the winch!"
  }

  if show.model.winch < 1.0 { return "Every turn takes in a little more cable…" }

  may_be_meant_low = rig.cables.any(cable => cable.is_tuned) or show.kit.has_moved_stake(rig)
  is_tall_enough = rig.height() > 0.9 * show.kit.full_height or may_be_meant_low
  match show.verdict() {
    :moving => "Steady, now…"
    _ if show.is_resting_out_of_shape() =>
      "It's come to rest out of shape. Let it down and wind it again."
    :floppy(_) => "It can still flop. Try tying a cable that pulls against the arrows."
    :firm if not are_any_touching(rig.poles) and is_tall_enough =>
      "Ta-da! {rig.poles.size} poles, and not one touches another. Now squash it, or strum it."
    :firm => "It's come to rest out of shape. Pull it about, undo, or fetch a fresh heap."
  }
}
