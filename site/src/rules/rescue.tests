import ./designs { Design }
import ./playing { expect_standing, has_shape_of, play, raised }
import ./pranks { Prank, play_prank }
import ./show { Show }

fn snip_and_mend(edit show: Show, index: Int, delay: F64) {
  own = copy show.model.rig.cables[index]
  show.snip(index)
  show.advance(delay)
  show.tie(own.to, own.from)
}

test "any one cable of a standing frame that's snipped and mended brings back its proper shape" {
  set_time_limit(240s)
  var show = raised(each(Design.all))
  proper = copy show
  snip_and_mend(edit show, each(0..show.model.rig.cables.size), 10.0)
  play(edit show, 20)
  expect_standing(show)
  expect has_shape_of(show, proper.model, 0.05)
}

// Each kind of cable is tried all through the fall, with the sides of the frame taking turns.
test "however soon a cable is mended, the frame has its proper shape 40 s later" {
  set_time_limit(960s)
  proper = raised(each(Design.all))
  blueprint = proper.kit.design.blueprint()
  for lacing in 0..blueprint.lacings.size {
    for turn, delay in [0.0, 0.3, 0.6, 1.0, 1.5, 2.0, 3.0, 5.0] {
      var show = copy proper
      snip_and_mend(edit show, lacing * blueprint.sides + turn % blueprint.sides, delay)
      play(edit show, 40)
      expect_standing(show)
      expect has_shape_of(show, proper.model, 0.05)
    }
  }
}

fn quickly_mended() -> Show {
  var show = raised(:tripod)
  snip_and_mend(edit show, 9, 2.0)
  show
}

// The settings that the winch's control has in the next 40 s, without repeats.
fn winch_settings(edit show: Show) -> List<F64> {
  var settings: List<F64> = [show.machinery.controls.winch]
  for _ in 0..400 {
    show.advance(0.1)
    if settings.last() != show.machinery.controls.winch {
      settings.push(show.machinery.controls.winch)
    }
  }

  settings
}

test "a frame that locks after a mend is let right down and wound again, just once" {
  var show = quickly_mended()
  settings = winch_settings(edit show)
  lowest = settings.find(0.0) else panic("it's let right down")
  expect settings[..=lowest] == settings[..=lowest].sorted().reversed()
  expect settings[lowest..] == settings[lowest..].sorted() and settings.last() == 1.0
  expect show.rescue.stage == :off
}

test "the winch is left alone after a mend that brings the frame back by itself" {
  var show = raised(:tripod)
  snip_and_mend(edit show, 9, each(0.0, 0.5, 10.0))
  expect winch_settings(edit show) == [1.0]
}

test "a frame that locks is left alone if it had other changes, or wasn't standing" {
  var show = raised(:tripod)
  own = copy show.model.rig.cables[9]
  show.snip(9)
  play(edit show, 2)
  match each("two cables", "tuned", "locked already") {
    "two cables" => snip_and_mend(edit show, 0, 0.0)
    "tuned" => show.tune(0, :to(390), false)
    else => {
      show.tie(own.from, own.to)
      show.note_use()
      play(edit show, 15)
      show.snip(14)
    }
  }

  show.tie(own.from, own.to)
  expect winch_settings(edit show) == [1.0] and show.model.rig.height() < 1.0
}

test "whatever she does, and whenever, the winch is hers from then on" (prank: Prank, tenths: u8) {
  set_time_limit(120s)
  var show = quickly_mended()
  for _ in 0..tenths { show.advance(0.1) }
  before = copy show
  play_prank(edit show, prank)

  // Another mend may be rescued in its turn.
  if prank is :mend(_) or show == before { return }
  expect not show.is_being_rescued() and winch_settings(edit show).size == 1
}
