// A prank is any one thing that she can do to a show, in a form that a test can generate.
import ./machinery { Controls }
import ./model { Grip }
import ./show { Show }
import ./space { vector }
import ./tuning { Tuning }

pub type Prank =
  | wind(u8)
  | press(u8)
  | snip(u8)
  | pluck(u8)
  | tie(u8, u8)
  | haul(u8, i8, i8)
  | let_go
  | nudge(u8)
  | mend(u8)
  | tune(u8, Tuning, Bool)
  | move_stake(u8, i8, i8)

pub type FewPranks = List<Prank> where it.size <= 6

pub fn play_prank(edit show: Show, prank: Prank) {
  joints = show.model.rig.joints()
  cable_count = show.model.rig.cables.size
  match prank {
    :wind(to) => show.set_controls(Controls { ..show.machinery.controls, winch: F64(to) / 255.0 })
    :press(to) => show.set_controls(Controls { ..show.machinery.controls, press: F64(to) / 255.0 })
    :snip(cable) => if cable_count > 0 { show.snip(Int(cable) % cable_count) }
    :pluck(cable) => if cable_count > 0 { show.pluck(Int(cable) % cable_count) }
    :tie(a, b) => show.tie(joints[Int(a) % joints.size], joints[Int(b) % joints.size]) catch _ {}
    :haul(joint, x, y) => show.hold(Grip {
      joint: joints[Int(joint) % joints.size],
      target: vector(F64(x), F64(y), 0.0),
    })
    :let_go => show.hold(none)
    :nudge(flop) => if not show.watch.flops.is_empty() {
      show.nudge(Int(flop) % show.watch.flops.size)
    }
    :mend(cable) => {
      own = show.kit.heap.cables[Int(cable) % show.kit.heap.cables.size]
      if show.model.rig.cable_between(own.from, own.to) is some(index) { show.snip(index) }
      show.tie(own.to, own.from)
    }
    :tune(cable, tuning, with_matches) => if cable_count > 0 {
      show.tune(Int(cable) % cable_count, tuning, with_matches)
    }
    :move_stake(stake, x, z) =>
      show.move_stake(Int(stake) % show.kit.heap.stakes.size, vector(F64(x), 0.0, F64(z)) / 16.0)
  }
}
