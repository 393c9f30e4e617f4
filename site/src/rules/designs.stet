// The frames on the bill. In each sketch, the tensions nearly balance at every joint, so the frame
// stands in about that shape.
import ./blueprint { Blueprint, Circle, Group, Lacing, Tier }

// The Big Top's crown is wound faster than its masts, so that it's upright before they lift it.
const crown_gear = 1.8

pub table Design | title: Str {
  dome           | "Big Top"
  tower          | "Tower"
  ball           | "Ball"
  tripod         | "Tripod"
}

pub fn Design.blueprint(self) -> Blueprint {
  match self {
    :dome => dome()
    :tower => tower()
    :ball => ball()
    :tripod => tripod()
  }
}

// Six guyed masts carry a crown of six more poles, which never touches the ground.
fn dome() -> Blueprint {
  Blueprint {
    sides: 6,
    tiers: [
      Tier { feet: circle(3.69, 0.0, 0.055), heads: circle(2.97, -0.6, 2.64) },
      Tier { feet: circle(1.81, 25.7, 1.68), heads: circle(0.85, 157.1, 4.58) },
    ],
    stakes: Circle { radius: 5.5, degrees: 30.0 },
    lacings: [
      lace(:feet(0), :stakes, 0, 110.0),
      lace(:feet(0), :stakes, -1, 117.0),
      lace(:feet(0), :feet(0), 1, 234.0),
      lace(:heads(0), :stakes, 0, 425.0),
      lace(:heads(0), :stakes, -1, 424.0),
      lace(:feet(1), :heads(0), 0, 85.0),
      lace(:feet(1), :heads(0), 1, 85.0),
      lace(:feet(1), :feet(1), 1, 175.0, gear: crown_gear),
      lace(:heads(1), :feet(1), 1, 172.0, gear: crown_gear),
      lace(:heads(1), :heads(0), 2, 64.0),
      lace(:heads(1), :heads(0), 3, 51.0),
      lace(:heads(1), :heads(1), 1, 211.0, gear: crown_gear),
    ],
  }
}

// This is Kenneth Snelson's tower. Each tier twists against the one below, and hangs inside it.
fn tower() -> Blueprint {
  Blueprint {
    sides: 3,
    tiers: [
      Tier { feet: circle(1.56, 0.0, 0.055), heads: circle(1.94, 135.8, 2.75) },
      Tier { feet: circle(1.91, 186.8, 1.7), heads: circle(1.68, 62.6, 4.42) },
      Tier { feet: circle(1.52, -2.3, 3.46), heads: circle(0.86, 129.1, 6.0) },
    ],
    stakes: Circle { radius: 4.4, degrees: 60.0 },
    lacings: [
      lace(:feet(0), :stakes, 0, 121.0),
      lace(:feet(0), :stakes, -1, 121.0),
      lace(:feet(0), :feet(0), 1, 166.0),
      lace(:heads(0), :feet(0), 1, 139.0),
      lace(:feet(1), :feet(0), 1, 147.0),
      lace(:feet(1), :heads(0), 0, 212.0),
      lace(:feet(1), :heads(0), 1, 211.0),
      lace(:heads(1), :heads(0), 0, 147.0),
      lace(:heads(1), :feet(1), -1, 127.0),
      lace(:feet(2), :feet(1), -1, 126.0),
      lace(:feet(2), :heads(1), 0, 170.0),
      lace(:feet(2), :heads(1), -1, 205.0),
      lace(:heads(2), :heads(1), 0, 140.0),
      lace(:heads(2), :feet(2), 1, 160.0),
      lace(:heads(2), :heads(2), 1, 125.0),
    ],
  }
}

// Three pairs of parallel poles make Jessen's icosahedron, which stands here on one of its faces.
fn ball() -> Blueprint {
  Blueprint {
    sides: 3,
    tiers: [
      Tier { feet: circle(1.7, 0.0, 0.055), heads: circle(2.6, 131.0, 2.83) },
      Tier { feet: circle(2.6, 311.0, 1.44), heads: circle(1.7, 180.0, 4.22) },
    ],
    stakes: Circle { radius: 4.4, degrees: 60.0 },
    lacings: [
      lace(:feet(0), :stakes, 0, 120.0),
      lace(:feet(0), :stakes, -1, 120.0),
      lace(:feet(0), :feet(0), 1, 200.0),
      lace(:feet(0), :heads(0), 2, 170.0),
      lace(:feet(0), :feet(1), 1, 170.0),
      lace(:heads(0), :feet(1), 1, 170.0),
      lace(:heads(0), :feet(1), 2, 170.0),
      lace(:heads(1), :feet(1), 2, 170.0),
      lace(:heads(1), :heads(0), 1, 170.0),
      lace(:heads(1), :heads(1), 1, 170.0),
    ],
  }
}

// The simplest tensegrity there is.
fn tripod() -> Blueprint {
  Blueprint {
    sides: 3,
    tiers: [Tier { feet: circle(2.02, 0.0, 0.055), heads: circle(1.58, 150.3, 3.61) }],
    stakes: Circle { radius: 4.6, degrees: 60.0 },
    lacings: [
      lace(:feet(0), :stakes, 0, 120.0),
      lace(:feet(0), :stakes, -1, 120.0),
      lace(:feet(0), :feet(0), 1, 132.0),
      lace(:heads(0), :feet(0), 1, 279.0),
      lace(:heads(0), :heads(0), 1, 155.0),
    ],
  }
}

fn circle(radius: F64, degrees: F64, height: F64) -> Circle { Circle { radius, degrees, height } }

fn lace(from: Group, to: Group, step: Int, tension: F64, gear: F64 = 1.0) -> Lacing {
  Lacing { from, to, step, tension, gear }
}
