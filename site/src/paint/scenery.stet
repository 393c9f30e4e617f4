// The night sky and the ring, which only change when the camera does.
import browser
import math { tau }
import random
import ../rules/contact { ring_radius }
import ../rules/space { around, circle_of, up }
import ../scene/camera { Camera }
import ./brush { Brush }

const curb_blocks = 36
const curb_width = 0.4
const curb_height = 0.26

pub fn paint_scenery(brush: Brush, camera: Camera) {
  paint_stars(brush.pen, camera)
  brush.halo(up * 1.5, "150 60 130", 0.3, 9.0)
  paint_floor(brush)
  paint_curb(brush)
}

fn paint_stars(pen: CanvasRenderingContext2D, camera: Camera) {
  var scatter = random.new(7)
  for _ in 0..150 {
    across = (scatter.float() + camera.yaw * 0.4).floor_mod(1.0)
    down = scatter.float()
    pen.fill_style = "rgb(255 240 220 / {(1.0 - down) * scatter.float() * 0.8})"
    pen.begin_path()
    pen.arc(across * camera.width, down * camera.height * 0.6, 0.5 + scatter.float(), 0, tau)
    pen.fill()
  }
}

// The pool of light is built up from faint discs, so that it lies flat in perspective.
fn paint_floor(brush: Brush) {
  brush.polygon(circle_of(ring_radius, 0.0), "#21122a")
  for step in 1..=24 {
    brush.polygon(circle_of(ring_radius * F64(step) / 24.0, 0.0), "rgb(140 70 84 / 0.028)")
  }

  star = List.filled_by(12, i => around(if i % 2 == 0 { 4.6 } else { 2.1 }, F64(i) * 30.0, 0.0))
  brush.polygon(star, "rgb(255 200 140 / 0.045)")
  var scatter = random.new(11)
  for _ in 0..900 {
    speck = around(ring_radius * scatter.float().sqrt(), scatter.float() * 360.0, 0.0)
    brush.disc(speck, "rgb(255 205 150 / {scatter.float() * 0.16})", 0.012)
  }
}

// The sides go first, since from above a top is never hidden by one.
fn paint_curb(brush: Brush) {
  (inner, outer) = (ring_radius, ring_radius + curb_width)
  for radius in [inner, outer] {
    paint_band(brush, (radius, 0.0), (radius, curb_height), ["#4a1224", "#5d4a50"])
  }

  paint_band(brush, (inner, curb_height), (outer, curb_height), ["#8f2034", "#b39d8b"])
  for block in 0..curb_blocks {
    bulb = around(inner + curb_width / 2.0, degrees_of(block), curb_height + 0.05)
    brush.halo(bulb, "255 190 100", 0.5, 0.32)
    brush.disc(bulb, "#fff1c9", 0.045)
  }
}

// Paints blocks all round the ring, between two edges that each have a radius and a height.
fn paint_band(brush: Brush, near: (F64, F64), far: (F64, F64), colors: [Str]) {
  for block in 0..curb_blocks {
    (from, to) = (degrees_of(block), degrees_of(block + 1))
    corners = [
      around(near.0, from, near.1),
      around(near.0, to, near.1),
      around(far.0, to, far.1),
      around(far.0, from, far.1),
    ]
    brush.polygon(corners, colors[block % colors.size])
  }
}

fn degrees_of(block: Int) -> F64 { 360.0 * F64(block) / F64(curb_blocks) }
