// Draws shapes that are given as places in the ring.
import browser
import math { tau }
import ../rules/space { Vector }
import ../scene/camera { Lens }

pub data Brush { pen: CanvasRenderingContext2D, lens: Lens }

pub fn Brush.trace(self, path: [Vector]) {
  @pen.begin_path()
  for place in path {
    pixel = @lens.project(place)
    @pen.line_to(pixel.x, pixel.y)
  }
}

// Widths and radii are in meters, though a line is never thinner than a pixel.
pub fn Brush.line(self, path: [Vector], color: Str, width: F64) {
  @trace(path)
  @pen.stroke_style = color
  @pen.line_width = max(width * @lens.scale_at(path[path.size / 2]), 1.0)
  @pen.stroke()
}

pub fn Brush.polygon(self, corners: [Vector], color: Str) {
  @trace(corners)
  @pen.fill_style = color
  @pen.fill()
}

pub fn Brush.disc(self, place: Vector, color: Str, radius: F64) {
  @trace_circle(place, radius)
  @pen.fill_style = color
  @pen.fill()
}

// A disc that fades to nothing at its edge. `rgb` is three numbers, as in "255 200 0".
pub fn Brush.halo(self, place: Vector, rgb: Str, strength: F64, radius: F64) {
  at = @lens.project(place)
  fade = @pen.create_radial_gradient(at.x, at.y, 0, at.x, at.y, radius * @lens.scale_at(place))
  fade.add_color_stop(0, "rgb({rgb} / {strength})")
  fade.add_color_stop(1, "rgb({rgb} / 0)")
  @trace_circle(place, radius)
  @pen.fill_style = fade
  @pen.fill()
}

fn Brush.trace_circle(self, place: Vector, radius: F64) {
  pixel = @lens.project(place)
  @pen.begin_path()
  @pen.arc(pixel.x, pixel.y, radius * @lens.scale_at(place), 0, tau)
}
