// A camera that circles the ring, and turns places in it into pixels.
import vectors { Vec2, vec2 }
import ../rules/space { Vector, up, vector }

pub type Pixel = Vec2<F64>

// The camera looks at this point, from this far away.
const focus = up * 2.1
const range = 24.0

// At a zoom of 1, this many meters fit across the screen and up it.
const scene_width = 13.6
const scene_height = 11.2

// A line of sight is taken to fall by at least this much for each meter.
const least_slope = 0.001

pub data Camera {
  width: F64 = 800.0,
  height: F64 = 600.0,
  yaw: F64 = 0.2,
  pitch: F64 = 0.3,
  zoom: F64 = 1.0,
}

// The ring follows a drag of this many pixels.
pub fn Camera.turn(edit self, dx: F64, dy: F64) {
  @yaw -= dx * 0.008
  @pitch = (@pitch + dy * 0.005).clamp(0.05, 1.45)
}

pub fn Camera.zoom_by(edit self, factor: F64) { @zoom = (@zoom * factor).clamp(0.7, 2.5) }

// A camera with its sines and cosines worked out, ready to project many places.
pub type Lens { middle: Pixel, scale: F64, right: Vector, above: Vector, pub backward: Vector }

pub fn Camera.lens(self) -> Lens {
  right = vector(@yaw.cos(), 0.0, -@yaw.sin())
  backward = vector(@yaw.sin() * @pitch.cos(), @pitch.sin(), @yaw.cos() * @pitch.cos())
  Lens {
    middle: vec2(@width * 0.5, @height * 0.47),
    scale: min(@width / scene_width, @height / scene_height) * @zoom,
    right,
    above: backward.cross(right),
    backward,
  }
}

pub fn Lens.width(self) -> F64 { 2.0 * @middle.x }

pub fn Lens.depth(self, place: Vector) -> F64 { max(range - (place - focus).dot(@backward), 1.0) }

// How many pixels a meter takes up at this place.
pub fn Lens.scale_at(self, place: Vector) -> F64 { @scale * range / @depth(place) }

pub fn Lens.project(self, place: Vector) -> Pixel {
  offset = place - focus
  @middle + vec2(offset.dot(@right), -offset.dot(@above)) * @scale_at(place)
}

// The place that's seen at `pixel`, and is as far from the camera as `beside`.
pub fn Lens.place_at(self, pixel: Pixel, beside: Vector) -> Vector {
  offset = (pixel - @project(beside)) / @scale_at(beside)
  beside + @right * offset.x - @above * offset.y
}

// The place at this height that's seen at `pixel`. Above the horizon, it's far off in that
// direction.
pub fn Lens.level_place_at(self, pixel: Pixel, height: F64) -> Vector {
  eye = focus + @backward * range
  sight = (@place_at(pixel, focus) - eye).normalize_or_zero()
  place = eye + sight * ((eye.y - height) / max(-sight.y, least_slope))
  vector(place.x, height, place.z)
}

// A level step of this many meters to the right, and this many toward the camera.
pub fn Lens.level_shift(self, rightward: F64, nearer: F64) -> Vector {
  @right * rightward + @right.cross(up) * nearer
}
