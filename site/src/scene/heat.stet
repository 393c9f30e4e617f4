// The color of a tight cable, which goes from ember through gold to white, and then to a hot pink.
import vectors { Vec3, vec3 }

// Each stop is a tension in newtons, with its red, green and blue.
const stops: List<(F64, Vec3<F64>)> = [
  (0.0, vec3(200.0, 90.0, 40.0)),
  (120.0, vec3(255.0, 160.0, 40.0)),
  (400.0, vec3(255.0, 235.0, 160.0)),
  (900.0, vec3(255.0, 70.0, 190.0)),
]

pub fn heat_rgb(tension: F64) -> Vec3<F64> {
  next = stops.find_where(stop => stop.0 > tension) else stops.size - 1
  ((low, cool), (high, hot)) = (stops[next - 1], stops[next])
  cool.mix(hot, min((tension - low) / (high - low), 1.0)).map(part => part.round())
}

pub fn heat_color(tension: F64, opacity: F64 = 1.0) -> Text {
  rgb = heat_rgb(tension)
  "rgb({rgb.x} {rgb.y} {rgb.z} / {opacity})"
}

// How fierce a tension looks, from 0 to 1. The square root lets small tensions show.
pub fn heat(tension: F64) -> F64 { min(tension / 1200.0, 1.0).sqrt() }

expect heat_rgb(0.0) == vec3(200.0, 90.0, 40.0)
expect heat_rgb(232.0) == vec3(255.0, 190.0, 88.0)
expect heat_color(5000.0, opacity: 0.5) == "rgb(255 70 190 / 0.5)"
expect heat(300.0) == 0.5
