// The color of a tight cable, which goes from ember through gold to white, and then to a hot pink.
import vectors { Vec3, vec3 }

// Each stop is a tension in newtons, with its red, green and blue.
const stops: List<(F64, Vec3<F64>)> = [
  (0.0, vec3(200.0, 90.0, 40.0)),
  (120.0, vec3(255.0, 160.0, 40.0)),
  (400.0, vec3(255.0, 235.0, 160.0)),
  (900.0, vec3(255.0, 70.0, 190.0)),
]

// Gives three numbers, as in "255 160 40".
pub fn heat_color(tension: F64) -> Text {
  next = stops.find_where(stop => stop.0 > tension) else stops.size - 1
  ((low, cool), (high, hot)) = (stops[next - 1], stops[next])
  color = cool.mix(hot, min((tension - low) / (high - low), 1.0))
  "{color.x.to_fixed(0)} {color.y.to_fixed(0)} {color.z.to_fixed(0)}"
}

// How fierce a tension looks, from 0 to 1. The square root lets small tensions show.
pub fn heat(tension: F64) -> F64 { min(tension / 1200.0, 1.0).sqrt() }

expect heat_color(0.0) == "200 90 40"
expect heat_color(232.0) == "255 190 88"
expect heat_color(5000.0) == "255 70 190"
expect heat(300.0) == 0.5
