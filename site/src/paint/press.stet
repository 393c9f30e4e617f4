// The press is a glass plate on a ram, so that the frame shows through it.
import browser
import ../rules/contact { ring_radius }
import ../rules/model { rafters_height }
import ../rules/space { around, circle_of, up }
import ./brush { Brush }

const plate_radius = ring_radius - 0.1

pub fn paint_press(brush: Brush, height: F64) {
  if height >= rafters_height { return }

  // It fades as it nears the rafters, since a camera that looks down would still see it there.
  brush.pen.global_alpha = min((rafters_height - height) / 5.0, 1.0)
  brush.polygon(circle_of(plate_radius, height), "rgb(150 200 255 / 0.09)")
  for spoke in 0..6 {
    edge = around(plate_radius, F64(spoke) * 60.0, height + 0.12)
    brush.line([edge, up * (height + 2.6)], "rgb(170 200 245 / 0.3)", 0.04)
  }

  brush.line(circle_of(plate_radius, height), "rgb(170 210 255 / 0.45)", 0.04)
  brush.line(circle_of(plate_radius, height + 0.12), "rgb(205 230 255 / 0.85)", 0.04)
  paint_ram(brush, height + 2.6)
  brush.pen.global_alpha = 1
}

fn paint_ram(brush: Brush, height: F64) {
  ram = [up * height, up * (height + 0.1), up * (rafters_height + 4.0)]
  brush.line(ram, "#59618a", 0.26)
  brush.line(ram, "#b4bedf", 0.1)
  brush.disc(up * height, "#a8701f", 0.32)
  brush.disc(up * (height + 0.03), "#f5c453", 0.26)
}
