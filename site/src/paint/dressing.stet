// Silks and pennants, which make a frame look like a circus.
import math { pi }
import ../rules/show { Show }
import ../rules/space { Vector, up, vector }
import ../scene/silks { Silk, silks_of }
import ./brush { Brush }

const stripes = 5
const pennant_colors = ["#ff4d66", "#ffd35c", "#6cb4ff"]
const wind = vector(1.0, 0.0, -0.2)

pub fn paint_dressing(brush: Brush, show: Show, seconds: F64) {
  for silk in silks_of(show.kit.design, show.model) { paint_silk(brush, silk) }

  // Pennants unfurl as the highest poles rise through the last of their height.
  for index, pole in show.model.rig.poles {
    head = pole.place(:head)
    size = min((head.y / show.kit.full_height - 0.8) / 0.15, 1.0)
    color = pennant_colors[index % pennant_colors.size]
    if size > 0.0 {
      paint_pennant(brush, head, color, size, seconds * 5.0 + F64(index))
    }
  }
}

// Silks on the far side are fainter, so that the roof reads as round.
fn paint_silk(brush: Brush, silk: Silk) {
  facing = (silk.left + silk.right).xz().normalize_or_zero().dot(brush.lens.backward.xz())
  strength = silk.spread * (0.2 + 0.16 * facing)
  (red, cream) = ("rgb(240 40 75 / {strength * 1.2})", "rgb(255 230 210 / {strength * 0.7})")
  if not silk.is_striped {
    return brush.polygon([silk.apex, silk.left, silk.right], cream)
  }

  for stripe in 0..stripes {
    scallop = List.filled_by(7, step => {
      across = F64(step) / 6.0
      silk.left.mix(silk.right, (F64(stripe) + across) / F64(stripes))
        - up * (0.2 * (across * pi).sin())
    })

    brush.polygon([silk.apex] + scallop, if stripe % 2 == 0 { red } else { cream })
  }
}

fn paint_pennant(brush: Brush, base: Vector, color: Str, size: F64, phase: F64) {
  hoist = base + up * (0.5 * size)
  outline = List.filled_by(17, step => {
    // This runs out along the top edge, and back along the bottom.
    edge = 1.0 - F64(step) / 8.0
    out = 1.0 - edge.abs()
    ripple = 0.07 * out * (out * 5.0 - phase).sin()
    hoist + (wind * (0.62 * out) + up * (0.13 * edge + ripple)) * size
  })

  brush.polygon(outline, color)
  brush.line([base, base + up * (0.66 * size)], "#f5c453", 0.025)
}
