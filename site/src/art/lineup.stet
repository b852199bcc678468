// Draws the children who have no place on the plain yet, waiting in a row.
import browser
import ../motion { Motion }
import ../offset { widest_plain }
import ../panorama { girth }
import ../sight { Spot }
import ../tally { Tally }
import ./brush { oval, point }
import ./figures

pub fn paint(canvas: HTMLCanvasElement, total: Tally) {
  pen = brush.pen_for(canvas) else return
  (width, depth) = (F64(canvas.client_width), F64(canvas.client_height))
  pen.clear_rect(0, 0, width + 1.0, depth + 1.0)
  spacing = min(width / F64(total.want), girth * depth)
  height = min(spacing / girth, 0.88 * depth)
  for index in 0..total.want {
    feet = point((F64(index) + 0.5) * spacing, 0.93 * depth)
    if index < total.want - total.have {
      likeness = Spot { column: index % widest_plain, row: index / widest_plain }
      figures.draw_hider(pen, likeness, feet, height, :cheering, Motion {})
    } else {
      oval(pen, feet.x, feet.y, 0.25 * height, 0.07 * height, "rgb(50 60 20 / 0.25)")
    }
  }
}
