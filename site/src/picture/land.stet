// The hills, the road and the verge, which are the same on every journey.
import ./frame { Frame, verge }
import ./pen { Pen, Point, scatter }

// A range of hills. Those with a low pace are far away.
data Ridge { pace: F64, height: F64, swell: F64, color: Text }

fn Ridge.top(self, frame: Frame, x: F64) -> F64 {
  along = x + frame.distance * @pace + @height * 9
  -@height - @swell * ((along / 170).sin() + 0.45 * (along / 67).cos())
}

pub fn draw_land(pen: Pen, frame: Frame) {
  draw_ridge(pen, frame, Ridge { pace: 0.06, height: 146, swell: 20, color: "#b4cbc8" })
  for ridge in [
    Ridge { pace: 0.16, height: 112, swell: 14, color: "#a3c29c" },
    Ridge { pace: 0.35, height: 74, swell: 10, color: "#b3c878" },
  ] {
    draw_copses(pen, frame, ridge)
    draw_ridge(pen, frame, ridge)
  }

  draw_ridge(pen, frame, Ridge { pace: 0.7, height: 42, swell: 4, color: "#93b562" })
  draw_road(pen, frame)
}

fn draw_ridge(pen: Pen, frame: Frame, ridge: Ridge) {
  right = frame.bounds.right
  var outline: List<Point> = [(-right, verge)]
  for i in 0..=80 {
    x = right * (F64(i) / 40 - 1)
    outline.push((x, ridge.top(frame, x)))
  }

  outline.push((right, verge))
  pen.shape(outline, ridge.color)
}

fn draw_copses(pen: Pen, frame: Frame, ridge: Ridge) {
  color = if ridge.pace < 0.2 { "#8db197" } else { "#729f6c" }
  frame.along(26, ridge.pace, (i, x) => {
    if scatter(i.floor_div(3) + 7) < 0.6 or scatter(i) < 0.25 { return }
    size = (0.5 + 0.5 * scatter(i + 3)) * (0.6 + 1.6 * ridge.pace)
    pen.at(x, ridge.top(frame, x) + 3, size: size, turn: 0.15 * frame.sway(F64(i)), () => {
      if i % 4 == 0 { pen.oval(0, -24, 8, 27, color) } else { pen.oval(0, -13, 17, 16, color) }
    })
  })
}

fn draw_road(pen: Pen, frame: Frame) {
  right = frame.bounds.right
  pen.box(-right, -16, 2 * right, 40, "#e6d0a0")
  pen.box(-right, 22, 2 * right, verge, "#7ba455")
  frame.along(55, 1, (i, x) => {
    pen.oval(x, -17, 42, 2 + 3 * scatter(i), "#93b562")
    pen.oval(x, 23, 42, 2 + 4 * scatter(i + 9), "#7ba455")
    pen.oval(
      x + 30 * scatter(i + 1),
      -8 + 24 * scatter(i + 2),
      2 + 9 * scatter(i + 4),
      1.4,
      "#d3b983",
    )
  })
}

// Grass and flowers grow in front of the road, wherever the ground is dry.
pub fn draw_verge(pen: Pen, frame: Frame, is_dry: fn(F64) -> Bool) {
  frame.along(23, 1, (i, row_x) => {
    (x, y) = (row_x + 20 * scatter(i), 38 + 36 * scatter(i + 5))
    if not is_dry(x) { return }
    bend = 13 * frame.sway(F64(i) * 0.5)
    for blade in [-5.0, 0.0, 5.0] {
      pen.curve(
        (x + blade / 2, y),
        (x + blade / 2, y - 8),
        (x + blade + bend, y - 15 + blade.abs()),
        2,
        "#5c8a45",
      )
    }

    if scatter(i + 11) > 0.6 {
      pen.disc(x + bend, y - 17, 3.8, ["#fdf6e3", "#e2604a", "#f6d365"][i.floor_mod(3)])
      pen.disc(x + bend, y - 17, 1.3, "#a5702a")
    }
  })
}
