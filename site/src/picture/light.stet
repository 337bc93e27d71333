// What the weather does to the whole landscape: its light, and the things that blow across it.
import browser
import ./frame { Frame, verge }
import ./pen { Pen, blend, scatter }

pub fn draw_light(pen: Pen, frame: Frame) {
  tint(pen, frame, "#ffc9a6", 0.5 * frame.air.dusk)
  tint(pen, frame, "#ffdf94", 0.5 * frame.air.warmth)
  tint(pen, frame, "#6f7cab", 0.62 * frame.air.shade)
  draw_sunbeams(pen, frame)
  draw_gusts(pen, frame)
}

fn tint(pen: Pen, frame: Frame, color: Str, amount: F64) {
  bounds = frame.bounds
  pen.faded(amount, () => {
    pen.context.global_composite_operation = :multiply
    pen.box(-bounds.right, bounds.top, 2 * bounds.right, verge - bounds.top, color)
  })
}

fn draw_sunbeams(pen: Pen, frame: Frame) {
  sun = frame.bounds.seat(:warmth)
  for i in -2..=2 {
    x = 170 * F64(i) - 90 + 18 * (frame.seconds * 0.5 + F64(i)).sin()
    pen.faded(
      0.18 * frame.air.warmth,
      () => pen.shape([sun, (x - 48, verge), (x + 48, verge)], "#fff3b8"),
    )
  }
}

// A harder wind carries more streaks and leaves.
fn draw_gusts(pen: Pen, frame: Frame) {
  span = frame.bounds.right + 150
  for i in 0..36 {
    x = (frame.blown * (90 + 70 * scatter(i)) + 4000 * scatter(i + 1)).floor_mod(2 * span) - span
    y = blend(frame.bounds.top + 90, 30, scatter(i + 2)) + 14 * (x / 90 + F64(i)).sin()
    pen.faded(min(frame.air.gust * 36 - F64(i), 0.8), () => {
      if i % 2 == 0 {
        pen.curve((x - 90, y + 3), (x - 35, y + 9 * (x / 70).cos()), (x, y - 3), 1.8, "#fff")
      } else {
        pen.at(
          x,
          y,
          turn: x / 40,
          () => pen.oval(0, 0, 6, 2.6, if i % 4 == 1 { "#5c8a45" } else { "#d99a3d" }),
        )
      }
    })
  }
}
