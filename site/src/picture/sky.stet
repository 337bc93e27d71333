// The sky, and the faces of the wind, the cloud and the sun.
import browser
import math { tau }
import ./frame { Frame, verge }
import ./pen { Pen, blend, scatter }

data Color { red: F64, green: F64, blue: F64 }

fn rgb(red: F64, green: F64, blue: F64) -> Color { Color { red, green, blue } }

fn Color.toward(self, other: Color, amount: F64) -> Color {
  rgb(
    blend(@red, other.red, amount),
    blend(@green, other.green, amount),
    blend(@blue, other.blue, amount),
  )
}

fn Color.css(self) -> Text { "rgb({@red.round()} {@green.round()} {@blue.round()})" }

pub fn draw_sky(pen: Pen, frame: Frame) {
  (air, bounds) = (frame.air, frame.bounds)
  high = rgb(126, 184, 214).toward(rgb(120, 124, 186), air.dusk)
  low = rgb(240, 240, 214).toward(rgb(255, 196, 140), air.dusk)
  wash = pen.context.create_linear_gradient(0, bounds.top, 0, -90)
  wash.add_color_stop(
    0,
    high
      .toward(rgb(226, 236, 206), air.warmth * 0.8)
      .toward(rgb(84, 98, 128), air.shade * 0.7)
      .css(),
  )
  wash.add_color_stop(
    1,
    low
      .toward(rgb(255, 226, 150), air.warmth * 0.8)
      .toward(rgb(176, 184, 196), air.shade * 0.7)
      .css(),
  )
  pen.context.fill_style = wash
  pen.context.fill_rect(-bounds.right, bounds.top, 2 * bounds.right, verge - bounds.top)

  drifted = Frame { ..frame, distance: frame.distance * 0.04 - frame.blown * 7 }
  drifted.along(260, 1, (i, x) => {
    y = blend(bounds.top + 40, -185, scatter(i))
    width = 50 + 50 * scatter(i + 50)
    pen.faded(0.3, () => {
      pen.box(x - width, y, 2 * width, 11, "#fff", rounding: 6)
      pen.box(x - width * 0.3, y - 13, width * 1.6, 10, "#fff", rounding: 6)
    })
  })
}

// In the calm scene all three are asleep.
pub fn draw_faces(pen: Pen, frame: Frame, is_asleep: Bool) {
  (sun_x, sun_y) = frame.bounds.seat(:warmth)
  (cloud_x, cloud_y) = frame.bounds.seat(:shade)
  (wind_x, wind_y) = frame.bounds.seat(:gust)
  (air, bob) = (frame.air, 3 * frame.seconds.sin())
  pen.at(sun_x, sun_y, size: 0.9 + 0.35 * air.warmth, () => draw_sun(pen, frame, is_asleep))
  pen.at(cloud_x + 25 * air.shade, cloud_y + bob, size: 0.8 + 0.55 * air.shade, () => {
    draw_cloud(pen, air.shade, is_asleep)
  })

  pen.at(wind_x, wind_y - bob, size: 0.95 + 0.25 * air.gust, () => draw_wind(pen, frame, is_asleep))
}

fn draw_sun(pen: Pen, frame: Frame, is_asleep: Bool) {
  warmth = frame.air.warmth
  pen.glow(0, 0, 120 + 130 * warmth, "255 232 150", 0.7 + 0.3 * warmth)
  for i in 0..16 {
    tip = (if i % 2 == 0 { 64.0 } else { 54.0 })
      + warmth * (14 + 4 * (frame.seconds * 4 + F64(i)).sin())
    pen.at(0, 0, turn: F64(i) * tau / 16 + frame.seconds * 0.06, () => {
      pen.shape([(34, -8), (tip, 0), (34, 8)], if i % 2 == 0 { "#f2a83b" } else { "#f7c65a" })
    })
  }

  pen.disc(0, 0, 39, "#fbd870")
  pen.faded(0.4 + 0.5 * warmth, () => {
    for x in [-25.0, 18.0] { pen.oval(x, 9, 8, 6, "#f0915a") }
  })

  draw_eyes(pen, -4, -6, is_asleep, "#7a4a1c")
  pen.curve((-3, -2), (-10, 8), (-3, 8), 2, "#d9952f")
  pen.curve((-14, 16), (-4, 23 + 9 * warmth), (7, 16), 2.5, "#7a4a1c")
}

fn draw_cloud(pen: Pen, shade: F64, is_asleep: Bool) {
  body = rgb(255, 255, 255).toward(rgb(132, 140, 168), shade)
  for drop, color in [body.toward(rgb(96, 110, 150), 0.25), body] {
    y = 5 - 5 * F64(drop)
    pen.box(-68, y - 2, 136, 32, color.css(), rounding: 16)
    pen.disc(-32, y - 4, 24, color.css())
    pen.disc(2, y - 12, 32, color.css())
    pen.disc(36, y, 22, color.css())
  }

  draw_eyes(pen, -3, 0, is_asleep, "#444c6b")
  pen.curve((-9, 14), (-3, 19 - 6 * shade), (3, 14), 2.2, "#444c6b")
}

fn draw_wind(pen: Pen, frame: Frame, is_asleep: Bool) {
  gust = frame.air.gust
  for i in 0..5 {
    y = -26 + 13 * F64(i)
    wave = 7 * (frame.blown * 1.5 + F64(i)).sin()
    tip = -78 + 9 * (F64(i) - 2).abs()
    pen.curve((-8, y), (-44, y * 1.5 - 12 + wave), (tip, y * 1.1 - wave), 11, "#b5dde2")
    pen.disc(tip, y * 1.1 - wave - 4, 8, "#b5dde2")
  }

  pen.disc(0, 0, 37, "#e2f3f2")
  pen.oval(10, 13, 20 + 9 * gust, 17 + 6 * gust, "#e2f3f2")
  pen.faded(0.5 + 0.4 * gust, () => pen.disc(-3, 12, 8 + 6 * gust, "#eeb9b4"))
  draw_eyes(pen, 10, -9, is_asleep, "#2f5f6b")
  pen.line([(-8, -21), (3, -18 + 2 * gust)], 3.5, "#8dbcc4")
  pen.line([(17, -18 + 2 * gust), (27, -21)], 3.5, "#8dbcc4")
  pen.oval(24 + 7 * gust, 13, 3 + 2 * gust, 3 + 4 * gust, "#2f5f6b")
  pen.faded(gust * 2, () => {
    for i in -1..=1 {
      (spread, far) = (F64(i), 80 + 70 * gust + 10 * (frame.blown * 4 + F64(i)).sin())
      pen.curve(
        (46, 14 + 4 * spread),
        (far * 0.7, 18 + 6 * spread),
        (far, 30 + 22 * spread),
        3,
        "#fff",
      )
    }
  })
}

fn draw_eyes(pen: Pen, x: F64, y: F64, is_closed: Bool, color: Str) {
  for eye in [x - 11, x + 11] {
    if is_closed {
      pen.curve((eye - 5, y), (eye, y + 5), (eye + 5, y), 2.2, color)
    } else {
      pen.oval(eye, y, 2.8, 4, color)
    }
  }
}
