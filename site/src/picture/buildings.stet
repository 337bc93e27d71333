// The stops that have a building. Each is drawn around the spot where the traveler stands.
import ./countryside { dark_stone, draw_fence, draw_tree, stone, timber }
import ./frame { Frame }
import ./pen { Pen }

const plaster = "#f6ead0"

// Buildings stand at the back edge of the road.
pub const footing = -18.0

// Lamps are lit as the sky darkens.
fn draw_window(pen: Pen, frame: Frame, x: F64, y: F64) {
  gloom = min(frame.air.shade * 1.6 + frame.air.dusk, 1.0)
  pen.box(x - 16, y - 17, 32, 34, timber, rounding: 2)
  pen.box(x - 13, y - 14, 26, 28, "#8fb0bd")
  pen.faded(gloom, () => pen.box(x - 13, y - 14, 26, 28, "#ffe08a"))
  pen.glow(x, y, 40, "255 220 120", 0.45 * gloom)
  pen.line([(x, y - 14), (x, y + 14)], 2, timber)
  pen.line([(x - 13, y), (x + 13, y)], 2, timber)
}

pub fn draw_door(pen: Pen, x: F64, color: Str) {
  pen.box(x - 22, footing - 86, 44, 70, color, rounding: 20)
  pen.box(x - 22, footing - 40, 44, 42, color)
  pen.disc(x + 13, footing - 38, 2.5, "#e9b949")
}

pub fn draw_chimney(pen: Pen, frame: Frame, x: F64, top: F64) {
  for i in 0..7 {
    age = (frame.seconds * 0.2 + F64(i) / 7).floor_mod(1.0)
    (across, up) = (age * (14 + 170 * frame.air.gust), age * (75 - 55 * frame.air.gust))
    pen.faded(0.55 * (1 - age), () => pen.disc(x + across, top - up, 6 + 13 * age, "#f4f1ea"))
  }

  pen.box(x - 10, top, 20, 52, "#a3644a")
  pen.box(x - 13, top - 2, 26, 7, "#864f3a", rounding: 2)
}

pub fn draw_roof(pen: Pen, left: F64, right: F64, eaves: F64, color: Str) {
  pen.shape(
    [(left - 16, eaves), (left + 26, eaves - 54), (right - 26, eaves - 54), (right + 16, eaves)],
    color,
  )
  for row in 1..=4 {
    (inset, y) = (10 * F64(4 - row) - 12, eaves - 13 * F64(4 - row) - 2)
    pen.line([(left + inset, y), (right - inset, y)], 2, "rgb(50 25 15 / 0.18)")
  }
}

pub fn draw_inn(pen: Pen, frame: Frame) {
  draw_tree(pen, frame, -220, -28, 1.1)
  draw_fence(pen, -150, 4)
  draw_chimney(pen, frame, 250, -250)
  pen.box(70, -178, 270, 178 + footing, plaster)
  for x in [72.0, 160.0, 250.0, 338.0] { pen.line([(x, -176), (x, footing - 2)], 6, timber) }
  pen.line([(70, -116), (340, -116)], 7, timber)
  draw_roof(pen, 70, 340, -174, "#a8543a")
  for x in [116.0, 205.0, 294.0] { draw_window(pen, frame, x, -146) }
  draw_window(pen, frame, 294, -72)
  draw_door(pen, 205, "#3f6656")
  pen.line([(92, -98), (148, -98)], 5, "#8a6a48")
  for x in [98.0, 118.0, 140.0] { pen.disc(x, -98, 3.2, timber) }
  pen.box(348, -56, 32, 40, "#96703f", rounding: 10)
  for y in [-46.0, -26.0] { pen.line([(349, y), (379, y)], 2, timber) }

  pen.line([(340, -160), (398, -160)], 4, timber)
  pen.at(374, -160, turn: -0.6 * frame.sway(2), () => {
    for x in [-12.0, 12.0] { pen.line([(x, 0), (x, 10)], 1.5, timber) }
    pen.box(-21, 9, 42, 38, "#3f6656", rounding: 4)
    pen.box(-10, 20, 16, 20, "#e9b949", rounding: 2)
    pen.curve((6, 24), (17, 29), (6, 35), 2.5, "#e9b949")
    pen.oval(-2, 19, 10, 4, plaster)
  })
}

pub fn draw_chapel(pen: Pen, frame: Frame) {
  for (x, height) in [(-235.0, 70.0), (-180.0, 92.0), (392.0, 76.0)] {
    pen.at(x, -26, turn: 0.08 * frame.sway(x), () => {
      pen.blob([(-38, 6), (-30, -height), (0, -2.3 * height), (30, -height), (38, 6)], "#365c48")
    })
  }

  for x in [-118.0, -72.0] {
    pen.box(x - 12, -62, 24, 40, dark_stone, rounding: 10)
    pen.line([(x, -53), (x, -38)], 2, stone)
    pen.line([(x - 5, -48), (x + 5, -48)], 2, stone)
  }

  pen.box(180, -118, 170, 118 + footing, stone)
  draw_roof(pen, 160, 350, -116, "#66707f")
  pen.box(112, -200, 80, 200 + footing, "#c9c0b0")
  pen.shape([(104, -198), (152, -262), (200, -198)], "#66707f")
  pen.box(137, -186, 30, 44, "#4a4450", rounding: 14)
  pen.at(152, -180, turn: 0.5 * frame.sway(4), () => {
    pen.blob([(-15, 27), (-7, 16), (-7, 2), (7, 2), (7, 16), (15, 27)], "#e9b949")
  })

  draw_door(pen, 152, "#7a4a35")
  for x in [232.0, 304.0] { draw_window(pen, frame, x, -72) }
  pen.line([(66, footing), (66, -56)], 5, timber)
  pen.box(52, -76, 28, 22, "#8a6a48", rounding: 2)
  pen.line([(60, -70), (72, -70)], 2, "#33271f")
}

pub fn draw_well(pen: Pen, frame: Frame) {
  draw_tree(pen, frame, -190, -26, 1.2)
  draw_fence(pen, 270, 4)
  for x in [170.0, 234.0] { pen.line([(x, -60), (x, -132)], 6, timber) }
  pen.line([(164, -108), (246, -108), (246, -96)], 4, "#8a6a48")
  pen.at(202, -108, turn: -0.5 * frame.sway(3), () => {
    pen.line([(0, 0), (0, 20)], 1.5, timber)
    pen.shape([(-10, 19), (10, 19), (8, 36), (-8, 36)], "#96703f")
  })

  pen.shape([(148, -124), (202, -166), (256, -124)], "#a8543a")
  pen.box(162, -62, 80, 62 + footing, stone, rounding: 4)
  pen.box(158, -66, 88, 9, dark_stone, rounding: 4)
  for (x, y) in [(170.0, -48.0), (204.0, -50.0), (186.0, -34.0), (218.0, -36.0)] {
    pen.box(x, y, 18, 7, dark_stone, rounding: 3)
  }
}

// Home is behind the traveler, a long way off on a hill.
pub fn draw_hilltop(pen: Pen, frame: Frame) {
  pen.blob([(-440, -20), (-300, -100), (-170, -112), (-10, -20), (-200, -20)], "#86ab60")
  pen.curve((-90, -17), (-150, -70), (-218, -92), 7, "#e6d0a0")
  draw_tree(pen, frame, -292, -78, 0.45)
  pen.at(-218, -86, size: 0.5, () => {
    draw_chimney(pen, frame, 40, -186)
    pen.box(-90, -112, 180, 112 + footing, plaster)
    draw_roof(pen, -90, 90, -108, "#cfa54c")
    for x in [-56.0, 56.0] { draw_window(pen, frame, x, -68) }
    draw_door(pen, 0, "#4f7fa6")
  })

  draw_tree(pen, frame, 215, -26, 1.2)
  draw_fence(pen, 70, 3)
}
