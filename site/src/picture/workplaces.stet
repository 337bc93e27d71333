// The stops where somebody is at work. Each is drawn around the spot where the traveler stands.
import math { tau }
import ./buildings { draw_chimney, draw_door, draw_roof, footing }
import ./countryside { dark_stone, draw_fence, draw_tree, timber }
import ./frame { Frame }
import ./pen { Pen, scatter }

pub fn draw_forge(pen: Pen, frame: Frame) {
  draw_tree(pen, frame, -230, -28, 1.1)
  draw_fence(pen, -150, 3)
  draw_chimney(pen, frame, 290, -216)
  pen.box(130, -140, 220, 140 + footing, dark_stone)
  draw_roof(pen, 130, 350, -136, "#5a5560")
  pen.box(156, -118, 170, 100, "#352a2a", rounding: 4)
  pen.glow(280, -58, 85, "255 140 50", 0.6 + 0.1 * (frame.seconds * 9).sin() + 0.3 * frame.air.gust)
  for i in 0..5 {
    (x, flicker) = (258 + 11 * F64(i), (frame.seconds * 8 + 9 * scatter(i)).sin())
    pen.blob(
      [(x - 11, -42), (x + 4 * flicker, -84 - 10 * flicker), (x + 11, -42)],
      if i % 2 == 0 { "#f2803b" } else { "#fbd870" },
    )
  }

  pen.box(246, -48, 68, 30, "#864f3a")
  pen.box(176, -36, 30, 22, timber)
  pen.shape(
    [(160, -58), (214, -58), (212, -49), (198, -46), (204, -36), (178, -36), (184, -47)],
    "#9ba3ad",
  )
}

pub fn draw_mill(pen: Pen, frame: Frame) {
  draw_fence(pen, -230, 5)
  pen.shape([(130, footing), (156, -170), (224, -170), (250, footing)], "#f6ead0")
  pen.shape([(216, footing), (206, -170), (224, -170), (250, footing)], "#e2d2b0")
  pen.blob([(146, -166), (146, -166), (190, -226), (234, -166), (234, -166)], "#a8543a")
  draw_door(pen, 186, "#7a4a35")
  for x in [270.0, 296.0] {
    pen.blob([(x - 18, -14), (x - 10, -52), (x + 10, -52), (x + 18, -14)], "#dcc79a")
  }

  for sail in 0..4 {
    pen.at(190, -172, turn: frame.blown * 0.5 + F64(sail) * tau / 4, () => {
      pen.box(22, 0, 84, 24, "#fffaf0")
      for i in 0..=4 {
        pen.line([(22 + 21 * F64(i), 0), (22 + 21 * F64(i), 24)], 1.5, "#8a6a48")
      }

      pen.line([(0, 0), (110, 0)], 4, timber)
    })
  }

  pen.disc(190, -172, 7, timber)
}

const fair_colors = ["#d9482f", "#f6d365", "#4f7fa6", "#fbf3df"]

pub fn draw_fair(pen: Pen, frame: Frame) {
  draw_tent(pen, -215, "#4f7fa6")
  draw_tent(pen, 245, "#d9482f")
  pen.curve((-215, -176), (15, -96), (245, -176), 1.5, timber)
  for i in 1..18 {
    along = F64(i) / 18
    pen.at(460 * along - 215, 160 * along * (1 - along) - 176, turn: frame.sway(F64(i)), () => {
      pen.shape([(-8, 0), (8, 0), (0, 19)], fair_colors[i % 4])
    })
  }
}

fn draw_tent(pen: Pen, middle: F64, color: Str) {
  pen.line([(middle, -150), (middle, -180)], 3, timber)
  for i in 0..7 {
    (left, stripe) = (middle - 77 + 22 * F64(i), if i % 2 == 0 { color } else { "#fbf3df" })
    pen.shape(
      [(left, -24), (left, -96), (middle, -160), (left + 22, -96), (left + 22, -24)],
      stripe,
    )
  }

  pen.line([(middle - 79, -96), (middle + 79, -96)], 5, "#e9b949")
  pen.shape([(middle - 24, -24), (middle, -88), (middle + 24, -24)], "#4a3a3a")
}
