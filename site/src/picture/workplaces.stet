// The stops where somebody is at work. Each is drawn around the spot where the traveler stands.
import ./buildings { draw_chimney, draw_roof, footing }
import ./countryside { dark_stone, draw_fence, draw_tree, timber }
import ./frame { Frame }
import ./pen { Pen, scatter }

pub fn draw_forge(pen: Pen, frame: Frame) {
  draw_tree(pen, frame, -230, -28, 1.1)
  draw_fence(pen, -150, 3)
  draw_chimney(pen, frame, 290, -216)
  pen.box(130, -140, 220, 140 + footing, dark_stone)
  draw_roof(pen, 130, 350, -136, "#5a5560")
  pen.box(156, -118, 170, 100, "#352a2a", rounding: 4)
  pen.glow(280, -58, 85, "255 140 50", 0.6 + 0.1 * (frame.seconds * 9).sin() + 0.3 * frame.air.gust)
  for i in 0..5 {
    (x, flicker) = (258 + 11 * F64(i), (frame.seconds * 8 + 9 * scatter(i)).sin())
    pen.blob(
      [(x - 11, -42), (x + 4 * flicker, -84 - 10 * flicker), (x + 11, -42)],
      if i % 2 == 0 { "#f2803b" } else { "#fbd870" },
    )
  }

  pen.box(246, -48, 68, 30, "#864f3a")
  pen.box(176, -36, 30, 22, timber)
  pen.shape(
    [(160, -58), (214, -58), (212, -49), (198, -46), (204, -36), (178, -36), (184, -47)],
    "#9ba3ad",
  )
}
