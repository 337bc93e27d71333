// The stops that have no building. Each is drawn around the spot where the traveler stands.
import ./frame { Frame, verge }
import ./pen { Pen, scatter }

pub const timber = "#5d4330"
pub const stone = "#b9b0a0"
pub const dark_stone = "#938a7c"

pub fn draw_tree(pen: Pen, frame: Frame, x: F64, y: F64, size: F64, fruit: Str? = none) {
  pen.at(x, y, size: size, () => {
    pen.oval(0, 0, 52, 6, "rgb(40 70 30 / 0.2)")
    pen.blob([(-16, 3), (-5, -20), (-7, -90), (7, -90), (5, -20), (16, 3)], timber)
    pen.at(0, -50, turn: 0.16 * frame.sway(y + size * 9), () => {
      pen.line([(-28, -40), (0, -8), (26, -42)], 6, timber)
      for (across, up, radius) in [(-40.0, -48.0, 30.0), (40.0, -50.0, 31.0), (0.0, -70.0, 46.0)] {
        pen.disc(across, up, radius, "#4c7d47")
      }

      for (across, up) in [(-28.0, -68.0), (6.0, -88.0), (32.0, -66.0)] {
        pen.disc(across, up, 25, "#639551")
      }

      color = fruit else return
      for i in 0..11 {
        pen.disc(
          F64(i) * 10.5 - 53,
          -38 - scatter(i + 20) * (66 - 8 * (F64(i) - 5).abs()),
          4.6,
          color,
        )
      }
    })
  })
}

pub fn draw_fence(pen: Pen, from: F64, posts: Int, color: Str = "#8a6a48") {
  to = from + 38 * F64(posts - 1)
  for y in [-50.0, -35.0] { pen.line([(from - 8, y), (to + 8, y)], 4, color) }
  for i in 0..posts {
    pen.box(from + 38 * F64(i) - 3, -60, 6, 40, color, rounding: 2)
  }
}

pub fn draw_milestone(pen: Pen, frame: Frame) {
  draw_tree(pen, frame, -215, -26, 1.15)
  draw_fence(pen, 150, 6)
  pen.box(76, -58, 30, 44, stone, rounding: 13)
  for y in [-44.0, -36.0] { pen.line([(85, y), (97, y)], 2, timber) }
  pen.oval(91, -16, 24, 5, "#7ba455")
}

pub fn draw_hayfield(pen: Pen, frame: Frame) {
  pen.blob([(-420, -18), (-250, -84), (250, -92), (460, -18), (0, -18)], "#e3c66b")
  for (x, y, size) in [
    (-120.0, -62.0, 0.5), (290.0, -56.0, 0.6), (-215.0, -36.0, 0.85), (160.0, -32.0, 1.15),
  ] {
    pen.at(x, y, size: size, () => draw_haystack(pen, frame))
  }

  draw_fence(pen, -130, 7)
}

fn draw_haystack(pen: Pen, frame: Frame) {
  pen.blob([(-56, 0), (-56, 0), (-52, -62), (0, -112), (52, -62), (56, 0), (56, 0)], "#d3a23f")
  pen.blob([(-56, -40), (-34, -80), (0, -108), (34, -80), (56, -40), (0, -52)], "#e9c15c")
  for i in -3..=3 {
    pen.line([(F64(i) * 12, -34 + 8 * scatter(i)), (F64(i) * 13.5, -12)], 1.6, "#b5852c")
  }

  pen.line([(0, -96), (0, -122)], 3, timber)
  pen.curve(
    (0, -120),
    (10, -120),
    (8 + 20 * frame.sway(1), -108 - 14 * frame.air.gust),
    3,
    "#b5402f",
  )
}

pub fn draw_orchard(pen: Pen, frame: Frame) {
  for x in [-270.0, -60.0, 60.0, 270.0] { draw_tree(pen, frame, x, -52, 0.7, fruit: "#eebb4d") }
  for x in [-165.0, 165.0] { draw_tree(pen, frame, x, -24, 1.25, fruit: "#d9482f") }
  for side in [0.0, 16.0] {
    pen.line([(222 + side, -20), (192 + side, -124)], 3, "#c9a56b")
  }

  for i in 1..=6 {
    pen.line(
      [(222 - 4.3 * F64(i), -20 - 15 * F64(i)), (238 - 4.3 * F64(i), -20 - 15 * F64(i))],
      2.5,
      "#c9a56b",
    )
  }

  for i in 0..9 {
    x = F64(i) * 52 - 220 + 20 * scatter(i)
    pen.disc(x, -18 - 5 * scatter(i + 1), 4.2, "#d9482f")
    pen.oval(x + 8 * frame.sway(F64(i)), 14 * scatter(i + 2) - 4, 24, 3.5, "rgb(70 80 50 / 0.15)")
  }
}

// How far the river reaches to each side of the middle of the bridge.
pub const river_reach = 215.0

pub fn draw_bridge(pen: Pen, frame: Frame) {
  pen.shape(
    [
      (70, -62),
      (-20, -52),
      (-135, -18),
      (-river_reach, verge),
      (river_reach, verge),
      (150, -18),
      (95, -50),
      (130, -62),
    ],
    "#79b3c9",
  )
  draw_tree(pen, frame, 285, -28, 1.05)
  pen.blob(
    [(-215, -14), (-215, -14), (-170, -44), (0, -54), (170, -44), (215, -14), (215, -14)],
    stone,
  )
  pen.curve((-180, -38), (0, -64), (180, -38), 7, dark_stone)
  for i in -6..=6 {
    pen.box(F64(i) * 27 - 9, -27 - 9 * F64(i.floor_mod(2)), 17, 6, "#a79d8d", rounding: 3)
  }

  pen.box(-215, -17, 430, 36, "#d8caab", rounding: 10)
  pen.shape([(-225, 18), (225, 18), (190, 64), (-190, 64)], stone)
  pen.line([(-222, 20), (222, 20)], 7, dark_stone)
  for x in [-112.0, 0.0, 112.0] {
    pen.blob(
      [(x - 47, 65), (x - 47, 65), (x - 42, 29), (x + 42, 29), (x + 47, 65), (x + 47, 65)],
      "#4f8299",
    )
    for i in 0..3 {
      ripple = x - 22 + 12 * F64(i) + 7 * (frame.blown + x + F64(i) * 2).sin()
      pen.line([(ripple, 50 + 8 * F64(i)), (ripple + 18, 50 + 8 * F64(i))], 2, "#b9dde6")
    }
  }

  for x in [-205.0, 205.0] {
    pen.box(x - 10, -60, 20, 46, dark_stone, rounding: 3)
    pen.disc(x, -66, 9, stone)
  }
}

pub fn draw_crossroads(pen: Pen, frame: Frame) {
  pen.blob(
    [
      (110, -12), (110, -12), (200, -48), (150, -72), (250, -84), (176, -70), (262, -50),
      (220, -12), (220, -12),
    ],
    "#e6d0a0",
  )
  draw_tree(pen, frame, -200, -26, 1.1)
  draw_fence(pen, 285, 3)
  pen.at(88, -18, turn: 0.04 * frame.sway(1), () => {
    pen.line([(0, 0), (0, -134)], 7, timber)
    for (y, facing) in [(-118.0, 1.0), (-92.0, -1.0)] {
      pen.at(0, y, turn: -0.08, facing: facing, () => {
        pen.shape([(-12, -10), (42, -10), (54, 0), (42, 10), (-12, 10)], "#f6ead0")
        pen.line([(2, 0), (36, 0)], 2.5, "#8a6a48")
      })
    }
  })
}

pub fn draw_wood(pen: Pen, frame: Frame) {
  for row, color in ["#527a63", "#3d6550", "#2c5140"] {
    for i in -4..=4 {
      x = 78 * F64(i) + 26 * F64(row - 1) + 20 * scatter(i + 9 * row)
      if row == 2 and x.abs() < 90 { continue }
      size = 0.85 + 0.2 * F64(row) + 0.3 * scatter(i + row) - 0.06 * F64(i.abs())
      pen.at(
        x,
        -48 + 13 * F64(row),
        size: size,
        turn: 0.07 * frame.sway(F64(i)),
        () => draw_fir(pen, color),
      )
    }
  }

  for x in [-70.0, 84.0, 100.0] {
    pen.line([(x, -16), (x, -25)], 4, "#f6ead0")
    pen.oval(x, -27, 8, 4.5, "#d9482f")
  }
}

fn draw_fir(pen: Pen, color: Str) {
  pen.box(-4, -30, 8, 30, timber)
  for tier in 0..3 {
    (width, base) = (42 - 10 * F64(tier), -22 - 36 * F64(tier))
    pen.shape([(-width, base), (0, base - 64), (width, base)], color)
  }
}
