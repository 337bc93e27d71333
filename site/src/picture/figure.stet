// Draws a person, with the origin on the ground between their feet.
import ./costume { Costume }
import ./frame { Frame }
import ./head
import ./pen { Pen, Point, blend }
import ./pose { Pose, between }

const hip_height = 44.0

// These are measured from the hips.
const shoulder: Point = (0.0, -40.0)
const brow: Point = (3.0, -73.0)

const arm_length = 42.0

pub data Figure { costume: Costume, pose: Pose }

pub fn Figure.draw(self, pen: Pen, frame: Frame) {
  swing = @pose.pace * (frame.seconds * 13).sin()
  hips = blend(-hip_height, -9, @pose.sitting) - 3 * swing.abs() + 0.6 * (frame.seconds * 2).sin()

  pen.at(@pose.step, 6, size: @costume.size * 1.12, facing: @pose.facing, () => {
    pen.oval(4 + 14 * @pose.sitting, 1, 28 + 16 * @pose.sitting, 4.5, "rgb(90 65 30 / 0.2)")
    if @pose.coat_off > 0.5 { pen.oval(0, -1, 36 * @pose.sitting, 6, @costume.coat) }
    @draw_leg(pen, hips, 6 - 20 * swing)
    @draw_leg(pen, hips, -6 + 20 * swing)
    pen.at(0, hips, turn: @pose.lean + 0.06 * @pose.pace, () => @draw_body(pen, frame, swing))
  })
}

fn Figure.draw_leg(self, pen: Pen, hips: F64, stride: F64) {
  foot = between((stride, -4), (40 + stride / 2, -4), @pose.sitting)
  knee =
    between((stride * 0.6 + 2 + 4 * @pose.pace, hips / 2), (22 + stride / 2, -22), @pose.sitting)
  pen.line([(0, hips), knee, foot], 9, @costume.legs)
  pen.oval(foot.0 + 3, foot.1 + 1, 9, 4.2, "#33271f")
}

fn Figure.draw_body(self, pen: Pen, frame: Frame, swing: F64) {
  near_hand = (shoulder.0 + @pose.near_hand.0 - 16 * swing, shoulder.1 + @pose.near_hand.1)
  far_hand = (shoulder.0 + @pose.far_hand.0 + 16 * swing, shoulder.1 + @pose.far_hand.1)
  wind = frame.sway(0) * @pose.facing

  @draw_arm(pen, far_hand)
  pen.disc(far_hand.0 + 4, far_hand.1 - 8, 7 * @pose.gift, "#e58a2b")
  pen.at(0, 0, facing: @costume.girth, () => @draw_clothes(pen, wind))
  @draw_scarf(pen, frame, wind)
  pen.at(3, -46, turn: @pose.nod, () => {
    pen.at(0, -15, () => head.draw_head(pen, frame, @costume, @pose.smile))
    if @pose.hat_off < 0.02 {
      pen.at(0, -27, turn: 0.1 * wind - 0.08, () => head.draw_hat(pen, @costume))
    }
  })

  pen.faded(@pose.coat_off - @pose.sitting, () => @draw_carried_coat(pen, far_hand, wind))
  pen.at(far_hand.0, far_hand.1, size: @pose.notebook, turn: -0.5, () => {
    pen.box(-10, -7, 28, 7, "#fffaf0")
    pen.box(-11, -1, 30, 3, "#7a4a35")
  })

  @draw_arm(pen, near_hand)
  if @pose.hat_off >= 0.02 {
    (x, y) = between(brow, (near_hand.0 - 8, near_hand.1 + 10), @pose.hat_off)
    pen.at(x, y, turn: -1.1 * @pose.hat_off, () => head.draw_hat(pen, @costume))
  }
}

fn Figure.draw_clothes(self, pen: Pen, wind: F64) {
  pen.box(-14, -47, 29, 54, @costume.legs, rounding: 12)
  pen.box(-14.5, -47, 30, 45, @costume.shirt, rounding: 11)
  pen.line([(5, -44), (7, -3)], 2.5, @costume.legs)

  hem = blend(if @costume.has_skirt { 37.0 } else { 26.0 }, 9, @pose.sitting)
  flare = if @costume.has_skirt { 27.0 } else { 21.0 }
  (gap, flap) = (16 * @pose.coat_open, 14 * wind)
  pen.faded(1 - @pose.coat_off, () => {
    pen.blob(
      [
        (-15, -49),
        (15 - gap, -49),
        (19 - gap, -18),
        (flare - 1.5 * gap + flap, hem - flap / 3),
        (flare - 1.5 * gap + flap, hem - flap / 3),
        (0, hem + 3),
        (flap - flare - gap / 2, hem),
        (flap - flare - gap / 2, hem),
        (-17, -14),
      ],
      @costume.coat,
    )
    for i in 0..4 {
      pen.disc(11 + F64(i) - gap, -33 + 11 * F64(i), 1.8, @costume.scarf)
    }
  })
}

// The scarf hangs down in still air, and streams out in a wind.
fn Figure.draw_scarf(self, pen: Pen, frame: Frame, wind: F64) {
  flutter = 6 * frame.air.gust * (frame.blown * 5).sin()
  end = (10 + 38 * wind, -22 - 26 * wind.abs() + flutter)
  pen.curve((6, -45), (10 + 18 * wind, -38 - flutter), end, 6, @costume.scarf)
  pen.line([(-7, -47), (11, -45)], 8, @costume.scarf)
}

fn Figure.draw_carried_coat(self, pen: Pen, hand: Point, wind: F64) {
  pen.at(hand.0 + 6, hand.1, size: 1.35, turn: -0.5 * wind, () => {
    pen.blob([(-3, -8), (9, -4), (17, 42), (0, 38), (-13, 42)], @costume.coat)
    for y in [10.0, 19.0, 28.0] { pen.disc(4, y, 1.7, @costume.scarf) }
  })
}

// The elbow bends as far as it has to for the arm to keep its length.
fn Figure.draw_arm(self, pen: Pen, hand: Point) {
  (across, down) = (hand.0 - shoulder.0, hand.1 - shoulder.1)
  reach = max(across.hypot(down), 1.0)
  bend = max(arm_length * arm_length - reach * reach, 0.0).sqrt() / 2 / reach
  elbow = (shoulder.0 + across / 2 - down * bend, shoulder.1 + down / 2 + across * bend)
  pen.line([shoulder, elbow, hand], 11, "rgb(40 20 10 / 0.22)")
  pen.line(
    [shoulder, elbow, hand],
    9,
    if @pose.coat_off > 0.5 { @costume.shirt } else { @costume.coat },
  )
  pen.disc(hand.0, hand.1, 5, @costume.skin)
}
