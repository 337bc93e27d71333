// The people who wait at a stop.
import ../cast { Person }
import ./costume { Costume }
import ./figure { Figure }
import ./frame { Frame }
import ./pen { Pen, Point }
import ./pose { Pose }

// Where an onlooker stands to watch.
pub const lookout: Point = (205.0, -12.0)

pub fn draw_company(pen: Pen, frame: Frame, person: Person, is_pleased: Bool) {
  pose = Pose {
    step: 112,
    facing: -1,
    far_hand: (24, 26),
    smile: if is_pleased { 1 } else { -0.4 },
  }

  Figure { costume: Costume.of(person), pose }.draw(pen, frame)
}

// An onlooker peers at the traveler, and hurries off as `gone` goes from 0 to 1.
pub fn draw_onlooker(pen: Pen, frame: Frame, person: Person, gone: F64) {
  pose = if gone > 0.05 {
    Pose { step: 110 * gone, pace: 1, lean: 0.15, far_hand: (36, -8) }
  } else {
    Pose { facing: -1, near_hand: (20, -24), lean: 0.12 }
  }

  pen.at(lookout.0, lookout.1, size: 0.9, () => {
    pen.faded(
      3 * (0.95 - gone),
      () => Figure { costume: Costume.of(person), pose }.draw(pen, frame),
    )
  })
}
