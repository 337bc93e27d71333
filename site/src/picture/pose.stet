// How a person stands, as numbers that can be blended from one gesture to the next.
import ../cast { Gesture }
import ./pen { Point, blend }

// Hands are placed from the shoulders. Most other parts go from 0 to 1.
pub data Pose {
  near_hand: Point = (2.0, 40.0),
  far_hand: Point = (8.0, 39.0),
  lean: F64 = 0.0,
  nod: F64 = 0.0,
  smile: F64 = 0.0,
  sitting: F64 = 0.0,
  // How far they've stepped along the road, and which way they face.
  step: F64 = 0.0,
  facing: F64 = 1.0,
  coat_open: F64 = 0.0,
  coat_off: F64 = 0.0,
  hat_off: F64 = 0.0,
  // Whether they hold out something small, such as a coin.
  gift: F64 = 0.0,
  notebook: F64 = 0.0,
  // How much their legs are swinging.
  pace: F64 = 0.0,
}

// The pose for a gesture, made by someone who's dressed as this pose is.
pub fn Pose.making(self, gesture: Gesture) -> Pose {
  base = Pose { coat_open: @coat_open, coat_off: @coat_off, hat_off: @hat_off }
  match gesture {
    :stand => base
    :take_notes => Pose {
      ..base,
      near_hand: (22, 12),
      far_hand: (28, 18),
      nod: 0.3,
      smile: -0.5,
      notebook: 1,
    }
    :dance => Pose {
      ..base,
      near_hand: (-32, -18),
      far_hand: (34, -22),
      lean: -0.12,
      nod: -0.25,
      smile: 1.4,
      pace: 0.8,
    }
    :bow => Pose {
      ..base,
      near_hand: (24, 24),
      far_hand: (-26, 22),
      lean: 0.42,
      nod: 0.15,
      smile: 0.6,
      hat_off: 1,
    }
    :stride => Pose {
      ..base,
      near_hand: (-18, 28),
      far_hand: (24, 18),
      lean: 0.1,
      nod: -0.25,
      smile: -1,
      step: 44,
    }
    :wave => Pose { ..base, far_hand: (32, -28), nod: -0.1, smile: 1, step: 16 }
    :bluster => Pose { ..base, near_hand: (-10, 24), far_hand: (30, -18), lean: 0.18, smile: -1.4 }
    :gaze => Pose {
      ..base,
      near_hand: (10, 14),
      far_hand: (36, 8),
      lean: -0.1,
      nod: -0.45,
      smile: 1,
    }
    :sit => Pose { ..base, near_hand: (24, 22), far_hand: (28, 18), smile: 1, sitting: 1 }
    :turn_back => Pose {
      ..base,
      far_hand: (32, -26),
      lean: 0.12,
      smile: 1.3,
      step: -72,
      facing: -1,
    }
    :spurn => Pose {
      ..base,
      near_hand: (14, 18),
      far_hand: (16, 15),
      lean: -0.08,
      nod: -0.3,
      smile: -1,
      step: -22,
      facing: -1,
    }
    :offer => Pose { ..base, far_hand: (39, 12), lean: 0.1, smile: 1, step: 16, gift: 1 }
    :huddle => Pose {
      ..base,
      near_hand: (16, 6),
      far_hand: (20, 12),
      lean: 0.14,
      nod: 0.25,
      smile: -1,
    }
    :unbutton => Pose {
      ..base,
      near_hand: (-20, 30),
      far_hand: (32, 24),
      lean: -0.07,
      smile: 1,
      coat_open: 1,
    }
    :doff => Pose { ..base, near_hand: (-30, -16), lean: -0.08, nod: -0.2, smile: 1, hat_off: 1 }
    :rest_on_coat => Pose {
      ..base,
      near_hand: (-16, 38),
      far_hand: (28, 26),
      lean: -0.25,
      smile: 1,
      sitting: 1,
      coat_off: 1,
    }
    :hang_coat => Pose { ..base, far_hand: (38, -12), step: 62, nod: -0.15, smile: 1, coat_off: 1 }
  }
}

pub fn Pose.toward(self, other: Pose, amount: F64) -> Pose {
  Pose {
    near_hand: between(@near_hand, other.near_hand, amount),
    far_hand: between(@far_hand, other.far_hand, amount),
    lean: blend(@lean, other.lean, amount),
    nod: blend(@nod, other.nod, amount),
    smile: blend(@smile, other.smile, amount),
    sitting: blend(@sitting, other.sitting, amount),
    step: blend(@step, other.step, amount),
    facing: blend(@facing, other.facing, min(2 * amount, 1.0)),
    coat_open: blend(@coat_open, other.coat_open, amount),
    coat_off: blend(@coat_off, other.coat_off, amount),
    hat_off: blend(@hat_off, other.hat_off, amount),
    gift: blend(@gift, other.gift, amount),
    notebook: blend(@notebook, other.notebook, amount),
    // Anyone who has somewhere to step to walks there.
    pace: blend(
      @pace,
      max(other.pace, min((other.step - @step).abs() / 20, 1.0)),
      min(3 * amount, 1.0),
    ),
  }
}

pub fn between(from: Point, to: Point, amount: F64) -> Point {
  (blend(from.0, to.0, amount), blend(from.1, to.1, amount))
}
