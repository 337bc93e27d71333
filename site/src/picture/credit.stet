// Points out whatever the traveler has given the credit to.
import browser
import math { tau }
import ../mind { Choice }
import ../reasons { Cause }
import ./frame { Frame }
import ./pen { Pen, Point, scatter }
import ./people
import ./pose { between }

pub data Credit { reason: Cause, choice: Choice }

const accusing = "#b5402f"
const ring_radius = 64.0

// The mark is drawn in as `progress` goes from 0 to 1.
pub fn Credit.draw(self, pen: Pen, frame: Frame, traveler_x: F64, progress: F64) {
  head = (traveler_x, -135.0)
  match @reason {
    :character => pen.faded(progress, () => draw_conviction(pen, frame, traveler_x, @choice))
    :weather(element) => draw_blame(pen, head, frame.bounds.seat(element), progress)
    :onlooker => draw_blame(pen, head, (people.lookout.0, people.lookout.1 - 90), progress)
  }
}

// A dotted line runs from the traveler to the culprit, and rings it.
fn draw_blame(pen: Pen, from: Point, to: Point, progress: F64) {
  length = (to.0 - from.0).hypot(to.1 - from.1)
  var along = 44.0
  while along < (length - ring_radius) * min(2 * progress, 1.0) {
    (x, y) = between(from, to, along / length)
    pen.disc(x, y, 2.8, accusing)
    along += 13
  }

  pen.context.begin_path()
  pen.context.arc(to.0, to.1, ring_radius, 0, tau * max(2 * progress - 1, 0.0))
  pen.stroke(4, accusing)
}

// A change that's owned rises in gold sparks, and a habit that's owned settles like ash.
fn draw_conviction(pen: Pen, frame: Frame, x: F64, choice: Choice) {
  is_change = choice == :change
  pen.glow(x, -70, 110, if is_change { "255 226 130" } else { "70 80 120" }, 0.4)
  for i in 0..16 {
    age = (frame.seconds * 0.3 + scatter(i)).floor_mod(1.0)
    y = -15 - 150 * (if is_change { age } else { 1 - age })
    side = (if i % 2 == 0 { 1.0 } else { -1.0 }) * (32 + 40 * scatter(i + 30))
    pen.at(x + side, y, size: (age * tau / 2).sin(), () => {
      if is_change { draw_spark(pen) } else { pen.disc(0, 0, 3, "#55607f") }
    })
  }
}

fn draw_spark(pen: Pen) {
  pen.shape([(0, -9), (2, -2), (9, 0), (2, 2), (0, 9), (-2, 2), (-9, 0), (-2, -2)], "#ffe27a")
}
