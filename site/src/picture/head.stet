// A person's head and hat. The origin is the middle of the head, which faces right.
import ./costume { Costume }
import ./frame { Frame }
import ./pen { Pen }

const ink = "#3a2a22"

pub fn draw_head(pen: Pen, frame: Frame, costume: Costume, smile: F64) {
  pen.disc(-3, -2, 15.5, costume.hair)
  if costume.has_skirt { pen.disc(-16, 5, 7, costume.hair) }
  pen.oval(2, 2, 13, 13.5, costume.skin)
  pen.blob([(-16, -4), (-6, -19), (17, -13), (8, -7), (-4, -6), (-7, 7)], costume.hair)
  pen.oval(15, 3, 4.5, 3.6, costume.skin)
  pen.faded(0.35 + 0.55 * frame.air.warmth, () => pen.disc(2, 6, 3.8, "#e5735c"))

  is_blinking = (frame.seconds + costume.size * 7).floor_mod(4.0) > 3.87
  pen.oval(8, -1.5, 1.6, if is_blinking { 0.4 } else { 2.2 }, ink)
  pen.line([(5, -6 + smile * 0.5), (11, -5.5 - smile)], 1.4, costume.hair)
  pen.curve((6, 10 - smile), (9, 11 + 2.5 * smile), (12.5, 9.5), 1.3, ink)
  if costume.has_whiskers { pen.curve((15, 7), (9, 9), (4, 6), 3.2, costume.hair) }
  if costume.has_spectacles {
    pen.faded(0.5, () => pen.disc(9, -1, 5.2, "#fff"))
    pen.line([(4, -2), (-5, -3)], 1, ink)
  }
}

// The origin is where the hat meets the brow.
pub fn draw_hat(pen: Pen, costume: Costume) {
  felt = costume.felt
  match costume.hat {
    :bare => return
    :round => {
      pen.blob([(-14, 5), (-15, -17), (14, -17), (14, 5)], felt)
      pen.box(-14, -4, 28, 4, costume.scarf)
      pen.oval(0, 1, 23, 3.5, felt)
    }
    :tall => {
      pen.shape([(-12, 0), (-15, -28), (14, -28), (11, 0)], felt)
      pen.box(-12.5, -7, 24, 4, costume.scarf)
      pen.oval(0, 0, 20, 3, felt)
    }
    :cocked => {
      pen.curve((0, -14), (-4, -34), (-20, -28), 6, "#fbf3df")
      pen.blob([(-34, 5), (-12, -6), (0, -26), (12, -6), (34, 5), (0, 2)], felt)
      pen.disc(2, -8, 3.5, costume.scarf)
    }
    :bonnet => {
      pen.blob([(-22, 22), (-22, -10), (8, -12), (24, 2), (2, 0), (-6, 22)], felt)
      pen.line([(-3, -7), (-9, 18)], 2.5, costume.scarf)
    }
    :cap => {
      pen.blob([(-20, 6), (-16, -12), (12, -12), (16, 4)], felt)
      pen.oval(14, 1, 10, 2.4, felt)
    }
  }
}
