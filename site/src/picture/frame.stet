// What every part of the picture needs to know about the moment that's being drawn.
//
// The origin is on the road, in the middle of the picture, and y is negative above it.
import ../weather { Element, Weather, fiercest }
import ./pen { Point, blend }

// How far the picture goes on below the road.
pub const verge = 72.0

// The distance along the road from one stop to the next.
pub const stop_spacing = 780.0

const least_width = 560.0
const least_height = 420.0

// The part of the landscape that fits on the canvas, and how many pixels it has to a unit.
pub data Bounds { scale: F64 = 1.0, right: F64 = 0.0, top: F64 = 0.0 }

pub fn Bounds.fitting(width: F64, height: F64) -> Bounds {
  scale = min(width / least_width, height / least_height)
  Bounds { scale, right: width / scale / 2, top: verge - height / scale }
}

// Where an element's face is in the sky.
pub fn Bounds.seat(self, element: Element) -> Point {
  reach = min(@right - 88, 500.0)
  match element {
    :gust => (-reach, @top + 88)
    :shade => (reach - 175, @top + 66)
    :warmth => (reach, @top + 82)
  }
}

// The element whose face is at a point, which is given in pixels from the canvas's top left corner.
pub fn Bounds.face_at(self, x: F64, y: F64) -> Element? {
  Element.all.first_where(element => {
    (across, down) = @seat(element)
    (x / @scale - @right - across).hypot(y / @scale + @top - down) < 70
  })
}

// The weather as it's drawn, which follows the player's smoothly. Each amount is from 0 to 1.
pub data Air { gust: F64 = 0.0, shade: F64 = 0.0, warmth: F64 = 0.0, dusk: F64 = 0.0 }

pub fn Air.of(weather: Weather, dusk: F64) -> Air {
  Air {
    gust: F64(weather.gust) / F64(fiercest),
    shade: F64(weather.shade) / F64(fiercest),
    warmth: F64(weather.warmth) / F64(fiercest),
    dusk,
  }
}

pub fn Air.drift_toward(edit self, wanted: Air, amount: F64) {
  @gust = blend(@gust, wanted.gust, amount)
  @shade = blend(@shade, wanted.shade, amount)
  @warmth = blend(@warmth, wanted.warmth, amount)
  @dusk = blend(@dusk, wanted.dusk, amount / 3)
}

pub data Frame {
  bounds: Bounds = Bounds {},
  air: Air = Air {},
  seconds: F64 = 0.0,
  // A second clock, which runs faster the harder the wind blows.
  blown: F64 = 0.0,
  // How far along the road the middle of the picture is.
  distance: F64 = 0.0,
}

// How far the wind bends something just now. Things with different phases sway out of step.
pub fn Frame.sway(self, phase: F64) -> F64 {
  @air.gust * 0.8 + (0.08 + 0.25 * @air.gust) * (@blown * 2 + phase).sin()
}

// Calls `draw` with the number and the x of each item in an endless row, of those that can be seen.
// A row that's far away has a low `pace`, and goes by more slowly than the road.
pub fn Frame.along(self, gap: F64, pace: F64, draw: fn(Int, F64)) {
  middle = @distance * pace
  first = ((middle - @bounds.right) / gap).floor().to_int_clamped() - 1
  last = ((middle + @bounds.right) / gap).ceil().to_int_clamped() + 1
  for i in first..=last { draw(i, F64(i) * gap - middle) }
}
