// The canvas, and the loop that keeps its picture following the game.
import browser
import ./beat
import ./game
import ./picture/costume { Costume }
import ./picture/figure { Figure }
import ./picture/frame { Bounds, Frame, stop_spacing, verge }
import ./picture/land
import ./picture/light
import ./picture/pen { Pen }
import ./picture/places
import ./picture/pose { Pose }
import ./picture/sky
import ./staging

live sites = staging.sites(game.trip)
live wanted_pose = staging.traveler_pose(game.trip, game.position, game.now)

pub view Stage(children: view()) {
  <div class="stage">
    <canvas role="img" aria-label="A country road" on.mount={await animate(element)}></canvas>
    <div class="overlay">children()</div>
  </div>
}

fn animate(canvas: HTMLCanvasElement) {
  pen = Pen { context: canvas.get_context("2d") else return }
  var moment = Frame { distance: destination() }
  var stance = @wanted_pose
  var last_time = await Window.next_frame()
  loop {
    time = await Window.next_frame()
    seconds = (time - last_time) / 1000
    advance(edit moment, seconds)
    stance = stance.toward(@wanted_pose, 1 - (-4 * seconds).exp())
    last_time = time
    moment.bounds = fit(canvas, pen) else continue
    paint(pen, moment, stance)
  }
}

// Gives the canvas a pixel for each of the screen's, and puts the pen's origin on the road.
fn fit(canvas: HTMLCanvasElement, pen: Pen) -> Bounds? {
  density = min(window.device_pixel_ratio, 2.0)
  width = (F64(canvas.client_width) * density).round().to_int_clamped()
  height = (F64(canvas.client_height) * density).round().to_int_clamped()
  if width == 0 or height == 0 { return none }
  if canvas.width != width { canvas.width = width }
  if canvas.height != height { canvas.height = height }

  bounds = Bounds.fitting(F64(width), F64(height))
  pen.context.set_transform(
    bounds.scale,
    0,
    0,
    bounds.scale,
    F64(width) / 2,
    F64(height) - verge * bounds.scale,
  )
  bounds
}

// The prologue takes place one stop before the first.
fn destination() -> F64 {
  stop_spacing * F64(if game.now == :prologue { -1 } else { game.position })
}

fn advance(edit moment: Frame, seconds: F64) {
  is_still = Window.matches_media("(prefers-reduced-motion: reduce)")
  day_gone = F64(game.position) / F64(game.trip.wager.road.size)
  moment.air.drift_toward(game.sky, day_gone.powi(3), 1 - (-3.5 * seconds).exp())

  // The traveler walks forward, but going back to an earlier stop is a cut.
  stride = stop_spacing * seconds * 1000 / F64(beat.walk_time.ms())
  is_walking = game.now == :walking and not is_still
  moment.distance = if is_walking {
    min(moment.distance + stride, destination())
  } else {
    destination()
  }

  if is_still { return }
  moment.seconds += seconds
  moment.blown += seconds * (0.6 + 4 * moment.air.gust)
}

fn paint(pen: Pen, moment: Frame, stance: Pose) {
  sky.draw_sky(pen, moment)
  land.draw_land(pen, moment)
  places.draw_sites(pen, moment, @sites)
  Figure { costume: Costume.of(game.trip.wager.person), pose: stance }.draw(pen, moment)
  light.draw_light(pen, moment)
  sky.draw_faces(pen, moment, game.is_last_stop)
}
