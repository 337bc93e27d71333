// The canvas, and the loop that keeps its picture following the game.
import browser
import ./beat
import ./game
import ./picture/frame { Air, Bounds, Frame, stop_spacing, verge }
import ./picture/pen { Pen }
import ./picture/tableau { Tableau }
import ./staging
import ./weather { Element }

live wanted = Tableau {
  traveler: game.journey.wager.person,
  pose: staging.traveler_pose(game.journey, game.position, game.now),
  sites: staging.sites(game.journey, game.position, game.now, game.sky),
  credit: staging.credit_for(game.played, game.now),
  is_sky_asleep: game.is_last_stop,
}

var is_cut_due = false

// Has the next frame show just what's wanted, with nothing easing in.
pub fn cut() { @is_cut_due = true }

pub view Stage(children: view()) {
  var is_over_face = false

  <div class="stage">
    <canvas
      role="img"
      aria-label="{game.journey.wager.traveler} on a country road, under the wind, a cloud and the sun"
      on.mount={await animate(element)}
    ></canvas>
    // Pressing a face is a shortcut for its dial, which is there for the keyboard.
    <div
      class="overlay"
      role="presentation"
      class.stirrable={@is_over_face and game.can_set_weather}
      on.pointermove={@is_over_face = face_under(event) is not none}
      on.click={if face_under(event) is some(face) { game.stir(face) }}
    >
      children()
    </div>
  </div>
}

fn face_under(pointer: PointerEvent) -> Element? {
  Bounds.fitting(pointer.width, pointer.height).face_at(pointer.x, pointer.y)
}

fn animate(canvas: HTMLCanvasElement) {
  pen = Pen { context: canvas.get_context("2d") else return }
  var moment = Frame { distance: destination() }
  var shown = @wanted
  var last_time = await Window.next_frame()
  loop {
    time = await Window.next_frame()
    seconds = (time - last_time) / 1000
    advance(edit moment, seconds)
    shown = shown.toward(wanted_at(moment.distance), seconds)
    if @is_cut_due {
      // Nothing is left easing in, so no weather lingers into the calm scene either.
      moment.air = wanted_air()
      shown = Tableau { ..@wanted, credit_drawn: 1 }
      @is_cut_due = false
    }

    last_time = time
    moment.bounds = fit(canvas, pen) else continue
    shown.paint(pen, moment)
  }
}

// A walk that was interrupted outlasts its stretch of road, so the traveler waits at the end of it.
fn wanted_at(distance: F64) -> Tableau {
  var tableau = @wanted
  if game.now == :walking and distance == destination() { tableau.pose.pace = 0 }
  tableau
}

// Gives the canvas a pixel for each of the screen's, and puts the pen's origin on the road.
fn fit(canvas: HTMLCanvasElement, pen: Pen) -> Bounds? {
  density = min(window.device_pixel_ratio, 2.0)
  width = (F64(canvas.client_width) * density).round().to_int_clamped()
  height = (F64(canvas.client_height) * density).round().to_int_clamped()
  if width == 0 or height == 0 { return none }
  if canvas.width != width { canvas.width = width }
  if canvas.height != height { canvas.height = height }

  bounds = Bounds.fitting(F64(width), F64(height))
  pen.context.set_transform(
    bounds.scale,
    0,
    0,
    bounds.scale,
    F64(width) / 2,
    F64(height) - verge * bounds.scale,
  )
  bounds
}

// The prologue takes place one stop before the first.
fn destination() -> F64 {
  stop_spacing * F64(if game.now == :prologue { -1 } else { game.position })
}

fn wanted_air() -> Air {
  day_gone = F64(game.position) / F64(game.journey.wager.road.size)
  Air.of(game.sky, day_gone.powi(3))
}

fn advance(edit moment: Frame, seconds: F64) {
  is_still = Window.matches_media("(prefers-reduced-motion: reduce)")
  moment.air.drift_toward(wanted_air(), 1 - (-3.5 * seconds).exp())

  // The traveler walks forward, but going back to an earlier stop is a cut.
  stride = stop_spacing * seconds * 1000 / F64(beat.walk_time.ms())
  is_walking = game.now == :walking and not is_still
  moment.distance = if is_walking {
    min(moment.distance + stride, destination())
  } else {
    destination()
  }

  if is_still { return }
  moment.seconds += seconds
  moment.blown += seconds * (0.6 + 4 * moment.air.gust)
}
