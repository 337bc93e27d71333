// The wait for storage. No wager is shown until it answers, or the player gives up on it.
import ./game
import ./journeys

// These happen in one turn, so the game is first drawn with its journey already in place.
fn stop_looking() {
  if not journeys.is_looking { return }
  journeys.end_search()
  game.come_back()
}

pub view Looking() {
  // Storage usually answers at once, and then nothing should flash by.
  var is_slow = false
  var can_give_up = false

  task hear_answer {
    await until journeys.has_answer
    stop_looking()
  }

  task wait {
    await sleep(1s)
    @is_slow = true
    await sleep(4s)
    @can_give_up = true
  }

  <main class="looking">
    <h1 class.unseen={not @is_slow}>"Reasons of Their Own"</h1>
    <p role="status">
      if @is_slow { "Looking for your journeys…" }
    </p>
    <div class="way-out">
      if @can_give_up {
        <button class="primary" on.click={stop_looking()}>"Play without them"</button>
      }
    </div>
  </main>
}
