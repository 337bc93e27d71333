// Stands in for the game until storage answers.
import ./journeys

pub view Looking() {
  // Storage usually answers at once, and then nothing should flash by.
  var is_slow = false
  var can_give_up = false

  task wait {
    await sleep(1s)
    @is_slow = true
    await sleep(4s)
    @can_give_up = true
  }

  <main class="looking">
    <h1 class.unseen={not @is_slow}>"Reasons of Their Own"</h1>
    <p role="status">
      if @is_slow { "Looking for your journeys…" }
    </p>
    <div class="way-out">
      if @can_give_up {
        <button class="primary" on.click={journeys.give_up()}>"Play without them"</button>
      }
    </div>
  </main>
}
