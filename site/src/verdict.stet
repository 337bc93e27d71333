// How a wager ended, and the story that the traveler now tells about the day.
import icons { Icon }
import ./game
import ./mark
import ./wording

pub view Verdict() {
  wager = game.journey.wager
  is_won = game.verdict == some(:won)

  <section class="verdict" class.won={is_won}>
    <div role="status">
      <h2>
        if is_won { "The wager is won" } else { "The wager is lost" }
      </h2>
      <p>
        if is_won { {wager.moral} } else { {wager.regret} }
      </p>
      <p class="score">
        if is_won {
          <Icon name={mark.icon(game.journey.breath(), wager.par)}/>
          {wording.score(game.journey.breath(), wager.par)}
        } else {
          short = wager.steps_to_go(game.journey.scenes[wager.road.size].before.beliefs)
          "{wager.traveler} reached the calm {short.with_noun("step", "steps")} of belief short."
        }
      </p>
    </div>
    <Memoir/>
  </section>
}

view Memoir() {
  <div class="memoir">
    <h3>"The day, as {game.journey.wager.traveler} tells it"</h3>
    <ol>
      for i, scene in game.journey.scenes key i {
        <li class={wording.scene_class(scene)}>
          {wording.thought(game.journey.stop_at(i), scene)}
        </li>
      }
    </ol>
  </div>
}
