// What's said and thought over the picture.
import ./game
import ./mind { Choice }
import ./reasons
import ./wording

pub view Bubbles() {
  if game.now == :prologue {
    <p class="speech wind"><b>"The wind"</b>{game.journey.wager.challenge}</p>
    <p class="speech sun"><b>"The sun"</b>{game.journey.wager.advice}</p>
  } else if not game.is_last_stop {
    <p class="aim">
      {game.journey.wager.goal}
      <small>{wording.belief_to_go(game.journey.wager.steps_to_go(game.shown_mind.beliefs))}</small>
    </p>
  }
  <div class="mind" role="status">
    if game.now == :choosing {
      <Balance/>
    } else if game.now == :lull {
      <p class="hush">"The weather holds its breath."</p>
    } else if game.now.shows_reason() and game.played is some(scene) {
      <p class="bubble thought {wording.scene_class(scene)}">{wording.thought(game.here, scene)}</p>
    }
  </div>
}

// Shows what the traveler is about to do, but not what they'll make of it.
view Balance() {
  live leaning = reasons.leaning(game.here, game.shown_mind.beliefs, game.sky)
  live favorite = reasons.choose(game.here, game.shown_mind.beliefs, game.sky)

  <div class="bubble balance leans-{@favorite.name}">
    <p class="options">
      for choice in Choice.all {
        <span class.favorite={choice == @favorite}>{game.here.act(choice).label}</span>
      }
    </p>
    // The track has six notches on each side of the tipping point.
    <div class="track"><i style.left="{(F64(@leaning.clamp(-5, 6)) + 5.5) / 0.12}%"></i></div>
    <small>{wording.margin(@leaning)}</small>
  </div>
}
