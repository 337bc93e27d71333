// The words that tell of the wager, and of each stop.
import ./game
import ./mark { Mark }
import ./reasons
import ./roads/atlas { road_count }
import ./roads/progress
import ./tales/all { wagers }
import ./wins
import ./wording

// The player may have scrolled away to the last stop's dials. In a short window, the story is a
// panel that scrolls by itself.
task show_new_stop {
  run while game.now != :prologue
  restart on game.chapter, game.position

  Window.scroll("story", 0, 0)
  Window.scroll_into_view("story")
}

pub view Story() {
  <section id="story" class="story" aria-label="The story" aria-live="polite">
    wager = game.journey.wager
    if game.now == :prologue {
      <p class="count">
        if game.chapter is :tale(index) {
          "Wager {index + 1} of {wagers.size}"
        } else {
          "The Open Road"
        }
      </p>
      <h2 class="title">{wager.title}</h2>
      <p class="goal">{wager.goal}</p>
      if game.chapter is :road(_) { <RoadRecord/> }
      <p class="banter"><b>"The wind: "</b>{wager.challenge}</p>
      <p class="banter"><b>"The sun: "</b>{wager.advice}</p>
      <p>
        "You are both the wind and the sun. Travelers keep a change only if they believe that it was their own idea."
      </p>
    } else {
      <h2>{game.here.name}</h2>
      if game.played is some(scene) {
        <p class="deed">{game.here.act(scene.choice).deed}</p>
        if game.now == :settled {
          <p class="outcome">{wording.outcome(wager.traveler, game.here, scene)}</p>
        }
      } else {
        <p>{game.here.setting}</p>
        if game.here.helped_by is some(other) {
          <p class="helped">
            "Two beliefs count here: “{game.here.about.change}” and “{other.change}.”"
          </p>
        }
        if game.here.onlooker is some(onlooker) {
          <p class="onlooker" class.gone={not reasons.is_onlooker_in_sight(game.here, game.sky)}>
            if reasons.is_onlooker_in_sight(game.here, game.sky) {
              <b>"{onlooker.name} is watching. "</b>
              {onlooker.clue}
            } else {
              "{onlooker.name} is out of sight."
            }
          </p>
        }
        if game.hint is some(hint) { <p id="hint" class="hint">{hint}</p> }
      }
    }
  </section>
}

// The best win on this road, and how many roads have been won.
view RoadRecord() {
  tally = progress.tally(wins.records)

  <div class="road-record">
    if wins.records.best(game.journey.wager.title) is some(breath) {
      <p class="best">
        "Your best win here: {breath.with_noun("breath", "breaths")}"
        <Mark breath={breath} par={game.journey.wager.par}/>
      </p>
    }
    <p class="tally">"{tally.won} of {road_count} roads won, {tally.feathers} with a feather"</p>
  </div>
}
