// What the traveler believes about themselves, on a scale for each trait that matters.
import ./game
import ./mind { Trait, firmest }
import ./wording

pub view Beliefs() {
  <section class="beliefs" aria-label="Beliefs">
    for about in game.journey.wager.traits() { <Belief about={about}/> }
  </section>
}

view Belief(about: Trait) {
  conviction = game.shown_mind.beliefs.in_trait(about)

  <div class="belief" role="img" aria-label={wording.belief(about, conviction)}>
    <span class.held={conviction < 0}>{about.habit}</span>
    <span class="scale">
      for mark in -firmest..=firmest {
        <i
          class.habit={conviction <= mark < 0}
          class.change={0 < mark <= conviction}
          class.middle={mark == 0}
        ></i>
      }
    </span>
    <span class.held={conviction > 0}>{about.change}</span>
  </div>
}
