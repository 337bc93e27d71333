// A game about the wind, the sun, and the reasons that people give for what they do.
import icons { Icon }
import storage
import widgets/tooltips { Tooltips }
import ./beliefs { Beliefs }
import ./bubbles { Bubbles }
import ./chapters { Chapters }
import ./commands
import ./dials { Dials }
import ./game
import ./guide { Guide, HandsOff, Primer }
import ./journeys
import ./ledger { Ledger }
import ./looking { Looking }
import ./pauses
import ./play { Play }
import ./records { Win }
import ./signpost { Signpost }
import ./stage { Stage }
import ./story { Story }
import ./toolbar { Toolbar }
import ./verdict { Verdict }
import ./wins

// A control can hurry a beat only by Play.skip, which leaves the calm scene alone.
claim never uses Play.end_beat except [game.keep_time, Play.skip]

// No control can go around Play.win, which decides whether there's a win to save.
claim never uses Win.new except [Play.win]

// Only the passing of time saves a win, and nothing else opens the place where they're saved.
// package.stet keeps other files from going to storage directly.
claim never uses wins.save except [game.keep_time]
claim never uses wins.try_again except [game.keep_wins]
claim never uses storage.records except [wins.saved, journeys.kept, journeys.opened]

// Nothing is saved in local storage, where another tab or a killed browser could undo it.
claim never uses Storage.set except [Storage.set_file]

// A page that hasn't found what's kept can't save over it, since no other has the browser's shelf.
claim before journeys.write_journey(_, _) { journeys.journeys_shelf() returned :browser }
claim before journeys.write_open(_, _) { journeys.last_open_shelf() returned :browser }

// The search for what's kept ends in one place, which then opens the first wager.
claim never uses journeys.end_search except [looking.stop_looking]
claim never uses game.come_back except [looking.stop_looking]

view Page() {
  // A control can keep a journey, but can't write or remove a win.
  claim never uses Storage.set except [journeys.write_journey, journeys.write_open]

  if journeys.is_looking { <Looking/> } else { <Game/> }
}

view Game() {
  <main on.keydown={commands.hear(event)}>
    <header>
      <h1>"Reasons of Their Own"</h1>
      <Chapters/>
      <Signpost/>
      <button
        class="ghost icon"
        aria-label="How to play"
        data-tip="How to play"
        on.click={pauses.open_guide()}
      >
        <Icon name={icons.book_open}/>
      </button>
    </header>
    <Stage>
      <Bubbles/>
      <Beliefs/>
    </Stage>
    <div class="desk">
      <Story/>
      <Workings/>
    </div>
    <footer><Toolbar/></footer>
    <Tooltips/>
    if pauses.shows_guide { <Guide on.close={pauses.close_guide()}/> }
  </main>
}

// The panel beside the story.
view Workings() {
  if game.now == :prologue {
    <Primer/>
  } else if game.verdict is not none {
    <Verdict/>
  } else if game.is_last_stop {
    <HandsOff traveler={game.journey.wager.traveler}/>
  } else if game.now.shows_reason() and game.played is some(scene) {
    <Ledger scene={scene}/>
  } else {
    <Dials/>
  }
}
