// The row of wagers to choose from.
import icons { Icon }
import ./game
import ./tales/all { wagers }
import ./wins

pub view Chapters() {
  <nav aria-label="Wagers">
    for i, wager in wagers key i {
      <button
        class="ghost"
        aria-current={game.chapter == :tale(i)}
        on.click={
          game.open_chapter(:tale(i))
          Window.focus("go-on")
        }
      >
        {wager.title}
        if wins.tally.best(wager.title) is some(breath) {
          if breath <= wager.par {
            <Icon name={icons.feather} aria-label="won with the lightest touch"/>
          } else {
            <Icon name={icons.check} aria-label="won"/>
          }
        }
      </button>
    }
  </nav>
}
