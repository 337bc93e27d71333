// The row of wagers to choose from.
import ./game
import ./tales/all { wagers }

pub view Chapters() {
  <nav aria-label="Wagers">
    for i, wager in wagers key i {
      <button
        class="ghost"
        aria-current={i == game.chapter}
        on.click={
          if i != game.chapter { game.open_chapter(i) }
          Window.focus("go-on")
        }
      >
        {wager.title}
      </button>
    }
  </nav>
}
