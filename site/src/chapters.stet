// The row of wagers to choose from.
import ./game
import ./main_button
import ./mark { Mark }
import ./tales/all { wagers }
import ./wins

pub view Chapters() {
  <nav aria-label="Wagers">
    for i, wager in wagers key i {
      <Entry is_open={game.chapter == :tale(i)} on.choose={game.open_chapter(:tale(i))}>
        {wager.title}
        if wins.records.best(wager.title) is some(breath) {
          <Mark breath={breath} par={wager.par}/>
        }
      </Entry>
    }
    <Entry is_open={game.chapter is :road(_)} on.choose={game.take_open_road()}>
      "The Open Road"
    </Entry>
  </nav>
}

view Entry(is_open: Bool, children: view(), on.choose) {
  <button
    class="ghost"
    aria-current={is_open}
    on.click={
      on.choose()
      main_button.focus()
    }
  >
    children()
  </button>
}
