// How to play: in brief before each wager, and in full when it's asked for.
import icons { Icon }
import widgets/dialog
import widgets/shortcuts
import ./commands

pub view Primer() {
  <ol class="primer">
    <li>
      <h3><Icon name={icons.wind}/>"Nudge"</h3>
      "At each stop, mix gusts, shade and warmth to tip the traveler’s choice."
    </li>
    <li>
      <h3><Icon name={icons.eye_off}/>"Don’t get the credit"</h3>
      "Gentle weather passes for their own idea, which becomes a belief. Anything plainer gets the blame, and is undone."
    </li>
    <li>
      <h3><Icon name={icons.sunset}/>"Then let go"</h3>
      "The last scene is dead calm. Only what they’ve come to believe can win it for you."
    </li>
  </ol>
}

pub view HandsOff(traveler: Str) {
  <p class="hands-off">
    <Icon name={icons.sunset}/>
    "No more weather. Whatever {traveler} does now, {traveler} does alone."
  </p>
}

pub view Guide(on.close) {
  <dialog.Dialog aria-label="How to play" on.close={on.close()}>
    <div class="guide">
      <h2 tabindex="-1" autofocus>"How to play"</h2>
      <p>
        "Each notch of weather pushes the traveler one notch toward a choice, and so does each step of belief. "
        "Afterward they explain the act by the most obvious cause that they noticed, of those that pushed that way."
      </p>
      <ul>
        <li>
          <b>"Their own character "</b>
          "is more obvious than gentle weather, but less than firm. An act that’s put down to it moves a belief one step, for better or worse."
        </li>
        <li>
          <b>"Cover, "</b>
          "such as the breeze on a bridge, makes one element seem a notch weaker. Gentle weather under cover isn’t noticed at all, unless it’s being watched for."
        </li>
        <li>
          <b>"Weather that’s been noticed "</b>
          "seems a notch stronger at the next stop. The skeptic remembers it all day."
        </li>
        <li>
          <b>"An onlooker "</b>"is more obvious than firm weather, unless you send them away."
        </li>
        <li>
          <b>"An excuse "</b>"can help. A bad act that’s blamed on something else leaves no mark."
        </li>
      </ul>
      <p>"Each notch takes one breath. Win at par to earn a feather."</p>
      <p>
        "Press Skip or N to cut a walk or an act short, at no cost, though the calm scene always plays in full."
      </p>
      <p>
        <b>"The Open Road "</b>
        "has 500 numbered roads, on which the five travelers take turns. Each is a wager of its own, with its own journey, par and feather. "
        "Roads 1 to 250 have four stops before the calm one, and the rest have five. "
        "Type a number to go to any road. It’s the same road for everyone, so you can share its address."
      </p>
      <shortcuts.Sheet commands={commands.all}/>
      <button class="primary" on.click={on.close()}>"Back to the road"</button>
    </div>
  </dialog.Dialog>
}
