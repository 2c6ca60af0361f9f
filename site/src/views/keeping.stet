import icons { Icon }
import ../state/session
import ../state/shelf { Refusal, most_kept }
import ./controls { Button }

// This goes in a row of actions, and gives any refusal a line of its own below them.
pub view Keep() {
  var refusal: Refusal? = none

  fn keep() {
    @refusal = session.keep()
    session.resume_typing()
  }

  <Button on.press={keep()}><Icon name={icons.save}/>"Keep this and type another"</Button>
  if @refusal is some(:too_many) and shelf.is_full {
    <p class="alert warning refusal" role="alert">
      "This wasn’t kept, because only {most_kept} recordings can be. It’s still your current typing. "
      "To make room, remove one from your list below."
    </p>
  } else if @refusal is some(:not_stored) {
    <p class="alert warning refusal" role="alert">
      "This wasn’t kept, because the browser wouldn’t store it. Its storage may be full or turned off. "
      "It’s still your current typing."
    </p>
  }
}
