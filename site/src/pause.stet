import widgets/dialog
import ./game

// A key that was down when the race paused mustn't set it going again.
fn ignore_if_held(event: KeyEvent) {
  if event.repeat and event.key != "Tab" { event.prevent_default() }
}

pub view PauseDialog() {
  <dialog.Dialog
    class="pause"
    aria-label="Paused"
    on.close={game.resume()}
    on.keydown={ignore_if_held(event)}
  >
    <h2>"Needle parked"</h2>
    <button class="patch" autofocus on.click={game.resume()}>"Carry on"</button>
    <button class="patch" on.click={game.rematch()}>"Start again"</button>
    <button class="patch" on.click={game.leave()}>"Change rival"</button>
  </dialog.Dialog>
}
