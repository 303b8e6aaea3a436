import widgets/dialog
import ./controls
import ./game

pub view PauseDialog() {
  <dialog.Dialog
    class="pause"
    aria-label="Paused"
    on.close={game.resume()}
    on.keydown={controls.ignore_held_key(event)}
  >
    <h2>"Needle parked"</h2>
    <button class="patch" autofocus on.click={game.resume()}>"Carry on"</button>
    <button class="patch" on.click={game.rematch()}>"Start again"</button>
    <button class="patch" on.click={game.leave()}>"Change rival"</button>
  </dialog.Dialog>
}
