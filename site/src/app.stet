// Right of Stitch: two embroidered buses, one ledge and one button each.
import icons { Icon }
import ./controls
import ./dashboard { Dashboard }
import ./game
import ./menu { Menu }
import ./pause { PauseDialog }
import ./results { Results }
import ./sound { MuteButton }
import ./stage { Stage }

// However long a frame takes, the race never jumps ahead by more than a tenth of a second. (A time
// that isn't a number doesn't move it at all.)
claim before game.advance(ms) { ms <= 100.0 or ms.is_nan() }

view Page() {
  <main
    class="dark on-{game.screen.name}"
    on.keydown={controls.hear_key(event)}
    on.mount={controls.keep_presses_apart()}
  >
    <h1 class="sr-only">"Right of Stitch"</h1>
    <Stage/>
    <div class="corner">
      <MuteButton/>
      if game.screen == :race {
        <button class="patch" aria-label="Pause" on.click={game.pause()}>
          <Icon name={icons.pause}/>
        </button>
      }
    </div>
    match game.screen {
      :menu => <Menu/>
      :race => <Dashboard/>
      :sampler => <Results/>
    }
    if game.is_paused { <PauseDialog/> }
  </main>
}
