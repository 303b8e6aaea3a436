// Right of Stitch: two embroidered buses, one ledge and one button each.
import icons { Icon }
import ./dashboard { Dashboard }
import ./game
import ./menu { Menu }
import ./pause { PauseDialog }
import ./results { Results }
import ./sound { MuteButton }
import ./stage { Stage }
import ./strokes

// However long a frame takes, the race never jumps ahead by more than a tenth of a second. (A time
// that isn't a number doesn't move it at all.)
claim before game.advance(ms) { ms <= 100.0 or ms.is_nan() }

// A key is known by its letter or by its place, so Caps Lock or another alphabet doesn't jam it.
fn key_name(event: KeyEvent) -> Text {
  if event.key == "Escape" { return event.key }
  if event.key.size == 1 { event.key.lower_ascii() } else { event.code }
}

fn hear_key(event: KeyEvent) {
  if game.screen != :race or event.ctrl or event.meta or event.alt { return }
  match key_name(event) {
    "a" | "KeyA" | " " => if not event.repeat { game.press(:red) }
    "l" | "KeyL" => if not event.repeat { game.press(:blue) }
    "Escape" => if not event.repeat { game.pause() }
    else => return
  }

  event.prevent_default()
}

view Page() {
  <main
    class="dark on-{game.screen.name}"
    on.keydown={hear_key(event)}
    on.mount={strokes.keep_apart()}
  >
    <h1 class="sr-only">"Right of Stitch"</h1>
    <Stage/>
    <div class="corner">
      <MuteButton/>
      if game.screen == :race {
        <button class="patch" aria-label="Pause" on.click={game.pause()}>
          <Icon name={icons.pause}/>
        </button>
      }
    </div>
    match game.screen {
      :menu => <Menu/>
      :race => <Dashboard/>
      :sampler => <Results/>
    }
    if game.is_paused { <PauseDialog/> }
  </main>
}
