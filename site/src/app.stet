// Right of Stitch: two embroidered buses, one ledge and one button each.
import ./dashboard { Dashboard }
import ./game
import ./menu { Menu }
import ./rules/bus { Team }
import ./stage { Stage }

// A key is known by its letter or by its place, so Caps Lock or another alphabet doesn't jam it.
fn hear_key(event: KeyEvent) {
  if game.screen != :race or event.ctrl or event.meta or event.alt { return }
  key = if event.key.size == 1 { event.key.lower_ascii() } else { event.code }
  team = match key {
    "a" | "KeyA" | " " => Team.red
    "l" | "KeyL" => Team.blue
    else => return
  }

  event.prevent_default()
  if not event.repeat { game.press(team) }
}

view Page() {
  <main class="dark on-{game.screen.name}" on.keydown={hear_key(event)}>
    <h1 class="sr-only">"Right of Stitch"</h1>
    <Stage/>
    if game.screen == :menu { <Menu/> } else { <Dashboard/> }
  </main>
}
