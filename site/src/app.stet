import ./game
import ./stage { Stage }

fn hear_key(event: KeyEvent) {
  if event.repeat { return }
  match event.key.lower_ascii() {
    "a" => game.press(:red)
    "l" => game.press(:blue)
    else => return
  }
}

view Page() {
  <main on.keydown={hear_key(event)}>
    <Stage/>
  </main>
}
