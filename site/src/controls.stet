// What counts as a press. Two people share the keys, the mouse and the screen, and a browser
// expects one. So each key stroke, click and tap has to act once, whatever else is held down.
import browser
import ./game
import ./rules/bus { Team }

// A mouse event's `button` is the one that has just gone down or up. Its `buttons` has a bit for
// each that's now held. A finger counts as the main button.
const main_button = 0
const no_button = -1
const main_button_bit = 1

// Whether Space went down for the button that still has the focus, and not to drive red.
var is_space_for_focus = false

// Each pointer that's down, and the button that it would click if it came up there.
var pointers = Map<Int, HTMLElement?>()

// Whether the latest press has overlapped another, by a second pointer or mouse button.
var is_crowded = false

pub fn key_for(team: Team) -> Text {
  if game.is_solo { "Space" } else if team == :red { "A" } else { "L" }
}

// A key is known by its letter or by its place, so Caps Lock or another alphabet doesn't jam it.
fn key_name(event: KeyEvent) -> Text {
  if event.key == "Escape" { return event.key }
  if event.key.size == 1 { event.key.lower_ascii() } else { event.code }
}

pub fn hear_key(event: KeyEvent) {
  if game.screen != :race or event.ctrl or event.meta or event.alt { return }
  match key_name(event) {
    "a" | "KeyA" | " " => if not event.repeat { game.press(:red) }
    "l" | "KeyL" => if not event.repeat { game.press(:blue) }
    "Escape" => if not event.repeat { game.pause() }
    else => return
  }

  event.prevent_default()
}

// A key that was down when the race paused mustn't set it going again.
pub fn ignore_held_key(event: KeyEvent) {
  if event.repeat and event.key != "Tab" { event.prevent_default() }
}

// What can be pressed to make a bus dive. Each half of the cloth belongs to one team.
pub type Pad = cloth | button(Team)

// A pad acts as soon as the main button goes down, since waiting for a click would be too late. If
// another of the mouse's buttons is held, there's no pointerdown for that, but only a mousedown.
pub fn make_pad(element: HTMLElement, pad: Pad) {
  element.on_pointerdown(event => press_pad(element, pad, event))
  element.on_mousedown(event => if is_other_button_held(event) { press_pad(element, pad, event) })
}

fn press_pad(element: HTMLElement, pad: Pad, event: MouseEvent) {
  if event.button != main_button { return }
  match pad {
    :cloth => {
      box = element.get_bounding_client_rect()
      game.press(if event.client_x - box.left < box.width / 2.0 { :red } else { :blue })
    }
    // The computer's button is disabled, but a browser still tells it of a pointer.
    :button(team) => if game.contest.seats.driver(team) is none { game.press(team) }
  }
}

// Enter, or a screen reader, clicks a dive button with no pointer. Any other click has already
// counted, as it went down.
pub fn hear_dive_click(event: PointerEvent, team: Team) {
  if event.click_count == 0 { game.press(team) }
}

fn is_main_button_held(event: MouseEvent) -> Bool { (event.buttons & main_button_bit) != 0 }

fn is_other_button_held(event: MouseEvent) -> Bool { (event.buttons & ~main_button_bit) != 0 }

// A click's `detail` counts the pointer's clicks in a row, and is 0 if a key or a script made it.
fn is_by_pointer(click: MouseEvent) -> Bool { click.detail > 0 }

// The rest of this file looks after the page's other buttons, such as Mute and Pause.
pub fn keep_presses_apart() {
  mind_space()
  mind_pointers()
}

// As Space comes up, a browser clicks the focused button if anything at all is holding that down.
fn mind_space() {
  document.on_keydown(event => {
    if event.key == " " and not event.repeat {
      @is_space_for_focus = game.screen != :race or game.is_paused
    }
  }, capture: true)

  document.on_focusin(_ => @is_space_for_focus = false)
  document.on_keyup(event => {
    if event.key == " " and not @is_space_for_focus { event.prevent_default() }
  }, capture: true)
}

// A browser drops most clicks that overlap another press, so the page makes all of those itself.
fn mind_pointers() {
  document.on_pointerdown(event => hear_pointer_down(event), capture: true)
  document.on_pointermove(event => hear_pointer_move(event), capture: true)
  document.on_pointerup(event => hear_pointer_up(event), capture: true)
  document.on_pointercancel(event => _ = @pointers.swap_remove(event.pointer_id), capture: true)
  document.on_click(event => {
    if @is_crowded and is_by_pointer(event) { event.stop_propagation() }
  }, capture: true)
}

fn hear_pointer_down(event: browser.PointerEvent) {
  @is_crowded = @pointers.any((id, _) => id != event.pointer_id)
  @pointers[event.pointer_id] = if event.button == main_button { button_under(event) } else { none }
}

fn hear_pointer_up(event: browser.PointerEvent) {
  if event.button == main_button { let_go(event) }
  _ = @pointers.swap_remove(event.pointer_id)
}

// While one of a mouse's buttons is down, the others' presses and releases come as moves.
fn hear_pointer_move(event: browser.PointerEvent) {
  if event.pointer_type != "mouse" or event.button == no_button { return }
  @is_crowded = true
  if event.button != main_button { return }
  if is_main_button_held(event) {
    @pointers[event.pointer_id] = button_under(event)
  } else {
    let_go(event)
  }
}

fn let_go(event: browser.PointerEvent) {
  some(some(button)) = @pointers.get(event.pointer_id) else return
  if @is_crowded and button_under(event) == button { click(button) }
}

action click(button: HTMLElement) {
  overlap if running

  await button.click()
}

// A dive button is left out, since it acts as it goes down.
fn button_under(event: browser.PointerEvent) -> HTMLElement? {
  element = try document.element_from_point(event.client_x, event.client_y)
  element.closest("button:not([data-dives])")
}
