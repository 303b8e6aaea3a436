// Two people share the keys, the mouse and the screen, and a browser expects one. This makes each
// key stroke, click and tap press one button, whatever else is held down.
import browser
import ./game

// Whether Space went down for the button that still has the focus, and not to drive red.
var is_space_for_focus = false

// Each pointer that's down, and the button that it would click if it came up there.
var pointers = Map<Int, HTMLElement?>()

// Whether the latest press has overlapped another, by a second pointer or mouse button.
var is_crowded = false

pub fn keep_apart() {
  mind_space()
  mind_pointers()
}

// As Space comes up, a browser clicks the focused button if anything at all is holding that down.
fn mind_space() {
  document.on_keydown(event => {
    if event.key == " " and not event.repeat {
      @is_space_for_focus = game.screen != :race or game.is_paused
    }
  }, capture: true)

  document.on_focusin(_ => @is_space_for_focus = false)
  document.on_keyup(event => {
    if event.key == " " and not @is_space_for_focus { event.prevent_default() }
  }, capture: true)
}

// A browser drops most clicks that overlap another press, so the page makes all of those itself.
fn mind_pointers() {
  document.on_pointerdown(event => hear_pointer_down(event), capture: true)
  document.on_pointermove(event => hear_second_button(event), capture: true)
  document.on_pointerup(event => hear_pointer_up(event), capture: true)
  document.on_pointercancel(event => _ = @pointers.swap_remove(event.pointer_id), capture: true)
  document.on_click(event => {
    if @is_crowded and event.detail > 0 { event.stop_propagation() }
  }, capture: true)
}

fn hear_pointer_down(event: browser.PointerEvent) {
  @is_crowded = @pointers.any((id, _) => id != event.pointer_id)
  @pointers[event.pointer_id] = if event.button == 0 { button_under(event) } else { none }
}

fn hear_pointer_up(event: browser.PointerEvent) {
  if event.button == 0 { let_go(event) }
  _ = @pointers.swap_remove(event.pointer_id)
}

// While one of a mouse's buttons is down, the others' presses and releases come as moves.
fn hear_second_button(event: browser.PointerEvent) {
  if event.pointer_type != "mouse" or event.button < 0 { return }
  @is_crowded = true
  if event.button != 0 { return }
  if event.buttons % 2 == 1 {
    @pointers[event.pointer_id] = button_under(event)
  } else {
    let_go(event)
  }
}

fn let_go(event: browser.PointerEvent) {
  some(some(button)) = @pointers.get(event.pointer_id) else return
  if @is_crowded and button_under(event) == button { click(button) }
}

action click(button: HTMLElement) {
  overlap if running

  await button.click()
}

// A dive button is left out, since it acts as it goes down.
fn button_under(event: browser.PointerEvent) -> HTMLElement? {
  element = try document.element_from_point(event.client_x, event.client_y)
  element.closest("button:not([data-dives])")
}

// Whether this mousedown is of the main button while another is held, which has no pointerdown.
pub fn is_second_button(event: PointerEvent) -> Bool {
  buttons = browser.event_of(event.handle)?.as<MouseEvent>()?.buttons else 0
  event.button == 0 and buttons > 1
}
