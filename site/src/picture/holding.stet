// Whether the player is pressing on the page, which then mustn't move under them.
import browser

var pointers = Set<Int>()

// What fingers have landed on. A finger that scrolls stops being a pointer, though it's still down.
var touched = List<browser.Element>()

pub live is_held = not @pointers.is_empty() or not @touched.is_empty()

// Forgets every press, though the mouse or the fingers are still down.
pub fn let_go() {
  @pointers.clear()
  @touched.clear()
}

// The page has to follow the slider while that's held.
fn is_slider(target: EventTarget?) -> Bool { target?.as<HTMLInputElement>()?.type == "range" }

fn lift(pointer: Int) {
  if @pointers.has(pointer) { _ = @pointers.swap_remove(pointer) }
}

task watch_presses {
  window.on_pointerdown(event => if not is_slider(event.target) {
    _ = @pointers.add(event.pointer_id)
  })

  window.on_pointerup(event => lift(event.pointer_id))
  window.on_pointercancel(event => lift(event.pointer_id))

  // A menu that opens under the mouse keeps its release from the page.
  window.on_pointermove(event => if event.buttons == 0 { lift(event.pointer_id) })

  window.on_touchstart(event => {
    target = event.target?.as<browser.Element>() else return
    if not is_slider(event.target) { @touched.push(target) }
  })
}

// The window wouldn't hear a finger leave something that's no longer drawn.
task watch_fingers {
  restart on @touched.size

  for target in @touched {
    target.on_touchend(event => lift_finger(event))
    target.on_touchcancel(event => lift_finger(event))
  }
}

fn lift_finger(event: TouchEvent) {
  if event.touches.all(touch => is_slider(touch.target)) { @touched.clear() }
}

// Like Window.focus, but it doesn't scroll a page that's being held.
pub fn focus(id: Str) {
  if @is_held { focus_in_place(id) } else { Window.focus(id) }
}

action focus_in_place(id: Text) {
  restart if running

  await next_draw()
  document.get_element_by_id(id)?.as<HTMLElement>()?.focus(prevent_scroll: true)
}
