// A button that can be left with nothing to do. Use this in place of `disabled`, which drops the
// focus, so that the next Enter plays the month.
pub view Button(is_spent: Bool, on.press, children: view(), ...button) {
  <button
    aria-disabled={is_spent}
    on.click={if not is_spent { on.press() }}
    on.keydown={if is_spent and event.key == "Enter" { event.stop_propagation() }}
    ...
  >
    children()
  </button>
}
