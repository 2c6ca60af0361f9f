import ../state/steady

// Every button on the page is one of these. It's large, and takes a shaky double click as one.
pub view Button(on.press, children: view(), ...button) {
  <button
    type="button"
    on.click={
      steady.note_click(event.click_count, event.time_stamp)
      if steady.accepts_click() { on.press() }
    }
    on.keydown={steady.guard_button(event)}
    // Here Space presses the button, so the page mustn't take it for typing.
    on.keydown.space={event.stop_propagation()}
    ...
  >
    children()
  </button>
}
