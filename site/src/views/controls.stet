// Every button and row of tabs on the page, and the bounce filter that they share. A shaking hand
// often clicks twice, and the second click would land on whatever the first had brought under it.
//
// A gesture is one click, or one press of a key. It's a bounce if it begins too soon after the end
// of the last one that acted. That goes by when each was made, since a busy page hears it later.
//
// These are the events of each kind of gesture, in the order that they come.
//
//     The mouse         mousedown begins it, mouseup ends it, and click acts.
//     Enter             keydown begins it, click acts, and keyup ends it.
//     Space             keydown begins it, keyup ends it, and click acts.
//     An arrow on tabs  keydown begins it, select acts, and keyup ends it. Home and End are alike.
//     A screen reader   click begins it, ends it and acts.
//
// On a tab, select comes just after click, and acts in its place.
import browser
import widgets/list_keys
import widgets/tabs
import ../rules/press { Ms }
import ../state/clock { stamp_of, whole_ms }

const settling_ms = 400

// `held_key` is a key's name until it comes up.
data Gesture { from_ms: Ms, to_ms: Ms, held_key: Text? = none }

var latest = Gesture { from_ms: 0, to_ms: 0 }
var last_to_act: Gesture? = none
live is_bounce = @last_to_act is some(last) and @latest.from_ms - last.to_ms < settling_ms

// The page's outermost element. A gesture's end is heard here, since its control may have gone.
pub view Surface(children: view(), ...div) {
  <div
    on.mousedown={
      begin(event.time_stamp)

      // A click that's ignored mustn't move the focus either.
      if @is_bounce { event.prevent_default() }
    }
    on.mouseup={@latest.to_ms = whole_ms(event.time_stamp)}
    on.keyup={end_key(event)}
    ...
  >
    children()
  </div>
}

pub view Button(on.press, children: view(), ...button) {
  <button
    type="button"
    on.keydown={guard_button(event)}
    // Here Space presses the button, so the page mustn't take it for typing.
    on.keydown.space={event.stop_propagation()}
    on.click={
      hear_click(event.click_count, event.time_stamp)
      unless_it_bounced(() => on.press())
    }
    ...
  >
    children()
  </button>
}

// Its panel is a `tabs.Panel` with the same `id`.
pub view TabRow<T: Equal + Owned + Copy>(
  id: HtmlName,
  name: Str,
  items: [T],
  selected: T,
  on.select: T,
  label: view(T),
  disabled: [Int] = [],
) {
  <tabs.Tabs
    id={id}
    aria-label={name}
    items={items}
    selected={selected}
    label={label}
    disabled={disabled}
    on.mount={guard_tabs(element)}
    on.select={unless_it_bounced(() => on.select(value))}
  />
}

fn unless_it_bounced(act: fn()) {
  if @is_bounce { return }
  @last_to_act = @latest
  act()
}

fn begin(stamp: F64, held_key: Text? = none) {
  @latest = Gesture { from_ms: whole_ms(stamp), to_ms: whole_ms(stamp), held_key }
}

// A click that a key or a screen reader made has a count of 0, and goes by its own time.
fn hear_click(count: Int, stamp: F64) {
  if count == 0 { begin(stamp, held_key: @latest.held_key) }
}

// Enter and the arrows have already acted, but their bounce is timed from here.
fn end_key(event: KeyEvent) {
  if @latest.held_key == event.key { @latest.held_key = none }
  if @last_to_act is some(last) and last.held_key == event.key {
    @last_to_act = Gesture { from_ms: last.from_ms, to_ms: whole_ms(event.time_stamp) }
  }
}

// Space only clicks as it comes up, so a key's bounce is stopped as it goes down.
fn guard_button(event: KeyEvent) {
  if event.key is not "Enter" | " " { return }
  if not event.repeat { begin(event.time_stamp, held_key: event.key) }
  if @is_bounce { event.prevent_default() }
}

// Keeps a held or bouncing key from running on through a row of tabs. A tab moves the focus by
// itself, even if its selection is refused, so the row hears each event before the tab does.
fn guard_tabs(row: HTMLElement) {
  row.on_click(event => hear_click(event.detail, stamp_of(event)), capture: true)
  row.on_keydown(event => {
    if list_keys.move_for(event.key, :row) is none { return }
    begin(stamp_of(event), held_key: event.key)
    if event.repeat or @is_bounce {
      event.prevent_default()
      event.stop_propagation()
    }
  }, capture: true)
}
