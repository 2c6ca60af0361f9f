import browser
import widgets/tabs
import ../state/session { Recording }
import ../state/steady
import ./words { when_typed }

// Shows one recording at a time, under a tab for each if there are several.
pub view Choosing(recordings: [Recording], chosen: Recording, children: view()) {
  if recordings.size == 1 {
    children()
  } else {
    <div class="choosing">
      <tabs.Tabs
        id="recordings"
        aria-label="Recordings"
        items={recordings.map(recording => copy recording.id)}
        selected={chosen.id}
        on.select={if steady.accepts_click() { session.choose(value) }}
        on.mount={steady.guard_tabs(element)}
      >
        view label(id) {
          if recordings.first_where(it => it.id == id) is some(recording) { {recording.title} }
        }
      </tabs.Tabs>
      <p class="caption">{when_typed(chosen)}</p>
      <tabs.Panel id="recordings">children()</tabs.Panel>
    </div>
  }
}
