import widgets/tabs
import ../state/list { Recording }
import ./controls { TabRow }
import ./words { when_typed }

// Shows one recording at a time, under a tab for each if there are several.
pub view Choosing(recordings: [Recording], shown: Recording, children: view()) {
  if recordings.size == 1 {
    children()
  } else {
    <div class="choosing">
      <TabRow
        id="recordings"
        name="Recordings"
        items={recordings.map(recording => copy recording.id)}
        selected={shown.id}
        on.select={list.show(value)}
      >
        view label(id) {
          if recordings.first_where(it => it.id == id) is some(recording) { {recording.title} }
        }
      </TabRow>
      <p class="caption">{when_typed(shown)}</p>
      <tabs.Panel id="recordings">children()</tabs.Panel>
    </div>
  }
}
