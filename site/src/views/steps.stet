import browser
import widgets/tabs
import ../state/session { Step }
import ../state/steady

pub view Steps() {
  // Until there's a recording, the later steps have nothing to show.
  live closed = Step.all.filter(step => step != :typing and not session.has_recordings)

  <tabs.Tabs
    id="steps"
    aria-label="Steps"
    items={Step.all}
    selected={session.step}
    disabled={@closed.map(step => Int(step))}
    on.select={if steady.accepts_click() { session.show(value) }}
    on.mount={steady.guard_tabs(element)}
  >
    view label(step) { "{Int(step) + 1}. {step.title}" }
  </tabs.Tabs>
}
