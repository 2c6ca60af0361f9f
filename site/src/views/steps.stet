import ../state/list
import ../state/session
import ../state/steps { Step }
import ./controls { TabRow }

pub view Steps() {
  // Until there's a recording, the later steps have nothing to show.
  live closed = Step.all.filter(step => step != :typing and list.is_empty)

  <TabRow
    id="steps"
    name="Steps"
    items={Step.all}
    selected={session.step}
    disabled={@closed.map(step => Int(step))}
    on.select={session.show(value)}
  >
    view label(step) { "{Int(step) + 1}. {step.title}" }
  </TabRow>
}
