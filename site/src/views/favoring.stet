import icons { Icon }
import ../rules/total { Total }
import ../state/list { Recording }
import ../state/preferences
import ./controls { Button }
import ./words { fixes_instead_of }

// It's a Button, and not a checkbox, so that the bounce of a click doesn't turn it back.
pub view FavorSwitch(recordings: [Recording]) {
  if recordings.size < 2 { return }

  is_on = preferences.favor == :newest

  <div class="actions favoring">
    <Button role="switch" aria-checked={is_on} on.press={preferences.set_favors_newest(not is_on)}>
      "Favor my newest recording"
      <span class="state" aria-hidden="true">
        <Icon name={if is_on { icons.toggle_right } else { icons.toggle_left }}/>
        if is_on { "On" } else { "Off" }
      </span>
    </Button>
  </div>
}

// While the switch is on, this says what the advice does for the newest recording.
pub view FavoredLine(recordings: [Recording], total: Total) {
  if recordings.size < 2 or preferences.favor != :newest { return }

  newest = recordings.size - 1
  outcome = total.outcomes[newest]

  <p class="favored">
    "This favors your newest, "<b>{recordings[newest].title.lower_ascii()}</b>". "
    "On that one, it leaves {fixes_instead_of(outcome.fixes(), outcome.unfiltered)}."
  </p>
}
