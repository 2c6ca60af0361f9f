import icons { Icon }
import ../state/list { Recording }
import ../state/preferences
import ./controls { Button }

// It's a Button, and not a checkbox, so that the bounce of a click doesn't turn it back.
pub view FavorSwitch(recordings: [Recording]) {
  if recordings.size < 2 { return }

  is_on = preferences.favor == :newest

  <div class="actions favoring">
    <Button role="switch" aria-checked={is_on} on.press={preferences.set_favors_newest(not is_on)}>
      "Favor my newest recording"
      <span class="state" aria-hidden="true">
        <Icon name={if is_on { icons.toggle_right } else { icons.toggle_left }}/>
        if is_on { "On" } else { "Off" }
      </span>
    </Button>
  </div>
}
