// How to turn a filter on, on each kind of computer.
import ../rules/computers { Computer }
import ../rules/filter { Filter }
import ../rules/press { Ms }

pub table limits(computer: Computer) -> Str {
  :windows => "Windows has only long times, and can’t use a repeat delay with the rest."
  :mac     => "A Mac has a minimum hold, but no repeat delay for bounces."
  :linux   => "Linux’s GNOME desktop has all of these settings."
}

pub view Directions(computer: Computer, filter: Filter) {
  (has_hold, has_delay) = (filter.hold_ms > 0, filter.delay_ms > 0)

  <ol class="directions">
    match computer {
      :windows => {
        <li>"Open Settings, then Accessibility, then Keyboard."</li>
        <li>"Open Filter keys, and turn it on."</li>
        <li>"Ignore quick keystrokes (slow keys): "<b>{in_seconds(filter.hold_ms)}</b></li>
        <li>"Ignore unintended keystrokes (bounce keys): "<b>{in_seconds(filter.delay_ms)}</b></li>
        <li>
          "Ignore repeated keystrokes (repeat keys): "
          <b>
            if filter.stops_repeats { "on, ignoring all repeats" } else { "off" }
          </b>
        </li>
      }
      :mac => {
        <li>"Open System Settings, then Accessibility, then Keyboard."</li>
        <li>
          "Slow Keys: "
          <b>
            if has_hold { "on, about {filter.hold_ms} ms" } else { "off" }
          </b>
        </li>
        if has_hold {
          <li>"Its Acceptance Delay slider has no numbers, so click very near the short end."</li>
        }
        if filter.stops_repeats {
          <li>"In the main Keyboard settings, key repeat rate: "<b>"off"</b></li>
        }
      }
      :linux => {
        <li>"Open Settings, then Accessibility, then Typing."</li>
        <li>
          "Slow Keys: "
          <b>
            if has_hold { "on, about {filter.hold_ms} ms" } else { "off" }
          </b>
        </li>
        <li>
          "Bounce Keys: "
          <b>
            if has_delay { "on, about {filter.delay_ms} ms" } else { "off" }
          </b>
        </li>
        <li>
          "Repeat Keys: "
          <b>
            if filter.stops_repeats { "off" } else { "as it is" }
          </b>
        </li>
      }
    }
  </ol>
}

fn in_seconds(time_ms: Ms) -> Text {
  if time_ms == 0 { "off" } else { "on, {(F64(time_ms) / 1000.0).to_fixed(1)} seconds" }
}
