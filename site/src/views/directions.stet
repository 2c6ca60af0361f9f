import ../rules/computers { Computer }
import ../rules/directions { directions }
import ../rules/filter { Filter }

pub table limits(computer: Computer) -> Str {
  :windows => "Windows has only long times, and can’t use a repeat delay with the rest."
  :mac     => "A Mac has a minimum hold, but no repeat delay for bounces."
  :linux   => "Linux’s GNOME desktop has all of these settings."
}

pub view Directions(computer: Computer, filter: Filter) {
  <ol class="directions">
    for i, step in directions(computer, filter) key i {
      <li>
        {step.text} if step.value is some(value) { ": "<b>{value}</b> }
      </li>
    }
  </ol>
}
