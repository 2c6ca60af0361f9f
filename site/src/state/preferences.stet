// The person's computer, and the switch that favors the newest recording. Every tab shares them,
// and they outlast closing the browser.
import storage
import ../rules/choose { Favor }
import ../rules/computers { Computer }

live saved_computer = storage.slot("computer", Computer.windows, area: :unsent)
live favors_newest = storage.slot("favors_newest", false, area: :unsent)

pub live computer = @saved_computer.value
pub live is_computer_chosen = @saved_computer.found is not none
pub live favor: Favor = if @favors_newest.value { :newest } else { :everything }

pub fn choose_computer(choice: Computer) { @saved_computer.set(choice) }

pub fn set_favors_newest(is_on: Bool) { @favors_newest.set(is_on) }

pub fn forget() {
  choose_computer(:windows)
  set_favors_newest(false)
}
