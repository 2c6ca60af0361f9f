// The last step: putting the settings to use.
import icons { Icon }
import widgets/tabs
import ../rules/computers { Computer }
import ../rules/filter { no_filter }
import ../state/list { Recording }
import ../state/preferences
import ./advice { Advice }
import ./controls { Button, TabRow }
import ./directions { Directions, limits }
import ./practice { Practice }
import ./trial { Trial }

pub view SettingUp(recordings: [Recording]) {
  live advice = preferences.computer.advice(recordings.map(recording => recording.sample))
  live best = @advice.best(preferences.favor)
  live has_filter = @best.filter != no_filter

  <div class="step">
    <header>
      <div>
        <h2 id="heading" tabindex="-1">"Set up your computer"</h2>
        <p class="lead">"Pick yours, and get the best of the settings that it offers."</p>
      </div>
      <TabRow
        id="computers"
        name="Computers"
        items={Computer.all}
        selected={preferences.computer}
        on.select={preferences.choose_computer(value)}
      >
        view label(choice) { {choice.title} }
      </TabRow>
    </header>
    <tabs.Panel id="computers" class="step">
      <p class="alert warning">{limits(preferences.computer)}</p>
      <Advice recordings={recordings} advice={@advice}/>
      <div class="halves">
        if @has_filter {
          <Practice key={preferences.computer.name} filter={@best.filter}/>
        }
        <section class="sheet">
          <h3>
            if @has_filter { "Then turn it on" } else { "Turn the filters off" }
          </h3>
          <Directions computer={preferences.computer} filter={@best.filter}/>
          <p class="muted">"The names and choices may differ in your version."</p>
          <div class="actions">
            <Button on.press={Window.print()}><Icon name={icons.printer}/>"Print this"</Button>
          </div>
        </section>
      </div>
      <Trial recordings={recordings} trial={@advice.trial(preferences.favor)}/>
    </tabs.Panel>
  </div>
}
