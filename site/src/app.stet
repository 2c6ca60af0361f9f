import widgets/tabs
import ./state/session
import ./state/steady
import ./views/button { Button }
import ./views/checking { Checking }
import ./views/comparing { Comparing }
import ./views/recordings { Recordings }
import ./views/setting_up { SettingUp }
import ./views/steps { Steps }
import ./views/typing { Typing }

view Page() {
  <div
    class="page"
    on.keydown={if session.step == :typing { typing.hear_key(event) }}
    on.keyup={session.key_up(event)}
    // A click that's ignored mustn't move the focus either.
    on.mousedown={if steady.is_settling() { event.prevent_default() }}
  >
    <header class="masthead">
      <h1><img src="/icon.svg" alt=""/>"Meant and Typed"</h1>
      <Steps/>
    </header>
    <main>
      if session.is_example { <ExampleNotice/> }
      <tabs.Panel id="steps">
        match (session.step, session.chosen) {
          (:typing, _) | (_, none) => <Typing/>
          (:checking, some(chosen)) => <Checking recordings={session.recordings} chosen={chosen}/>
          (:comparing, some(chosen)) => <Comparing recordings={session.recordings} shown={chosen}/>
          (:setting_up, _) => <SettingUp recordings={session.recordings}/>
        }
      </tabs.Panel>
      if not session.is_example and not session.recordings.is_empty() {
        <Recordings recordings={session.recordings}/>
      }
    </main>
    <footer class="muted">
      "Your kept recordings and your choice of computer stay in this browser, even after it’s closed. "
      "Typing that you haven’t kept goes when this tab is closed. Nothing is sent anywhere."
    </footer>
  </div>
}

view ExampleNotice() {
  <aside class="example">
    <p><b>"This is an example. "</b>"It’s a made-up recording of shaky hands."</p>
    <Button on.press={session.go_to(:typing)}>"Type it yourself"</Button>
  </aside>
}
