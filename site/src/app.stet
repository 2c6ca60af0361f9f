import widgets/tabs
import ./state/current
import ./state/example
import ./state/list
import ./state/session
import ./views/checking { Checking }
import ./views/comparing { Comparing }
import ./views/controls { Button, Surface }
import ./views/recordings { Recordings }
import ./views/setting_up { SettingUp }
import ./views/steps { Steps }
import ./views/typing { Typing }

view Page() {
  <Surface
    class="page"
    on.keydown={if session.step == :typing { typing.hear_key(event) }}
    on.keyup={current.key_up(event)}
  >
    <header class="masthead">
      <h1><img src="/icon.svg" alt=""/>"Meant and Typed"</h1>
      <Steps/>
    </header>
    <main>
      if example.is_open { <ExampleNotice/> }
      <tabs.Panel id="steps">
        if session.step != :typing and list.shown is some(shown) {
          match session.step {
            :checking => <Checking recordings={list.recordings} shown={shown}/>
            :comparing => <Comparing recordings={list.recordings} shown={shown}/>
            else => <SettingUp recordings={list.recordings}/>
          }
        } else {
          <Typing/>
        }
      </tabs.Panel>
      if not list.is_empty and not example.is_open { <Recordings/> }
    </main>
    <footer class="muted">
      "Your kept recordings and your choice of computer stay in this browser, even after it’s closed. "
      "Typing that you haven’t kept goes when this tab is closed. Nothing is sent anywhere."
    </footer>
  </Surface>
}

view ExampleNotice() {
  <aside class="example">
    <p><b>"This is an example. "</b>"It’s a made-up recording of shaky hands."</p>
    <Button on.press={session.go_to(:typing)}>"Type it yourself"</Button>
  </aside>
}
