import widgets/tabs
import ./state/session
import ./state/steady
import ./views/button { Button }
import ./views/checking { Checking }
import ./views/comparing { Comparing }
import ./views/setting_up { SettingUp }
import ./views/steps { Steps }
import ./views/typing { Typing }

view Page() {
  <div
    class="page"
    on.keydown={if session.step == :typing { typing.hear_key(event) }}
    on.keyup={session.key_up(event)}
    // A click that's ignored mustn't move the focus either.
    on.mousedown={if steady.is_settling() { event.prevent_default() }}
  >
    <header class="masthead">
      <h1><img src="/icon.svg" alt=""/>"Meant and Typed"</h1>
      <Steps/>
    </header>
    <main>
      if session.is_example { <ExampleNotice/> }
      <tabs.Panel id="steps">
        match session.step {
          :typing => <Typing/>
          :checking => <Checking sample={session.sample}/>
          :comparing => <Comparing sample={session.sample}/>
          :setting_up => <SettingUp sample={session.sample}/>
        }
      </tabs.Panel>
    </main>
    <footer class="muted">
      "Your typing stays in this browser tab. Nothing is sent anywhere."
    </footer>
  </div>
}

view ExampleNotice() {
  <aside class="example">
    <p><b>"This is an example. "</b>"It’s a made-up recording of shaky hands."</p>
    <Button on.press={session.go_to(:typing)}>"Type it yourself"</Button>
  </aside>
}
