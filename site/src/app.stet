import ./state/session
import ./views/typing { Typing }

view Page() {
  <div class="page" on.keydown={typing.hear_key(event)} on.keyup={session.key_up(event)}>
    <header class="masthead">
      <h1><img src="/icon.svg" alt=""/>"Meant and Typed"</h1>
    </header>
    <main><Typing/></main>
    <footer class="muted">"Your typing stays in this browser. Nothing is sent anywhere."</footer>
  </div>
}
