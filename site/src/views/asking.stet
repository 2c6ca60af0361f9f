import widgets/dialog
import ../state/session
import ./controls { Button }

// A button that asks before it does something that can't be undone.
pub view Asking(
  name: Str,
  question: Str,
  refusal: Str,
  consent: Str,
  on.consent,
  children: view(),
  ...button,
) {
  var is_asking = false

  fn close() {
    @is_asking = false
    session.resume_typing()
  }

  <Button on.press={@is_asking = true} ...>children()</Button>
  if @is_asking {
    <dialog.AlertDialog aria-label="{name}?" on.close={close()}>
      <div class="step">
        <h3>{question}</h3>
        <div class="actions">
          <Button autofocus on.press={close()}>{refusal}</Button>
          <Button
            class="danger"
            on.press={
              close()
              on.consent()
            }
          >
            {consent}
          </Button>
        </div>
      </div>
    </dialog.AlertDialog>
  }
}
