// Shows typed text. It isn't a real field, so nothing can be pasted, erased or autocorrected in it,
// and the text always comes from the recorded keys.
pub view TypedBox(text: Str, hint: Str, ...div) {
  <div class="typed-box" role="textbox" tabindex="0" ...>
    <span class="typed-text">{text}</span>
    if text.is_empty() { <span class="hint">{hint}</span> }
  </div>
}
