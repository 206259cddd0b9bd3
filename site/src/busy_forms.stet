// While a form is saving, the page holds back the keys that are typed in it, and drops the clicks
// on its buttons. Afterward it enters the last of those keys wherever the caret is, and quotes the
// rest.

// Whether the form that has this field is saving.
pub fn is_busy(field_id: Str) -> Bool {
  not Window.find("form[aria-busy] #{field_id}", "id").is_empty()
}

// A button that also reports the presses which its form drops, since a quick typist won't notice.
pub view BusyButton(field_id: Str, children: view(), on.dropped_press, ...button) {
  fn release() {
    if is_busy(field_id) { on.dropped_press() }
  }

  <button on.mouseup={release()} on.keyup.enter={release()} on.keyup.space={release()} ...>
    children()
  </button>
}
