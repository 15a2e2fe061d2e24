// A button that takes a double click, or an unsteady finger, as one press. The second half would
// otherwise take a time straight back, or land on whichever button has just appeared under the
// pointer.

pub view SteadyButton(children: view(), on.press, ...button) {
  <button on.click={if event.click_count < 2 { on.press() }} ...>
    children()
  </button>
}
