// A button that gives an order, and ignores the second half of a double click. That could answer a
// card or a notice that has just slid into place, reopen the bridge that the first half closed, or
// close one whose button has come up where the next day's was.
pub view OrderButton(on.order, children: view(), ...button) {
  <button on.click={if event.click_count < 2 { on.order() }} ...>
    children()
  </button>
}
