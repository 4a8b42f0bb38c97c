// A button that gives an order, and ignores the second half of a double click. By then another card
// or notice may be in its place, a bridge's button would reopen what it closed, and the button that
// started a new day has made way for a bridge's.
pub view OrderButton(on.order, children: view(), ...button) {
  <button on.click={if event.click_count < 2 { on.order() }} ...>
    children()
  </button>
}
