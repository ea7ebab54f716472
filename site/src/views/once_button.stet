// A button that ignores the second half of a double click. Its press changes a list, so that half
// would land on whatever had taken its place.
pub view OnceButton(children: view(), on.press, ...button) {
  <button on.click={if event.click_count <= 1 { on.press() }} ...>
    children()
  </button>
}
