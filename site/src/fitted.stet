// Fits what's on the projector into its space, however many names there are and however long.
import browser

// The style sheet gives this a fixed height, and multiplies its largest font size by `--fit`.
pub view Fitted(children: view(), ...div) {
  <div on.mount={keep_fitted(element)} ...>children()</div>
}

fn keep_fitted(box: HTMLElement) {
  ResizeObserver(_ => fit(box)).observe(box)
  MutationObserver(_ => fit(box))
    .observe(box, child_list: true, character_data: true, subtree: true)
}

// Smaller text can need more room, as columns come and go, so this tries each size in turn.
fn fit(box: HTMLElement) {
  for fiftieths in reverse 10..=50 {
    box.style.set_property("--fit", "{F64(fiftieths) / 50.0}")
    if box.scroll_height <= box.client_height { return }
  }
}
