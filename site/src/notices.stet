// Short notices over the map.
import widgets/toasts

// Does nothing while the same text is showing. It asks the page, since a toast can be dismissed
// early, or kept by the pointer.
pub fn show_once(text: Str, kind: toasts.Kind) {
  if Window.find(".toast", "").any(((shown, _)) => shown.contains(text)) { return }
  toasts.show(text, kind: kind)
}
