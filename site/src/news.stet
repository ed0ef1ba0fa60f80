// Messages about a save or a link.
import widgets/toasts

// The news only comes once, so it stays until it's dismissed.
pub fn tell(news: Str) { toasts.show(news, duration: 0s) }
