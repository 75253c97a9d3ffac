// How a refused change is reported, where there's no form to show it in.
import widgets/toasts
import ../rules/refusals { Refusal }

pub fn show_refusal(refusal: Refusal) { toasts.show(refusal.message, kind: :error) }
