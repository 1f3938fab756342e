// An arrow from an old value or model to a new one. In one run of text, Hebrew or Arabic would turn
// the pair round, and leave the arrow pointing at the old one.

// Each has a column to itself, so a long one wraps on its own side of the arrow.
pub view FromTo(from: Str, to: Str) {
  <span class="from-to"><span>{from}</span> " " <span>"→"</span> " " <span>{to}</span></span>
}

// This is for an option, which can't hold markup. Its invisible marks mustn't be saved or exported.
pub fn option_text(from: Str, to: Str) -> Text { "{isolated(from)} → {isolated(to)}" }

fn isolated(text: Str) -> Text {
  if text.bytes.is_ascii() { text } else { "\u{2066}{text}\u{2069}" }
}
