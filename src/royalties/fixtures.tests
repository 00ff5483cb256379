// Helpers that several modules' tests share.

// A plain `replace` says nothing if it misses, and the test would then pass for the wrong reason.
pub fn edited(text: Str, original: Str, replacement: Str) -> Text {
  if text.count(original) != 1 { panic("{original} isn't in the text just once") }
  text.replace(original, replacement)
}
