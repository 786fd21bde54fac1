// Some invisible characters change the direction of the rest of a paragraph. In a name or a note,
// one would turn the screen's own words backward. Hebrew and Arabic don't need them.

// They're Unicode's embeddings and overrides, and its isolates.
pub fn without_codes(typed: Str) -> Text {
  typed
    .replace("\u{202a}", "")
    .replace("\u{202b}", "")
    .replace("\u{202c}", "")
    .replace("\u{202d}", "")
    .replace("\u{202e}", "")
    .replace("\u{2066}", "")
    .replace("\u{2067}", "")
    .replace("\u{2068}", "")
    .replace("\u{2069}", "")
}
