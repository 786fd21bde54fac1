// Some invisible characters change the direction of the rest of a paragraph. In a name or a note,
// one would turn the screen's own words backward. Hebrew and Arabic don't need them.
import unicode
import ../share/appearance

// They're Unicode's embeddings and overrides, and its isolates.
pub fn without_codes(typed: Str) -> Text {
  typed
    .replace("\u{202a}", "")
    .replace("\u{202b}", "")
    .replace("\u{202c}", "")
    .replace("\u{202d}", "")
    .replace("\u{202e}", "")
    .replace("\u{2066}", "")
    .replace("\u{2067}", "")
    .replace("\u{2068}", "")
    .replace("\u{2069}", "")
}

// Others have a direction of their own, which reorders the right-to-left letters around them. So a
// name that's typed backward could be drawn just like another member's.
pub fn in_typed_order(name: Str) -> Text {
  plain = without_codes(name)
  if not plain.chars.any(c => is_right_to_left(c)) { return plain }
  unicode.split_where(plain, c => appearance.is_invisible(c) and not is_part_of_writing(c)).join("")
}

// The blocks that Unicode keeps for such scripts, and the right-to-left mark.
fn is_right_to_left(c: Char) -> Bool {
  c is '\u{590}'..='\u{8ff}' | '\u{200f}' | '\u{fb1d}'..='\u{fdff}' | '\u{fe70}'..='\u{fefe}'
    or c is '\u{10800}'..='\u{10fff}' | '\u{1e800}'..='\u{1efff}'
}

// Spaces, variation selectors, joiners and a flag's tags are needed, and have no direction.
fn is_part_of_writing(c: Char) -> Bool {
  unicode.category(c) is :space_separator | :nonspacing_mark
    or c is '\u{200c}' | '\u{200d}' | '\u{e0020}'..='\u{e007f}'
}
