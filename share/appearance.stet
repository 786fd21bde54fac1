// What a reader can see of a name, a reason or a note, and so how to treat its invisible
// characters. Use:
// - `is_empty` to ask whether it shows anything;
// - `is_same` to compare two, and `key` to index them;
// - `sort_key` to put names in order;
// - `in_typed_order` to show a member's name, and `without_direction_codes` to show a note.
import unicode

// It's drawn as nothing or as a blank, in some font at least. NOTES.md lists these for people.
pub fn is_invisible(c: Char) -> Bool {
  c.is_space()
    or unicode.is_default_ignorable(c)
    or unicode.category(c) is :control | :unassigned
    or c is '\u{2800}'                 // the blank Braille cell
    or c is '\u{fff9}'..='\u{fffc}'    // the marks around an annotation, and an object's place
    or c is '\u{13430}'..='\u{13442}'  // the layout of hieroglyphs, and their blanks
    or c is '\u{16fe4}' | '\u{1d159}'  // the Khitan filler, and the null notehead
}

pub fn is_empty(text: Str) -> Bool { text.chars.all(c => is_invisible(c)) }

// ## Comparing

// Texts that are the same have the same key, so an index can find them. So do "Ann A" and "Anna".
pub fn key(text: Str) -> Text {
  unicode.name_key(unicode.split_where(text, is_invisible).join(""))
}

// Capitals and invisible characters make no difference, but a plain space between two words does.
// How wide any other invisible character is depends on the font, so in a text that has one, there's
// no telling where the words end.
pub fn is_same(a: Str, b: Str) -> Bool {
  key(a) == key(b) and (not is_plain(a) or not is_plain(b) or words(a) == words(b))
}

fn is_plain(text: Str) -> Bool { text.chars.all(c => c == ' ' or not is_invisible(c)) }
fn words(text: Str) -> Text { unicode.words(unicode.name_key(text)).join(" ") }

// ## Sorting

// This ignores capitals and extra spaces, and otherwise goes by Unicode's numbering, so Élan comes
// after Zeal. It drops only the default ignorable characters, which mostly take up no room. `key`
// drops spaces and other blanks too, which would put "A Z" after "ab".
pub fn sort_key(name: Str) -> Text {
  words(unicode.split_where(name, unicode.is_default_ignorable).join(""))
}

// ## Showing

// Unicode's embeddings, overrides and isolates change the direction of the rest of a paragraph. In
// a name or a note, one would turn the screen's own words backward. Hebrew and Arabic don't need
// them.
pub fn without_direction_codes(typed: Str) -> Text {
  typed
    .replace("\u{202a}", "")
    .replace("\u{202b}", "")
    .replace("\u{202c}", "")
    .replace("\u{202d}", "")
    .replace("\u{202e}", "")
    .replace("\u{2066}", "")
    .replace("\u{2067}", "")
    .replace("\u{2068}", "")
    .replace("\u{2069}", "")
}

// Other invisible characters have a direction of their own, which reorders the right-to-left
// letters around them. So a name that's typed backward could be drawn just like another member's.
pub fn in_typed_order(name: Str) -> Text {
  plain = without_direction_codes(name)
  if not plain.chars.any(c => is_right_to_left(c)) { return plain }
  unicode.split_where(plain, c => is_invisible(c) and not is_part_of_writing(c)).join("")
}

// The blocks that Unicode keeps for such scripts, and the right-to-left mark.
fn is_right_to_left(c: Char) -> Bool {
  c is '\u{590}'..='\u{8ff}' | '\u{200f}' | '\u{fb1d}'..='\u{fdff}' | '\u{fe70}'..='\u{fefe}'
    or c is '\u{10800}'..='\u{10fff}' | '\u{1e800}'..='\u{1efff}'
}

// Spaces, variation selectors, joiners and a flag's tags are needed, and have no direction.
fn is_part_of_writing(c: Char) -> Bool {
  unicode.category(c) is :space_separator | :nonspacing_mark
    or c is '\u{200c}' | '\u{200d}' | '\u{e0020}'..='\u{e007f}'
}
