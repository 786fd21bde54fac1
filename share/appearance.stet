// What a reader can see of a name, a reason or a note.
import unicode

// It's drawn as nothing or as a blank, in some font at least. README.md lists these for people.
pub fn is_invisible(c: Char) -> Bool {
  c.is_space()
    or unicode.is_default_ignorable(c)
    or unicode.category(c) is :control | :unassigned
    or c is '\u{2800}'                 // the blank Braille cell
    or c is '\u{fff9}'..='\u{fffc}'    // the marks around an annotation, and an object's place
    or c is '\u{13430}'..='\u{13442}'  // the layout of hieroglyphs, and their blanks
    or c is '\u{16fe4}' | '\u{1d159}'  // the Khitan filler, and the null notehead
}

pub fn is_empty(text: Str) -> Bool { text.chars.all(c => is_invisible(c)) }

// Texts that are the same have the same key, so an index can find them. So do "Ann A" and "Anna".
pub fn key(text: Str) -> Text {
  unicode.name_key(unicode.split_where(text, is_invisible).join(""))
}

// Capitals and invisible characters make no difference, but a plain space between two words does.
// How wide any other invisible character is depends on the font, so in a text that has one, there's
// no telling where the words end.
pub fn is_same(a: Str, b: Str) -> Bool {
  key(a) == key(b) and (not is_plain(a) or not is_plain(b) or words(a) == words(b))
}

fn is_plain(text: Str) -> Bool { text.chars.all(c => c == ' ' or not is_invisible(c)) }
fn words(text: Str) -> Text { unicode.words(unicode.name_key(text)).join(" ") }
