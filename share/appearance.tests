// Every character that has the Unicode property.
fn chars_with(property: Str) -> List<Char> {
  var chars = List<Char>()
  for range in (unicode.property_ranges(property) else panic("no such property")).chunks(2) {
    for code in range[0]..=range[1] { chars.push(Char.of(code) else never) }
  }

  chars
}

// Chromium was made to draw each character, with the DejaVu and Liberation fonts. These left no
// ink, though Unicode calls them neither white space nor ignorable.
const inkless = "\u{2800}\u{fb37}\u{fb3d}\u{fb3f}\u{fb42}\u{fb45}\u{fff9}\u{fffa}\u{fffb}\u{fffc}"

// These are blank by design, in the fonts that have them.
const rare_blanks = "\u{13430}\u{13440}\u{13441}\u{13442}\u{16fe4}\u{1d159}"

pub fn invisible_chars() -> List<Char> {
  var chars = ["White_Space", "Default_Ignorable_Code_Point", "Cc"].flat_map(it => chars_with(it))
  for c in "{inkless}{rare_blanks}".chars { chars.push(c) }
  chars
}

test "no invisible character makes a name, or makes one new, wherever it's put" {
  for c in invisible_chars() {
    expect is_empty("{c}") and is_empty(" {c}{c} ")
    expect is_same("{c}Acme{c}{c}Keys{c}", "Acme Keys") and is_same("acme keys", "Acme {c} Keys")
    if c != ' ' {
      expect is_same("{c}Ac{c}me {c} Keys {c}", "Acme Keys") and is_same("E{c}\u{301}lan", "Élan")
    }
  }
}

test "every letter, digit, punctuation mark and emoji can be seen, apart from Hangul's fillers" {
  unseen = ["L", "N", "P", "Emoji"].flat_map(it => chars_with(it)).filter(c => is_empty("{c}"))
  expect unseen == ['\u{115f}', '\u{1160}', '\u{3164}', '\u{ffa0}', '\u{13441}', '\u{13442}']
}

test "a letter, an accent or a space between words makes a name new" {
  other = each("Acme Key", "Acmé Keys", "Acme Keys 2", "AcmeKeys", "Acm eKeys", "\u{410}cme Keys")
  expect not is_same(other, "Acme Keys") and not is_same("Acme Keys", other)
}
