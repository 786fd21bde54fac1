// A member's name is shown with its letters in the order that they were typed.
import ./access
import ./state { SavedUserName, State }

fn as_shown(name: Str) -> Text {
  var db = State {}
  db.names.insert("eve", SavedUserName(name))
  access.name_of(db, "eve")
}

// The invisible characters whose Bidi_Class in Unicode's data is L, R or AL, or a separator of
// paragraphs or segments, and one of each direction that's unassigned.
const directed: Text = "\u{61c}\u{200e}\u{200f}\u{115f}\u{1160}\u{3164}\u{ffa0}\u{2800}\u{13430}"
  + "\u{13441}\u{1d159}\t\n\u{b}\r\u{1c}\u{1d}\u{1e}\u{1f}\u{85}\u{2029}\u{378}\u{fb37}"

test "nothing invisible changes the order in which a name's letters or words are drawn" {
  (first, second) = each(("כהן", "דנה"), ("علي", "رضا"), ("ދިވެހި", "ބަސް"), ("𞤀𞤣", "𞤤𞤢"))
  for c in directed.chars { expect as_shown("{first}{c}{second}") == "{first}{second}" }
  expect as_shown("\u{200f}2 1 Ann") == "2 1 Ann"
}

test "a name keeps its spaces, and what joins its letters or makes up an emoji" {
  name = each("דנה כהן", "علی\u{200c}رضا", "דנה\u{a0}❤\u{fe0f}", "דנה 👩\u{200d}💻", "Ann\u{2800}")
  expect as_shown(name) == name
}
