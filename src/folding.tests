// However tall a review's words are, its mark and a moderator's button stay close by.
import calls { Edit }
import test_tabs { BrowserTab, css, open_tab }
import server/scenarios
import ./actions { declared, reviewed }
import ./club { Club, club }
import ./main { play }
import ./readings { figures, id_of, review_of }
import ./reviews { Opinion, ReviewContent }
import ./state { ReviewText }

with scenarios, test_tabs

// Cy's marked review of Caps is the newest, so it's the first on that screen and on hers.
fn club_with_review(words: Str) -> (Club, ReviewContent) {
  it = club()
  _ = declared(it.cy, it.acme, "2027-02-01")
  (it, reviewed(it.cy, it.caps, 5, ReviewText(words)))
}

const card = "article:first-of-type"

fn expect_a_short_card(tab: BrowserTab) {
  box = tab.bounding_box(css(card))
  expect box.height < 800.0
  for part in [css("{card} .mark"), "Take down Cy's review of Caps"] {
    inner = tab.bounding_box(part)
    expect tab.is_visible(part) and box.y < inner.y and inner.y + inner.height < box.y + box.height
  }
}

fn is_read_to_the_end(tab: BrowserTab) -> Bool {
  frame = tab.bounding_box(css("{card} > .byline + *"))
  words = tab.bounding_box(css("{card} .words"))
  words.y + words.height <= frame.y + frame.height + 1.0
}

const blank_lines: Text = "Great.{"\n".repeat(3_990)}."
const short_lines: Text = "a\n".repeat(2_000)
const sentences: Text = "They feel thick, and sound deep enough. ".repeat(100)

test "a tall review is folded above its mark, and its words are saved as they were" {
  set_time_limit(2m)
  play(() => {
    (it, review) = club_with_review(blank_lines)
    tab = it.admin.open_tab("/products/{it.caps}")
    expect figures(tab) == ["4.33", "3 reviews", "3.00", "1 review"]

    var saved = review.opinion
    for words in [blank_lines, short_lines, sentences, "W".repeat(4_000)] {
      changed = Opinion { stars: 5, text: ReviewText(words) }
      saved = it.cy.send(Server.reviews.change(review.id, Edit.of(saved, changed)))
      expect review_of(it.caps, by: "Cy").content.opinion == changed
      for address in ["/products/{it.caps}", "/members/{id_of(it.cy)}"] {
        tab.visit(address)
        for width in [1280, 390] {
          tab.resize(width, 800)
          expect_a_short_card(tab)
        }
      }
    }
  })
}

test "a visitor opens a long review, reads it to the end, and folds it again" {
  play(() => {
    (it, _) = club_with_review(sentences)
    tab = open_tab("/products/{it.caps}")
    tab.resize(each(1280, 390), 800)
    tab.click("Read more")
    expect is_read_to_the_end(tab) and tab.texts(css("{card} .words")) == [sentences.trim()]
    tab.click("Show less")
    expect not is_read_to_the_end(tab) and 0.0 <= tab.bounding_box("Read more").y < 800.0
  })
}

test "a short review is shown whole, with nothing to open" {
  play(() => {
    (it, _) = club_with_review("They're thick.\n\nThey sound deep.\n\nI'd buy them again.")
    tab = open_tab("/products/{it.caps}")
    tab.resize(each(1280, 390), 800)
    expect is_read_to_the_end(tab) and tab.count(css("article button")) == 0
  })
}

test "signing out from a screen that has reviews doesn't measure them once they've gone" {
  play(() => {
    it = club()
    tab = it.ann.open_tab("/products/{it.red}")
    tab.click(css("button[aria-label=Ann]"))
    tab.click("Sign out")
    expect tab.address() == "/" and tab.is_visible("Sign in")
  })
}

test "the sixteenth line is the first to be folded, even if it comes or goes while that's on show" {
  play(() => {
    (it, review) = club_with_review("{"a\n".repeat(14)}z")
    tab = open_tab("/products/{it.caps}")
    expect is_read_to_the_end(tab) and tab.count(css("article button")) == 0

    longer = Opinion { stars: 5, text: ReviewText("a\n{review.opinion.text}") }
    _ = it.cy.send(Server.reviews.change(review.id, Edit.of(review.opinion, longer)))
    test_tabs.wait(10s)
    tab.click("Read more")
    _ = it.cy.send(Server.reviews.change(review.id, Edit.of(longer, review.opinion)))
    test_tabs.wait(10s)
    expect is_read_to_the_end(tab) and tab.count(css("article button")) == 0
  })
}

// The ways to fill a line. U+FDFD is one character that's as wide as a dozen.
table Filler | text: Str {
  line_break | "\n"
  carriage   | "\r\n"
  paragraph  | "A short one.\n\n"
  sentence   | "It has a deep sound. "
  letter     | "W"
  ideograph  | "明"
  ligature   | "\u{fdfd}"
  blank_cell | "\u{2800} "
}

type Run = Int where 1 <= it <= 4_000

fn filled(runs: [(Filler, Run)]) -> Text {
  typed = runs.map(((filler, count)) => filler.text.repeat(count)).join("")
  var words = "<"
  for c in typed.chars.list()[..min(typed.char_count(), 3_998)] { words.push_char(c) }
  words + ">"
}

test "whatever its words, a card is short, and offers more just when some are out of sight" (
  runs: [(Filler, Run); 2],
) {
  set_time_limit(2m)
  play(() => {
    (it, _) = club_with_review(filled(runs))
    tab = it.admin.open_tab("/products/{it.caps}")
    for width in [1280, 390] {
      tab.resize(width, 800)
      expect_a_short_card(tab)
      expect tab.is_visible("Read more") != is_read_to_the_end(tab)
    }

    if tab.is_visible("Read more") { tab.click("Read more") }
    expect is_read_to_the_end(tab)
  })
}
