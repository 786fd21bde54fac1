// A club with a few years of made-up history, to look at:
//
//     echo 'showcase(); open_tab("/").screenshot("home")' | stet eval src/main.stet
import test_tabs { css, open_tab }
import server/scenarios
import ../share/vocabulary { Category, Color, TieKind }
import ./actions { declared, joined, reviewed, signed_in, skip_to }
import ./catalog { Details }
import ./main { play }
import ./state { Name, Note, ReviewText, Stars }

const members: List<Text> = ["Mara", "Devon", "Priya", "Tomasz", "Yuki", "Olu", "Hannah", "Luis"]

// `stars` has a digit for each of the members, or a dot if they wrote nothing.
table Part  | title: Name         | maker: Name    | category: Category | color: Color | stars: Str {
  comet     | "Comet Linear"      | "Thockworks"   | :switch            | :purple      | "5553.4.5"
  nebula    | "Nebula Silent"     | "Thockworks"   | :switch            | :pink        | "545.3.3."
  honey     | "Honey Tactile"     | "Brasswing"    | :switch            | :yellow      | "4.454545"
  ember     | "Ember Clicky"      | "Brasswing"    | :switch            | :red         | ".3.52.33"
  moss      | "Moss Linear"       | "Kestrel Labs" | :switch            | :green       | "44.45454"
  ink       | "Ink Heavy 78"      | "Kestrel Labs" | :switch            | :black       | "3.44.2.4"
  harbor    | "Harbor PBT"        | "Cap & Gown"   | :keycaps           | :blue        | "4.3.555."
  parchment | "Parchment SA"      | "Cap & Gown"   | :keycaps           | :cream       | "....55.."
  lagoon    | "Lagoon Doubleshot" | "Northkey"     | :keycaps           | :teal        | "4544.4.5"
  cocoa     | "Cocoa Low Profile" | "Northkey"     | :keycaps           | :brown       | ".43..4.3"
}

const words: List<ReviewText> = [
  "Two of mine were dead on arrival, and the rest were no better.",
  "Inconsistent from one to the next. I spent an evening sorting the batch by ear.",
  "Fine for the price, though I wouldn't pay for shipping twice. The finish has started to shine after two months on my work board.",
  "I've used these daily on an aluminum 65% since spring. Deep, even sound and very little wobble. I'd buy them again.",
  "Easily the best I've tried this year. Every one in the pack was consistent, and they needed no tuning at all.",
]

// Returns the id of each maker and product, by its name.
pub fn showcase() -> Map<Text, Text> {
  ids = list_parts()
  for name in members { _ = joined(name) }
  for (date, from, to) in [("2027-04-12", 0, 3), ("2027-11-03", 3, 7), ("2028-06-20", 7, 10)] {
    skip_to(date)
    for i, name in members { review_parts(name, i, Part.all[from..to], ids) }
  }

  for (name, maker, on, until, kind, note) in history {
    _ = declared(signed_in(name), ids[maker], on, until, kind, note)
  }

  ids
}

const history: List<(Text, Text, Text, Text?, TieKind, Note)> = [
  ("Mara", "Thockworks", "2027-02-20", none, :sample, "A pack of 90 from the first run"),
  ("Mara", "Northkey", "2026-01-10", none, :discount, ""),
  ("Mara", "Brasswing", "2028-05-02", none, :gift, "A desk mat, at a meetup"),
  ("Devon", "Thockworks", "2027-09-01", "2028-01-31", :paid_work, "Product photography"),
  ("Priya", "Thockworks", "2027-03-15", none, :sample, ""),
  ("Luis", "Thockworks", "2028-02-11", none, :sponsorship, "They sponsored two of my videos"),
  ("Tomasz", "Brasswing", "2027-10-01", none, :sample, "Prototype batch"),
  ("Yuki", "Cap & Gown", "2027-08-01", "2028-06-01", :paid_work, "I drew the novelty keys"),
  ("Olu", "Cap & Gown", "2028-03-09", none, :gift, "Base kit"),
  ("Hannah", "Cap & Gown", "2027-10-20", none, :sample, ""),
]

fn list_parts() -> Map<Text, Text> {
  admin = signed_in("admin")
  var ids = Map<Text, Text>()
  for part in Part.all {
    if not ids.has(part.maker) {
      ids[part.maker] = admin.send(Server.catalog.add_maker(part.maker))
    }

    summary: Note = if part.category is :switch {
      "Five-pin, factory lubed"
    } else {
      "140 keys, 1.5 mm walls"
    }

    details = Details {
      name: part.title,
      maker_id: ids[part.maker],
      category: part.category,
      color: part.color,
      summary,
    }

    ids[part.title] = admin.send(Server.catalog.add_product(details))
  }

  ids
}

fn review_parts(name: Str, column: Int, parts: [Part], ids: Map<Text, Text>) {
  member = signed_in(name)
  for part in parts {
    stars = Stars.of(part.stars[column].to_digit(10) else continue) else never
    _ = reviewed(member, ids[part.title], stars, words[stars - 1])
  }
}

test "ties that are all declared at the end mark the years of reviews before them"
    with scenarios, test_tabs {
  play(() => {
    _ = showcase()
    tab = open_tab("/")
    expect tab.texts(css(".totals dd")) == ["52", "38", "14"]
    expect tab.texts(css(".drop h3")) == ["Comet Linear", "Nebula Silent"]
  })
}
