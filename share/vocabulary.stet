// The kinds of things that the club talks about, and its words for them.

pub table Category | label: Str | plural: Str {
  switch           | "Switch"   | "Switches"
  keycaps          | "Keycaps"  | "Keycaps"
}

// A product's picture is drawn in the color of its stem or its caps.
pub table Color | label: Str | css: Literal {
  red           | "Red"      | "#d9453d"
  orange        | "Orange"   | "#ee8a35"
  yellow        | "Yellow"   | "#ecc440"
  green         | "Green"    | "#4f9d69"
  teal          | "Teal"     | "#35aaa5"
  blue          | "Blue"     | "#4a7fd4"
  purple        | "Purple"   | "#8b68c9"
  pink          | "Pink"     | "#ec93b3"
  brown         | "Brown"    | "#94653f"
  cream         | "Cream"    | "#eadfc3"
  gray          | "Gray"     | "#9a9da3"
  black         | "Black"    | "#41434a"
}

// What a company other than its maker has to do with a product.
pub table PartnerRole | label: Str {
  vendor              | "Vendor"
  factory             | "Factory"
  designer            | "Designer"
}

pub const max_partners = 20

// For a job, the member has to say how long it lasted. The form takes the others for one day.
pub table TieKind | label: Str         | is_job: Bool {
  sample          | "Free sample"      | false
  gift            | "Gift"             | false
  discount        | "Special discount" | false
  paid_work       | "Paid work"        | true
  sponsorship     | "Sponsorship"      | true
  other           | "Other tie"        | false
}
