// Which names a member, a maker or a product may be given.
import calls
import error
import json
import ../share/appearance
import ./access
import ./state { Name, other_maker_named, other_member_named, other_product_named, State, UserName }

// What has a name, and so which others that has to differ from.
pub type Bearer = member | maker | product(maker_id: Text)

type Fault = invisible | hidden_direction | taken(by: Text)

// What's wrong with saving the row that has this id, which may be new, under this name.
fn fault_in(db: State, bearer: Bearer, id: Str, name: Str) -> Fault? {
  // An earlier release may have saved a name that's invisible or another's, so one that's unchanged
  // is let off. But a product can't take its name to a maker that has it.
  saved = saved_as(db, bearer, id)
  (is_renamed, is_moved) = (saved?.1 != name, saved?.0 != bearer)
  if is_renamed and appearance.is_empty(name) { return :invisible }

  // A member's is shown without these. The log copies the others, and can't be corrected.
  if bearer is not :member and appearance.without_direction_codes(name) != name {
    return :hidden_direction
  }

  if is_renamed or is_moved { :taken(try namesake(db, bearer, id, name)) } else { none }
}

fn saved_as(db: State, bearer: Bearer, id: Str) -> (Bearer, Text)? {
  match bearer {
    :member => db.names.get(id).map(name => (bearer, Text(name)))
    :maker => db.makers.get(id).map(it => (bearer, Text(it.name)))
    :product(_) => db.products.get(id).map(it => (Bearer.product(it.maker_id), Text(it.name)))
  }
}

fn namesake(db: State, bearer: Bearer, id: Str, name: Str) -> Text? {
  match bearer {
    :member => other_member_named(db, id, name)
    :maker => other_maker_named(db, id, name)?.name
    :product(maker_id) => other_product_named(db, id, maker_id, name)?.name
  }
}

// A `UserName` is visible, so it can only be taken. A sign-up has to fail with an `error.Error`.
pub fn give_to_member(edit db: State, id: Str, name: UserName) {
  if fault_in(db, :member, id, name) is not none {
    fail error.with_field(
      error.bad_request("Someone already has that name. Choose another."),
      "name",
    )
  }

  db.names.put(id, name)
}

// Refuses a maker's or a product's name that can't be saved.
pub fn check_in_catalog(db: State, bearer: Bearer, id: Str, name: Str) {
  match (fault_in(db, bearer, id, name) else return, bearer) {
    (:invisible, _) => fail calls.invalid(why_not_a_name(name), field: "name")
    (:hidden_direction, _) =>
      fail calls.invalid("That name has a hidden change of direction. Type it in again.")
    (:taken(other), :product(maker_id)) =>
      fail calls.invalid("{access.maker(db, maker_id).name} already has a product called {other}.")
    (:taken(other), _) => fail calls.invalid("{other} is already listed.")
  }
}

// The message of the type `Name`, for a name that a form sent as a `SavedName`.
fn why_not_a_name(name: Str) -> Text {
  _ = json.decode<Name>(json.encode(name)) catch refusal { return "{refusal.reason}" }
  panic("an invisible name isn't a Name")
}
