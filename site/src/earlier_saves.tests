// What earlier versions of the page saved. It's literal text, which no change to today's types can
// alter. A test that only needs some contest in storage calls `store_ballots`.
import json

// From before there were rulings or a last contest, and before these ballots were refused.
pub fn count_without_rulings(ballots: Str) -> Text {
  `{"entry":{"title":"Mine","seats":1,"ballots":`
    + json.quote(ballots)
    + `},"progress":{"rounds_done":1}}`
}

// When names were split at their commas, this parcel went from LEE to Cat.
pub const count_with_split_names =
  `{"entry":{"title":"Mine","seats":1,"ballots":"4 x \"SMITH, Ann\"\n3 x \"JONES, Bob\"\n`
    + `2 x \"LEE, Cat\" > \"JONES, Bob\"\n\"LEE, Cat\""},`
    + `"progress":{"rounds_done":1,"carried":[{"from":4,"next":{"candidate":5},"value":1000}]}}`

// From before "Seats: 2" was refused. One paper for Cat is ruled out.
pub const refused_count_with_ruling =
  `{"entry":{"title":"Mine","seats":1,"ballots":"4 x Ann\n3 x Bob\n2 x Cat\nSeats: 2"},`
    + `"progress":{"rounds_done":1},"rulings":[[{"papers":1,"from":{"valid":[2]},`
    + `"to":{"rejected":[{"number":1,"candidate":2}]}}]]}`

// The same once it was refused, and two papers were ruled out of the sample that stood in.
pub const refused_count_with_stand_in =
  `{"entry":{"title":"Mine","seats":1,"ballots":"4 x Ann\n3 x Bob\n2 x Cat\nSeats: 2"},`
    + `"progress":{"rounds_done":2},"rulings":[[{"papers":1,"from":{"valid":[2]},`
    + `"to":{"rejected":[{"number":1,"candidate":2}]}}]],"stand_in_rulings":[[{"papers":2,`
    + `"from":{"valid":[1,4,3]},"to":{"rejected":[{"number":1,"candidate":1},`
    + `{"number":2,"candidate":4},{"number":3,"candidate":3}]}}]]}`

pub const interests_without_kind = `{"few":4}`
pub const interests_without_switch = `{"few":4,"kind":"rereading"}`
