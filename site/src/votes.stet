// Votes are counted in whole thousandths, so that nothing is ever rounded unseen.

pub const one_vote = 1000

pub type Thousandths = Size

// What one paper is worth, which is never more than a vote.
pub type Value = Int where 0 <= it <= one_vote

// Always has three places, so that figures line up: "1,204.050".
pub fn exact(amount: Int) -> Text {
  sign = if amount < 0 { "−" } else { "" }
  size = amount.abs()
  "{sign}{(size / one_vote).with_commas()}.{(size % one_vote).zero_pad(3)}"
}

// Leaves the places off a whole number of votes, for use in a sentence.
pub fn brief(amount: Thousandths) -> Text {
  if amount % one_vote == 0 { (amount / one_vote).with_commas() } else { exact(amount) }
}

pub fn in_words(amount: Thousandths) -> Text {
  if amount == one_vote { "1 vote" } else { "{brief(amount)} votes" }
}

expect exact(1_204_050) == "1,204.050"
expect exact(-7) == "−0.007"
expect brief(12_000) == "12" and brief(12_500) == "12.500"
expect in_words(1000) == "1 vote" and in_words(0) == "0 votes"
