// Votes are counted in whole thousandths, so that nothing is ever rounded unseen.

pub const one_vote = 1000

pub type Thousandths = Size

// What one paper is worth, which is never more than a vote.
pub type Value = Int where 0 <= it <= one_vote

fn sign_of(amount: Int) -> Str {
  if amount < 0 { "−" } else { "" }
}

// Always has three places, so that figures line up: "1,204.050".
pub fn exact(amount: Int) -> Text {
  size = amount.abs()
  "{sign_of(amount)}{(size / one_vote).with_commas()}.{(size % one_vote).zero_pad(3)}"
}

// Leaves the places off a whole number of votes, for use in a sentence.
pub fn brief(amount: Thousandths) -> Text {
  if amount % one_vote == 0 { (amount / one_vote).with_commas() } else { exact(amount) }
}

pub fn in_words(amount: Thousandths) -> Text {
  if amount == one_vote { "1 vote" } else { "{brief(amount)} votes" }
}

// How a total is shown. The count itself always goes by the exact figures.
pub type Precision = exact | whole

// The amount that a total reads as.
pub fn Precision.round(self, amount: Thousandths) -> Int {
  claim match self {
    :exact => result == amount
    // It's the nearest whole vote, and a half goes up.
    :whole => result % one_vote == 0 and -one_vote < 2 * (result - amount) <= one_vote
  }

  match self {
    :exact => amount
    :whole => (amount + one_vote / 2) / one_vote * one_vote
  }
}

// The amount itself, if it reads as another.
pub fn Precision.exactly(self, amount: Thousandths) -> Thousandths? {
  claim (result else @round(amount)) == amount
  claim (result is none) == (self == :exact or amount % one_vote == 0)

  if @round(amount) == amount { none } else { amount }
}

// The amount has been rounded already, or is a sum or a difference of such amounts.
pub fn Precision.write(self, amount: Int) -> Text {
  require self == :exact or amount % one_vote == 0

  match self {
    :exact => exact(amount)
    :whole => "{sign_of(amount)}{(amount.abs() / one_vote).with_commas()}"
  }
}

expect exact(1_204_050) == "1,204.050"
expect exact(-7) == "−0.007"
expect brief(12_000) == "12" and brief(12_500) == "12.500"
expect in_words(1000) == "1 vote" and in_words(0) == "0 votes"
expect [499, 500, 2500].map(it => Precision.whole.round(it)) == [0, 1000, 3000]
expect Precision.whole.write(-1_204_000) == "−1,204" and Precision.whole.write(0) == "0"
