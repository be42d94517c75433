// Net run rate, kept as an exact fraction of whole runs and balls.

// What a team has scored and conceded, over the matches that count toward its net run rate.
pub data Tally {
  runs_for: Int = 0,
  balls_faced: Int = 0,
  runs_against: Int = 0,
  balls_bowled: Int = 0,
}

pub fn Tally.plus(self, other: Tally) -> Tally {
  Tally {
    runs_for: @runs_for + other.runs_for,
    balls_faced: @balls_faced + other.balls_faced,
    runs_against: @runs_against + other.runs_against,
    balls_bowled: @balls_bowled + other.balls_bowled,
  }
}

// The same play, as the other side saw it.
pub fn Tally.reversed(self) -> Tally {
  Tally {
    runs_for: @runs_against,
    balls_faced: @balls_bowled,
    runs_against: @runs_for,
    balls_bowled: @balls_faced,
  }
}

// Net runs for each ball. Two of them are compared exactly, and only rounded to be shown.
pub data Rate { runs: Int, balls: Int } where balls > 0

// A team that has no completed match has a rate of zero.
pub fn Tally.rate(self) -> Rate {
  // The rate is runs_for / balls_faced - runs_against / balls_bowled, with nothing rounded.
  claim if @balls_faced > 0 and @balls_bowled > 0 {
    result.runs * @balls_faced * @balls_bowled
      == (@runs_for * @balls_bowled - @runs_against * @balls_faced) * result.balls
  }

  if @balls_faced == 0 and @balls_bowled == 0 { return Rate { runs: 0, balls: 1 } }
  Rate {
    runs: @runs_for * @balls_bowled - @runs_against * @balls_faced,
    balls: @balls_faced * @balls_bowled,
  }
}

pub fn Rate.is_above(self, other: Rate) -> Bool {
  i128(@runs) * other.balls > i128(other.runs) * @balls
}

// Returns the rate's size to the nearest thousandth of a run for each over. A half is rounded up.
fn Rate.thousandths_an_over(self) -> Int {
  claim -@balls < 2 * (result * @balls - 6 * 1000 * @runs.abs()) <= @balls

  (12_000 * @runs.abs() + @balls) / (2 * @balls)
}

// Shows runs for each over, to three places, as in "+0.250".
pub Rate is Shown {
  fn text(self) -> Text {
    thousandths = @thousandths_an_over()
    sign = if @runs > 0 { "+" } else if @runs < 0 { "-" } else { "" }
    "{sign}{thousandths / 1000}.{(thousandths % 1000).zero_pad(3)}"
  }
}
