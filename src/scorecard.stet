// The scores of one match, and which of them could really have happened.
import ./overs { Balls, Overs }

pub type Runs = Int where 0 <= it <= 9_999

pub data Innings { runs: Runs, faced: Overs, is_all_out: Bool = false }

// `quota` is the overs that each side was allowed, which rain may have reduced.
pub data Scorecard { quota: Overs, first: Innings, second: Innings }

pub fn Scorecard.is_level(self) -> Bool { @first.runs == @second.runs }

// Returns the balls that an innings counts for in net run rate.
pub fn Scorecard.balls_charged(self, innings: Innings) -> Balls {
  claim if innings.is_all_out { result == @quota.balls }
  claim if not innings.is_all_out { result == innings.faced.balls }

  if innings.is_all_out { @quota.balls } else { innings.faced.balls }
}

pub type Fault =
  | match_too_long
  | no_balls
  | over_quota
  | unfinished_innings
  | winner_all_out
  | beyond_target
  | too_many_runs

// A six, a no-ball and five penalty runs.
const most_runs_from_a_ball = 12

// What no-balls, wides and penalties may add to a six off every ball of an innings.
const most_extra_runs = 36

fn Innings.has_too_many_runs(self) -> Bool { @runs > 6 * @faced.balls + most_extra_runs }

// Returns the length of the shortest innings that could have made these runs.
pub fn fewest_balls_for(runs: Runs) -> Int {
  claim every balls: Int { (balls >= result) == (balls >= 1 and runs <= 6 * balls + 36) }

  max((runs - most_extra_runs).ceil_div(6), 1)
}

// Returns why these scores can't be right, in a tournament whose matches have `full` overs.
// Refusing an unfinished innings catches a scorer who forgot to say that a side was all out, which
// would flatter its run rate.
pub fn Scorecard.fault(self, full: Overs) -> Fault? {
  claim (result is none) == @could_have_happened(full)

  // Only a successful chase is ever charged less than the quota, and nobody is charged more.
  claim if result is none {
    @balls_charged(@first) == @quota.balls
      and 1 <= @balls_charged(@second) <= @quota.balls
      and (@second.runs > @first.runs or @balls_charged(@second) == @quota.balls)
  }

  // An innings only stops early when it's all out, or on the ball that wins the match.
  claim if result is none and @second.faced != @quota and not @second.is_all_out {
    1 <= @second.runs - @first.runs <= 12
  }

  if @quota.balls > full.balls { return :match_too_long }
  if @first.faced.balls == 0 or @second.faced.balls == 0 { return :no_balls }
  if max(@first.faced.balls, @second.faced.balls) > @quota.balls { return :over_quota }

  is_chased = @second.runs > @first.runs
  if is_chased and @second.is_all_out { return :winner_all_out }
  if not @has_ended(@first) or not (is_chased or @has_ended(@second)) { return :unfinished_innings }

  is_far_ahead = @second.runs - @first.runs > most_runs_from_a_ball
  if is_far_ahead and not @has_ended(@second) { return :beyond_target }
  if @first.has_too_many_runs() or @second.has_too_many_runs() { return :too_many_runs }

  // In a shortened match, the chase may have been stopped by rain, far ahead of the par score.
  if is_far_ahead and @quota == full { return :beyond_target }

  none
}

fn Scorecard.has_ended(self, innings: Innings) -> Bool {
  innings.is_all_out or innings.faced == @quota
}

// Whether both innings fit the quota, and each came to an end in a way that cricket allows.
pub spec fn Scorecard.is_complete(self) -> Bool {
  1 <= @first.faced.balls <= @quota.balls
    and 1 <= @second.faced.balls <= @quota.balls
    and (@first.is_all_out or @first.faced == @quota)
    and if @second.runs > @first.runs {
      not @second.is_all_out
    } else {
      @second.is_all_out or @second.faced == @quota
    }
}

// The line that README.md gives, in a tournament whose matches have `full` overs.
pub spec fn Scorecard.could_have_happened(self, full: Overs) -> Bool {
  is_by_par_score = @quota.balls < full.balls and @second.faced == @quota
  @is_complete()
    and @quota.balls <= full.balls
    and @first.runs <= 6 * @first.faced.balls + 36
    and @second.runs <= 6 * @second.faced.balls + 36
    and (@second.runs <= @first.runs + 12 or is_by_par_score)
}
