// A match at its innings break.
import ./league { Match, Outcome, Played, Side, Team }
import ./overs { Overs }
import ./scorecard { Innings, Runs, Scorecard }

// `quota` is the overs that each side is allowed, which rain may have reduced.
pub data Break { is_home_first: Bool, quota: Overs, first: Innings }

pub fn Break.target(self) -> Int { @first.runs + 1 }

pub fn Break.batted_first(self, fixture: Match) -> Team {
  if @is_home_first { fixture.home } else { fixture.away }
}

pub fn Break.chaser(self, fixture: Match) -> Team { fixture.opponent(@batted_first(fixture)) }

pub fn Break.ended_by(self, second: Innings, super_over: Side? = none) -> Outcome {
  card = Scorecard { quota: @quota, first: @first, second }
  :played(Played { is_home_first: @is_home_first, card, super_over })
}

// Returns the result if the chase finishes on this score, with wickets in hand.
pub fn Break.ended_on(self, runs: Runs, faced: Overs) -> Outcome {
  @ended_by(Innings { runs, faced })
}

// Returns the result if the scores finish level, and this side wins the super over.
pub fn Break.settled_by(self, winner: Side) -> Outcome {
  @ended_by(Innings { runs: @first.runs, faced: @quota }, winner)
}

// The side batting second does just what the first did. So this card has a fault only if the first
// innings has.
pub fn Break.tied_card(self) -> Scorecard {
  Scorecard { quota: @quota, first: @first, second: @first }
}

// Whether this innings could have happened in a match of at most `full` overs.
pub fn Break.is_possible(self, full: Overs) -> Bool {
  claim result == @could_have_happened(full)

  @tied_card().fault(full) is none
}

// The line that README.md gives, as far as it's about a first innings.
pub spec fn Break.could_have_happened(self, full: Overs) -> Bool {
  1 <= @first.faced.balls <= @quota.balls <= full.balls
    and (@first.is_all_out or @first.faced == @quota)
    and @first.runs <= 6 * @first.faced.balls + 36
}

// A scorer is never refused at the break for an innings that they could enter with its result.
pub proof fn any_result_had_a_break(played: Played, full: Overs) {
  require played.card.could_have_happened(full)
  claim Break {
    is_home_first: played.is_home_first,
    quota: played.card.quota,
    first: played.card.first,
  }.is_possible(full)
}
