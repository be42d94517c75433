// A result or a first innings as it's sent, and the checks that it has to pass. A chase that's only
// supposed goes through them too.
import error
import json { Json }
import ./breaks { Break }
import ./league { Match, Outcome, Played, Side }
import ./overs { Overs }
import ./scorecard { Fault, Innings, Runs, Scorecard }
import ./state { Tournament, find_team }

pub data SentInnings is Json { team: Text, runs: Runs, overs: Overs, all_out: Bool = false }

fn SentInnings.innings(self) -> Innings {
  Innings { runs: @runs, faced: @overs, is_all_out: @all_out }
}

spec fn SentInnings.is_entered_as(self, innings: Innings) -> Bool {
  innings.runs == @runs and innings.faced == @overs and innings.is_all_out == @all_out
}

// `overs` is each side's quota, if it was less than the tournament's. `super_over` names the team
// that won it.
pub data SentResult is Json {
  first: SentInnings? = none,
  second: SentInnings? = none,
  overs: Overs? = none,
  super_over: Text? = none,
  no_result: Bool = false,
}

pub fn SentResult.checked(self, tournament: Tournament, at: Int) -> Outcome {
  require 0 <= at < tournament.league.matches.size
  spec scheduled = tournament.league.matches[at]

  claim if succeeds { result.is_possible(tournament.league.quota) }

  // A match only gets longer if the scorer says so.
  claim if succeeds and @overs is none and result is :played(Played { card, .. }) {
    card.quota.balls <= tournament.saved_quota(at).balls
  }

  // The scorecard has just what was sent, for the side that it was sent for.
  claim if succeeds { (result is :no_result) == @no_result }
  claim if succeeds and result is :played(Played { is_home_first, card, .. }) {
    @first is some(first)
      and @second is some(second)
      and first.is_entered_as(card.first)
      and second.is_entered_as(card.second)
      and card.quota == (@overs else tournament.league.quota)
      and find_team(tournament.teams, first.team)
        == if is_home_first { scheduled.home } else { scheduled.away }
  }

  // It has a super over just when one was sent, and its winner is the team that was named.
  claim if succeeds {
    winner = Match { ..scheduled, outcome: result }.super_over_winner()
    if @super_over is some(name) {
      winner is some(team)
        and scheduled.involves(team)
        and find_team(tournament.teams, name) == team
    } else {
      winner is none
    }
  }

  // Scores that could have happened are never refused, if they're for this match's teams and a
  // shortened match has its `overs`. Nor is a super over that one of them won after level totals.
  claim if @first is some(first) and @second is some(second) and not @no_result {
    full = tournament.league.quota
    card = Scorecard { quota: @overs else full, first: first.innings(), second: second.innings() }
    (a, b) = (find_team(tournament.teams, first.team), find_team(tournament.teams, second.team))
    if card.could_have_happened(full)
        and (@overs is not none or tournament.saved_quota(at).balls >= full.balls)
        and ((a == scheduled.home and b == scheduled.away)
          or (a == scheduled.away and b == scheduled.home))
        and (if @super_over is some(name) {
          winner = find_team(tournament.teams, name)
          first.runs == second.runs and (winner == a or winner == b)
        }) {
      succeeds
    }
  }

  if self == SentResult { no_result: true } { return :no_result }
  (some(first), some(second), false) = (@first, @second, @no_result)
    else fail error.bad_request("Send either `first` and `second`, or just `no_result`.")

  check_overs_given(@overs, tournament, at)
  quota = @overs else tournament.league.quota
  fixture = tournament.league.matches[at]
  sides = (find_team(tournament.teams, first.team), find_team(tournament.teams, second.team))
  is_home_first = sides == (some(fixture.home), some(fixture.away))
  if not is_home_first and sides != (some(fixture.away), some(fixture.home)) {
    fail error.bad_request("Those aren't the two teams in this match.", code: "wrong_teams")
  }

  card = Scorecard { quota, first: first.innings(), second: second.innings() }
  check_scores(card, tournament.league.quota)
  played = Played { is_home_first, card }
  name = @super_over else return :played(played)
  if not card.is_level() {
    fail error.bad_request("There's only a super over if the totals are level.", code: "not_tied")
  }

  winner = find_team(tournament.teams, name)
  side = Side.all.first_where(it => played.team(it, fixture) == winner)
    else fail error.bad_request("The super over's winner isn't in this match.", code: "wrong_teams")
  :played(Played { ..played, super_over: side })
}

// `overs` is each side's quota, if it's less than the tournament's.
pub data SentBreak is Json { first: SentInnings, overs: Overs? = none }

pub fn SentBreak.checked(self, tournament: Tournament, at: Int) -> Break {
  require 0 <= at < tournament.league.matches.size
  spec scheduled = tournament.league.matches[at]

  // A match only gets longer if the scorer says so.
  claim if succeeds and @overs is none { result.quota.balls <= tournament.saved_quota(at).balls }

  // It has just what was sent, for the side that it was sent for.
  claim if succeeds {
    @first.is_entered_as(result.first)
      and result.quota == (@overs else tournament.league.quota)
      and find_team(tournament.teams, @first.team)
        == if result.is_home_first { scheduled.home } else { scheduled.away }
  }

  // It's accepted just when it could have happened, to one of the teams of an unplayed match,
  // and has its `overs` if that match is shortened.
  claim {
    full = tournament.league.quota
    sent = Break { is_home_first: true, quota: @overs else full, first: @first.innings() }
    team = find_team(tournament.teams, @first.team)
    succeeds
      == (scheduled.outcome is none
        and (@overs is not none or tournament.saved_quota(at).balls >= full.balls)
        and (team == scheduled.home or team == scheduled.away)
        and sent.could_have_happened(full))
  }

  fixture = tournament.league.matches[at]
  check_unplayed(fixture)
  check_overs_given(@overs, tournament, at)
  quota = @overs else tournament.league.quota
  side = find_team(tournament.teams, @first.team)
  if side != fixture.home and side != fixture.away {
    fail error.bad_request("That isn't one of the two teams in this match.", code: "wrong_teams")
  }

  entered = Break { is_home_first: side == fixture.home, quota, first: @first.innings() }
  check_scores(entered.tied_card(), tournament.league.quota)
  entered
}

pub fn check_unplayed(fixture: Match) {
  if fixture.outcome is not none {
    fail error.conflict("This match already has a result.", code: "already_played")
  }
}

// Fails if a shortened match's scores came without `overs`, since only its scorer knows whether
// it's still shortened.
fn check_overs_given(sent: Overs?, tournament: Tournament, at: Int) {
  saved = tournament.saved_quota(at)
  if sent is none and saved.balls < tournament.league.quota.balls {
    // A message can hold numbers, but not the text of an Overs.
    fail error.conflict(
      "This match is saved as {saved.balls / 6}.{saved.balls % 6} overs a side. Send its `overs`.",
      code: "overs_needed",
    )
  }
}

// Fails unless the scores could have happened, in a tournament whose matches have `full` overs.
fn check_scores(card: Scorecard, full: Overs) {
  fault = card.fault(full) else return

  // A match that's too long has the same code as an innings that is.
  code = if fault is :match_too_long { Fault.over_quota } else { fault }
  fail error.bad_request(explain(fault), code: "{code}")
}

table explain(fault: Fault) -> error.Sentence {
  :match_too_long     => "A match can't have more overs than the tournament's."
  :no_balls           => "Each innings has to have at least one ball."
  :over_quota         => "An innings can't be longer than the match's overs."
  :unfinished_innings => "An innings ended early. Set its `all_out`, or the match's reduced `overs`."
  :winner_all_out     => "A side that was all out can't have won the chase. Check who batted first."
  :beyond_target      => "The chase went on after the match was won. Check both sides' runs."
  :too_many_runs      => "An innings has more runs than its balls allow. Check the runs and the overs."
}
