// What each ending of a chase would mean for a team.
import json { Json }
import ./advice { Status }
import ./breaks { Break }
import ./forecast { Forecast, Place }
import ./league { League, Team }
import ./overs { Overs }
import ./scorecard { Innings, Runs }
import ./state { Tournament }

// A six with the scores level finishes this far past the target.
const most_runs_past_target = 5

// `from` and `to` are both included.
pub data Band<T> { from: T, to: T, position: Int, status: Status }
pub Band<T: Json> is Json

// The bands are of the overs that the chase takes to finish on `runs`.
pub data Reached is Json { runs: Int, bands: List<Band<Text>> }

// The bands in `short` are of the chasing side's total. `tie` has no super over, and it's the
// chasing side that has won or lost one.
pub data Prospects is Json {
  team: Text,
  short: List<Band<Int>>,
  tie: Place,
  super_over_won: Place,
  super_over_lost: Place,
  no_result: Place,
  reached: List<Reached>,
}

pub fn Prospects.turns_on_super_over(self) -> Bool {
  @super_over_won != @tie or @super_over_lost != @tie
}

// Returns the team's one outcome, if all of these agree.
pub fn Prospects.only_place(self) -> Place? {
  agree = @no_result == @tie
    and not @turns_on_super_over()
    and @short.all(band => band.place() == @tie)
    and @reached.all(it => it.bands.all(band => band.place() == @tie))
  if agree { @tie } else { none }
}

// `at` is the position of the match, which is still to be played.
pub fn for_team(tournament: Tournament, at: Int, entered: Break, team: Team) -> Prospects {
  claim result.team == tournament.teams[team]
  claim result.no_result.is_after(:no_result, tournament.league, at, team)
  claim Asked { league: tournament.league, at, entered, team }.is_answered_by(result)

  spec asked = Asked { league: tournament.league, at, entered, team }
  var ahead = Forecast(tournament.league, at, team)

  // A side that doesn't win is charged all its overs, whether or not it's bowled out.
  var short = List<Place>()
  for runs in 0..entered.first.runs {
    invariant asked.is_for(ahead) and short.size == runs
    invariant every total, place in short { asked.gives(place, total, entered.quota.balls) }

    short.push(ahead.place_after(entered.ended_on(runs, entered.quota)))
  }

  var reached = List<Reached>()
  for more in 0..most_runs_past_target + 1 {
    invariant asked.is_for(ahead) and reached.size == more

    reached.push(by_overs(edit ahead, entered, entered.target() + more))
  }

  Prospects {
    team: tournament.teams[team],
    short: in_bands(0, short),
    tie: ahead.place_after(entered.ended_on(entered.first.runs, entered.quota)),
    super_over_won: ahead.place_after(entered.settled_by(:second)),
    super_over_lost: ahead.place_after(entered.settled_by(:first)),
    no_result: ahead.place_after(:no_result),
    reached,
  }
}

fn by_overs(edit ahead: Forecast, entered: Break, runs: Runs) -> Reached {
  spec asked = Asked {
    league: (old ahead).league,
    at: (old ahead).at,
    entered,
    team: (old ahead).team,
  }

  claim asked.is_for(ahead) and result.runs == runs and asked.has_bands(result)

  fewest = scorecard.fewest_balls_for(runs)
  var places = List<Place>()
  for balls in fewest..entered.quota.balls + 1 {
    invariant asked.is_for(ahead) and places.size == balls - fewest
    invariant every offset, place in places { asked.gives(place, runs, fewest + offset) }

    places.push(ahead.place_after(entered.ended_on(runs, Overs { balls })))
  }

  Reached { runs, bands: in_bands(fewest, places).map(in_overs) }
}

fn in_overs(band: Band<Int>) -> Band<Text> {
  claim in_balls(result) == band

  (from, to) = (Overs { balls: band.from }, Overs { balls: band.to })

  // Each end is written as text that reads back as the same balls.
  proof overs.shown_overs_read_back(from)
  proof overs.shown_overs_read_back(to)
  Band { from: from.text(), to: to.text(), position: band.position, status: band.status }
}

pub fn Band.place<T>(self) -> Place { Place { position: @position, status: @status } }

// `places` has the outcome for each number from `first` on.
fn in_bands(first: Int, places: [Place]) -> List<Band<Int>> {
  claim are_bands(result, first, first + places.size)
  claim every band in result {
    first <= band.from
      and band.to < first + places.size
      and every n in band.from..=band.to { places[n - first] == band.place() }
  }

  var bands = List<Band<Int>>()
  for offset, place in places {
    if offset > 0 and place == places[offset - 1] {
      bands[bands.size - 1].to = first + offset
    } else {
      bands.push(Band {
        from: first + offset,
        to: first + offset,
        position: place.position,
        status: place.status,
      })
    }
  }

  bands
}

// What the bands mean.

spec data Asked { league: League, at: Int, entered: Break, team: Team }

spec fn Asked.is_for(self, ahead: Forecast) -> Bool {
  ahead.league == @league and ahead.at == @at and ahead.team == @team
}

// Whether the team has this place after any chase that makes these runs and is charged these balls.
spec fn Asked.gives(self, place: Place, runs: Int, balls: Int) -> Bool {
  @gives_with(place, runs, balls, super_over: none)
}

spec fn Asked.gives_with(
  self,
  place: Place,
  runs: Int,
  balls: Int,
  super_over: league.Side?,
) -> Bool {
  every second: Innings {
    charged = if second.is_all_out { @entered.quota } else { second.faced }
    if second.runs == runs and charged.balls == balls {
      place.is_after(@entered.ended_by(second, super_over), @league, @at, @team)
    }
  }
}

spec fn Asked.is_answered_by(self, told: Prospects) -> Bool {
  (total, quota) = (@entered.first.runs, @entered.quota.balls)
  are_bands(told.short, 0, total)
    and (every band in told.short {
      every runs in band.from..=band.to { @gives(band.place(), runs, quota) }
    })
    and @gives(told.tie, total, quota)
    and @gives_with(told.super_over_won, total, quota, super_over: :second)
    and @gives_with(told.super_over_lost, total, quota, super_over: :first)
    and told.reached.size == 6
    and every past, reached in told.reached {
      reached.runs == total + 1 + past and @has_bands(reached)
    }
}

// The bands go from the fewest balls that allow those runs, at six a ball plus 36, to the quota.
spec fn Asked.has_bands(self, reached: Reached) -> Bool {
  bands = reached.bands.map(in_balls)
  are_bands(bands, max((reached.runs - 36).ceil_div(6), 1), @entered.quota.balls + 1)
    and every band in bands {
      every balls in band.from..=band.to { @gives(band.place(), reached.runs, balls) }
    }
}

// Those are just the overs at which that win would be accepted as the result.
pub proof fn bands_are_the_accepted_wins(entered: Break, full: Overs, runs: Runs, faced: Overs) {
  require entered.could_have_happened(full), 1 <= runs - entered.first.runs <= 6
  claim entered.ended_on(runs, faced).is_possible(full)
    == (max((runs - 36).ceil_div(6), 1) <= faced.balls <= entered.quota.balls)
}

spec fn in_balls(band: Band<Text>) -> Band<Int> {
  Band {
    from: overs.parse(band.from)?.balls else -1,
    to: overs.parse(band.to)?.balls else -1,
    position: band.position,
    status: band.status,
  }
}

// They rise from `first` to just below `end` and leave no gap, and neighbours differ in outcome.
spec fn are_bands(bands: [Band<Int>], first: Int, end: Int) -> Bool {
  if bands.is_empty() { return end <= first }
  bands[0].from == first
    and bands[bands.size - 1].to == end - 1
    and (every band in bands { band.from <= band.to })
    and every at in 1..bands.size {
      bands[at].from == bands[at - 1].to + 1 and bands[at].place() != bands[at - 1].place()
    }
}
