// What each ending of a chase would mean for a team.
import json { Json }
import ./advice { Status }
import ./breaks { Break }
import ./forecast { Forecast, Place }
import ./league { Team }
import ./overs { Overs }
import ./scorecard
import ./state { Tournament }

// A six with the scores level finishes this far past the target.
const most_runs_past_target = 5

// `from` and `to` are both included.
pub data Band<T> { from: T, to: T, position: Int, status: Status }
pub Band<T: Json> is Json

// The bands are of the overs that the chase takes to finish on `runs`.
pub data Reached is Json { runs: Int, bands: List<Band<Text>> }

// The bands in `short` are of the chasing side's total.
pub data Prospects is Json {
  team: Text,
  short: List<Band<Int>>,
  tie: Place,
  no_result: Place,
  reached: List<Reached>,
}

// Returns the team's one outcome, if all of these agree.
pub fn Prospects.only_place(self) -> Place? {
  agree = @no_result == @tie
    and @short.all(band => band.place() == @tie)
    and @reached.all(it => it.bands.all(band => band.place() == @tie))
  if agree { @tie } else { none }
}

// `at` is the position of the match, which is still to be played.
pub fn for_team(tournament: Tournament, at: Int, entered: Break, team: Team) -> Prospects {
  var ahead = Forecast(tournament.league, at, team)

  // A side that doesn't win is charged all its overs, whether or not it's bowled out.
  var short = List<Place>()
  for runs in 0..entered.first.runs {
    short.push(ahead.place_after(entered.ended_on(runs, entered.quota)))
  }

  var reached = List<Reached>()
  for runs in entered.target()..=entered.target() + most_runs_past_target {
    reached.push(Reached { runs, bands: by_overs(edit ahead, entered, runs) })
  }

  Prospects {
    team: tournament.teams[team],
    short: in_bands(0, short),
    tie: ahead.place_after(entered.ended_on(entered.first.runs, entered.quota)),
    no_result: ahead.place_after(:no_result),
    reached,
  }
}

fn by_overs(edit ahead: Forecast, entered: Break, runs: Int) -> List<Band<Text>> {
  fewest = scorecard.fewest_balls_for(runs)
  var places = List<Place>()
  for balls in fewest..entered.quota.balls + 1 {
    places.push(ahead.place_after(entered.ended_on(runs, Overs { balls })))
  }

  in_bands(fewest, places).map(band => Band {
    from: Overs { balls: band.from }.text(),
    to: Overs { balls: band.to }.text(),
    position: band.position,
    status: band.status,
  })
}

pub fn Band.place<T>(self) -> Place { Place { position: @position, status: @status } }

// `places` has the outcome for each number from `first` on.
fn in_bands(first: Int, places: [Place]) -> List<Band<Int>> {
  var bands = List<Band<Int>>()
  for offset, place in places {
    if offset > 0 and place == places[offset - 1] {
      bands[bands.size - 1].to = first + offset
    } else {
      bands.push(Band {
        from: first + offset,
        to: first + offset,
        position: place.position,
        status: place.status,
      })
    }
  }

  bands
}
