// The routes by which organizers set up their tournaments.
import error
import json { Json }
import unicode
import server/http { Created, Reply, Request, Response, SignedIn }
import server/verbs { Verbs }
import ./fixtures
import ./league { League, Match }
import ./overs
import ./state { Email, Name, Tournament, database, find_team }
import ./views

pub fn add_routes(edit router: http.Router<Text>) {
  router.write("POST /tournaments", create)
  router.read("GET /tournaments", list)
}

data Entrant is Json { name: Name, captain: Email }
data Pairing is Json { home: Text, away: Text }

// The search for scenarios takes a second or two for each team at this size, and minutes at 20.
type Entrants = List<Entrant> where 2 <= it.size <= 16, "must have 2 to 16 teams"
type WholeOvers = Int where 1 <= it <= 100
type Qualifiers = Int where 1 <= it <= 15
type Meetings = Int where 1 <= it <= 2

data NewTournament is Json {
  name: Name,
  overs: WholeOvers,
  qualifiers: Qualifiers,
  teams: Entrants,
  meetings: Meetings = 1,
  matches: List<Pairing>? = none,
}

fn NewTournament.schedule(self, teams: [Name]) -> List<Match> {
  pairings = @matches else return fixtures.round_robin(teams.size, @meetings)
  matches = pairings.map(pairing => {
    home = error.check_field("matches", find_team(teams, pairing.home), "has an unknown team")
    away = error.check_field("matches", find_team(teams, pairing.away), "has an unknown team")
    error.check(home != away, "A team can't play itself.")
    Match { home, away }
  })

  error.check(
    fixtures.is_round_robin(matches, teams.size, @meetings),
    "Each pair of teams has to be in `matches` as many times as `meetings` says.",
  )
  matches
}

fn create(caller: SignedIn<Text>, request: Request, new: NewTournament) -> Response {
  teams = new.teams.map(team => team.name)
  error.check(
    Set.of(teams.map(name => unicode.name_key(name))).size == teams.size,
    "Two teams have the same name.",
  )
  error.check(new.qualifiers < teams.size, "There have to be more teams than qualifiers.")

  league = League {
    team_count: teams.size,
    places: new.qualifiers,
    quota: overs.from_parts(new.overs, 0) else panic("WholeOvers is in range"),
    matches: new.schedule(teams),
  }

  database.write(request, caller, (state, tx) => {
    id = tx.new_id()
    tournament = Tournament { organizer: tx.user_id, name: new.name, teams, league }
    state.tournaments.insert(id, tournament)
    for team, entrant in new.teams { state.captains.insert((id, team), entrant.captain) }
    Created(views.of_tournament(id, tournament)).respond()
  })
}

data Listed is Json { id: Text, name: Text }
data Listing is Json { tournaments: List<Listed> }

fn list(caller: SignedIn<Text>, request: Request) -> Listing {
  database.read(request, state => {
    var tournaments = List<Listed>()
    for row in state.tournaments.all_with_key(it => it.organizer, caller.id) {
      tournaments.push(Listed { id: row.key(), name: row.value().name })
    }

    Listing { tournaments }
  })
}
