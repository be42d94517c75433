// The routes by which organizers set up their tournaments.
import error
import json { Json }
import unicode
import server/api_keys
import server/http { Created, Reply, Request, Response, SignedIn }
import server/verbs { Verbs }
import ./access
import ./fixtures
import ./league { League, Match }
import ./mailing
import ./overs
import ./replies
import ./state { Email, Name, State, Tournament, database, find_team }
import ./views

pub fn add_routes(edit router: http.Router<Text>) {
  router.write("POST /tournaments", create)
  router.read("GET /tournaments", list)
  router.write("DELETE /tournaments/:id", delete)
  router.read("GET /tournaments/:id/captains", list_captains)
  router.write("PUT /tournaments/:id/captains", change_captain)
}

data Entrant is Json { name: Name, captain: Email }
data Pairing is Json { home: Text, away: Text }

// The search for scenarios takes a second or two for each team at this size, and minutes at 20.
type Entrants = List<Entrant> where 2 <= it.size <= 16, "must have 2 to 16 teams"
type WholeOvers = Int where 1 <= it <= 100
type Qualifiers = Int where 1 <= it <= 15
type Meetings = Int where 1 <= it <= 2

data NewTournament is Json {
  name: Name,
  overs: WholeOvers,
  qualifiers: Qualifiers,
  teams: Entrants,
  meetings: Meetings = 1,
  matches: List<Pairing>? = none,
}

fn NewTournament.schedule(self, teams: [Name]) -> List<Match> {
  claim if succeeds {
    every it in result {
      0 <= it.home < teams.size and 0 <= it.away < teams.size and it.outcome is none
    }
  }

  pairings = @matches else return fixtures.round_robin(teams.size, @meetings)
  matches = pairings.map(pairing => {
    home = error.check_field("matches", find_team(teams, pairing.home), "has an unknown team")
    away = error.check_field("matches", find_team(teams, pairing.away), "has an unknown team")
    error.check(home != away, "A team can't play itself.")
    Match { home, away }
  })

  error.check(
    fixtures.is_round_robin(matches, teams.size, @meetings),
    "Each pair of teams has to be in `matches` as many times as `meetings` says.",
  )
  matches
}

// A tournament that's ready to be saved. Checking a long schedule is slow, so that's done before
// other writers have to wait.
type Checked { name: Name, teams: List<Name>, captains: List<Email>, league: League }
  claim @captains.size == @teams.size
  claim @league.has_only_its_teams() and @league.has_possible_results()

fn NewTournament.checked(self) -> Checked {
  teams = @teams.map(team => team.name)
  error.check(
    Set.of(teams.map(name => unicode.name_key(name))).size == teams.size,
    "Two teams have the same name.",
  )
  error.check(@qualifiers < teams.size, "There have to be more teams than qualifiers.")

  league = League {
    team_count: teams.size,
    places: @qualifiers,
    quota: overs.from_parts(@overs, 0) else panic("WholeOvers is in range"),
    matches: @schedule(teams),
  }

  Checked { name: @name, teams, captains: @teams.map(team => team.captain), league }
}

fn Checked.add_to(self, edit state: State, id: Str, organizer: Str) -> Tournament {
  tournament = Tournament { organizer, name: @name, teams: @teams, league: @league }
  state.tournaments.insert(id, tournament)
  for team, captain in @captains {
    invariant every earlier in 0..team { state.has_captain(id, earlier) }

    state.set_captain(id, team, captain)
  }

  tournament
}

fn create(caller: SignedIn<Text>, request: Request, new: NewTournament) -> Response {
  checked = new.checked()
  database.write(request, caller, (state, tx) => {
    id = tx.new_id()
    tournament = checked.add_to(edit state, id, tx.user_id)
    Created(views.of_tournament(id, tournament)).respond()
  })
}

data Listed is Json { id: Text, name: Text }
data Listing is Json { tournaments: List<Listed> }

fn list(caller: SignedIn<Text>, request: Request) -> Listing {
  database.read(request, state => {
    var tournaments = List<Listed>()
    for row in state.tournaments.all_with_key(it => it.organizer, caller.id) {
      tournaments.push(Listed { id: row.key(), name: row.value().name })
    }

    Listing { tournaments }
  })
}

// Mail that's still queued for the tournament is dropped when its turn comes.
fn delete(caller: SignedIn<Text>, request: Request, id: Str) -> Response {
  database.write(request, caller, (state, tx) => {
    _ = access.as_organizer(state, tx.user_id, id)
    state.tournaments.remove(id)
    state.remove_captains(id)
    api_keys.revoke_team_keys(edit tx, id)
    http.empty(204)
  })
}

fn list_captains(caller: SignedIn<Text>, id: Str) -> replies.Captains {
  replies.captains(database.state(), caller, id)
}

fn change_captain(caller: SignedIn<Text>, request: Request, id: Str, entrant: Entrant) -> Response {
  database.write(request, caller, (state, tx) => {
    tournament = access.as_organizer(state, tx.user_id, id)
    team = error.check_field(
      "name",
      find_team(tournament.teams, entrant.name),
      "isn't in this tournament",
    )
    mailing.readdress(edit state, edit tx, id, team, entrant.captain)
    http.empty(204)
  })
}
