// Each team's advice and chases, worked out once for each state of a tournament and shared by all
// who ask.
import cores
import error
import json { Json }
import server/cached
import ./advice { Advice }
import ./breaks { Break }
import ./chase { Prospects }
import ./league { Team }
import ./state { Tournament }

// Enough for the search in the largest tournament, with plenty to spare.
pub const cpu_limit = 60s

data Question is Json { id: Text, revision: Int, team: Team }

pub fn advice_for(id: Str, tournament: Tournament, team: Team) -> Advice {
  question = Question { id, revision: tournament.revision, team }
  cached.any_answer("advice", 24h, question, () => {
    cores.compute(() => advice.for_team(tournament, team)) else fail error.new(503, code: "busy")
  })
}

// The innings is part of the question, since it may be one that's only supposed.
data ChaseQuestion is Json { id: Text, revision: Int, at: Int, entered: Break, teams: List<Team> }

// The teams are worked out in one go, so that a request only queues once behind other searches.
pub fn prospects_for(
  id: Str,
  tournament: Tournament,
  at: Int,
  entered: Break,
  teams: [Team],
) -> List<Prospects> {
  question = ChaseQuestion { id, revision: tournament.revision, at, entered, teams: copy teams }
  cached.any_answer("chase", 24h, question, () => {
    cores.compute(() => teams.map(team => chase.for_team(tournament, at, entered, team)))
      else fail error.new(503, code: "busy")
  })
}
