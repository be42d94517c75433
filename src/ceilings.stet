// Can the open games' points be shared out so that enough teams stay under their ceilings?
//
// For one set of teams that's a maximum flow. Choosing the set is NP-hard, so this searches. The
// flow only proposes: a set is ruled out when a proved count shows that some of its teams play each
// other for more points than they have room for.
import graph
import ./league { Share, Team }

// A match, by its points alone. It's open while `home_points` is none.
pub data Game { home: Team, away: Team, home_points: Share? } where home != away

// `room` has how many more points each team may take. One with negative room is already over.
pub data Ceilings { games: List<Game>, room: List<Int> }

// Returns a flag for each team, set for `wanted` of them that can all stay within their room.
pub fn Ceilings.find_held(self, wanted: Int) -> List<Bool>? {
  claim if result is none {
    every shares: [Share] {
      if shares.size == @games.size {
        range_list(0, @room.size).count(team => @holds(shares, team)) < wanted
      }
    }
  }

  // Those with the most room are the likeliest, so they're tried first.
  teams = List.filled_by(@room.size, team => team)
  candidates = teams.filter(team => @room[team] >= 0).sorted_by(team => -@room[team])
  @search(List.filled(@room.size, false), candidates, wanted)
}

// Adds `wanted` of the candidates to the teams that are already held.
// allow(may-not-terminate): each call has one candidate fewer, and the candidates are teams.
fn Ceilings.search(self, held: [Bool], candidates: [Team], wanted: Int) -> List<Bool>? {
  require held.size == @room.size
  claim if result is none {
    every shares: [Share] {
      if shares.size == @games.size and @holds_all(shares, held) {
        candidates.count(team => @holds(shares, team)) < wanted
      }
    }
  }

  if wanted <= 0 { return copy held }
  if candidates.size < wanted { return none }

  var with_first = copy held
  with_first[candidates[0]] = true
  if not @is_ruled_out(with_first)
      and @search(with_first, candidates[1..], wanted - 1) is some(found) {
    return found
  }

  @search(held, candidates[1..], wanted)
}

fn Ceilings.is_ruled_out(self, held: [Bool]) -> Bool {
  require held.size == @room.size
  claim if result {
    every shares: [Share] {
      if shares.size == @games.size { not @holds_all(shares, held) }
    }
  }

  // These are the teams that the flow left with too many points, and any that they could pass
  // points to. There are none if it found room for all of them.
  is_stuck = @flow(held).is_source_side
  crowd = List.filled_by(held.size, team => held[team] and is_stuck[team])
  @is_overfull(crowd)
}

// Whether these teams play each other for more points than they have room for.
fn Ceilings.is_overfull(self, crowd: [Bool]) -> Bool {
  require crowd.size == @room.size
  claim if result {
    every shares: [Share] {
      if shares.size == @games.size { not @holds_all(shares, crowd) }
    }
  }

  var room = 0
  for team, is_in in crowd {
    invariant room == total_room(@room, crowd, team)

    if is_in { room += @room[team] }
  }

  prove every shares: [Share] {
    if shares.size == @games.size and @holds_all(shares, crowd) {
      2 * @games.count(game => game.is_open_among(crowd)) <= room
    }
  } by {
    crowd_takes_its_games(@games, shares, crowd)
  }

  2 * @games.count(game => game.is_open_among(crowd)) > room
}

fn Game.is_open_among(self, teams: [Bool]) -> Bool {
  @home_points is none and is_flagged(teams, @home) and is_flagged(teams, @away)
}

fn is_flagged(flags: [Bool], team: Team) -> Bool { 0 <= team < flags.size and flags[team] }

// Starts by giving each open game among the held teams to its home side. The flow then moves points
// to away sides, from the teams that have too many to those that have room. Its first edges are
// those games, in order.
fn Ceilings.flow(self, held: [Bool]) -> graph.Flow {
  (source, sink) = (held.size, held.size + 1)
  var edges = List<(Int, Int)>(), capacities = List<u32>(), spare = copy @room
  for game in @games {
    if not game.is_open_among(held) { continue }
    edges.push((game.home, game.away))
    capacities.push(2)
    spare[game.home] -= 2
  }

  for team, is_held in held {
    if not is_held { continue }
    edges.push(if spare[team] < 0 { (source, team) } else { (team, sink) })
    capacities.push(u32(spare[team].abs()))
  }

  network = graph.Network.from_edges(held.size + 2, edges) else panic("each edge joins two nodes")
  network.max_flow(source, sink, capacities)
}

// Rounds each team's room down to whole wins. The flow then moves a game's two points together, so
// `results_holding` gives no tie.
pub fn Ceilings.forbid_ties(edit self) {
  for edit room in @room { room -= room.floor_mod(2) }
}

// Returns the games with results that keep the teams from `find_held` within their room. A game
// between two other teams stays open.
pub fn Ceilings.results_holding(self, held: [Bool]) -> List<Game> {
  moved = @flow(held).edge_flows
  var games = copy @games, edge = 0
  for edit game in games {
    if game.is_open_among(held) {
      game.home_points = 2 - Int(moved[edge])
      edge += 1
    } else if game.home_points is none and (held[game.home] or held[game.away]) {
      game.home_points = if held[game.home] { 0 } else { 2 }
    }
  }

  games
}

// In these, `shares` has the home side's share of each game.

pub spec fn Game.gain(self, share: Int, team: Team) -> Int {
  if @home_points is not none {
    0
  } else if team == @home {
    share
  } else if team == @away {
    2 - share
  } else {
    0
  }
}

// What a team takes from the open games.
pub spec fn gain(games: [Game], shares: [Share], team: Team) -> Int {
  claim result >= 0

  if games.is_empty() or shares.size != games.size { return 0 }
  last = games.size - 1
  gain(games[..last], shares[..last], team) + games[last].gain(shares[last], team)
}

pub spec fn Ceilings.holds(self, shares: [Share], team: Team) -> Bool {
  0 <= team < @room.size and gain(@games, shares, team) <= @room[team]
}

spec fn Ceilings.holds_all(self, shares: [Share], held: [Bool]) -> Bool {
  every team in 0..held.size {
    if held[team] { @holds(shares, team) }
  }
}

// These two add up the teams in the crowd that come before `end`.
spec fn total_room(room: [Int], crowd: [Bool], end: Int) -> Int {
  if end <= 0 or end > crowd.size or end > room.size { return 0 }
  total_room(room, crowd, end - 1) + if crowd[end - 1] { room[end - 1] } else { 0 }
}

spec fn total_gain(games: [Game], shares: [Share], crowd: [Bool], end: Int) -> Int {
  claim result >= 0

  if end <= 0 or end > crowd.size { return 0 }
  total_gain(games, shares, crowd, end - 1)
    + if crowd[end - 1] { gain(games, shares, end - 1) } else { 0 }
}

// Both points of a game between two of the crowd go to the crowd, however it ends.
proof fn crowd_takes_its_games(games: [Game], shares: [Share], crowd: [Bool]) {
  require crowd.size <= 1 << 48
  claim if shares.size == games.size {
    total_gain(games, shares, crowd, crowd.size)
      >= 2 * games.count(game => game.is_open_among(crowd))
  }

  if not games.is_empty() and shares.size == games.size {
    last = games.size - 1
    crowd_takes_its_games(games[..last], shares[..last], crowd)
    last_game_adds(games, shares, crowd, crowd.size)
  }
}

proof fn last_game_adds(games: [Game], shares: [Share], crowd: [Bool], end: Int) {
  require not games.is_empty(), shares.size == games.size, 0 <= end <= crowd.size
  claim {
    last = games.size - 1
    game = games[last]
    by_home = if 0 <= game.home < end and crowd[game.home] {
      game.gain(shares[last], game.home)
    } else {
      0
    }

    by_away = if 0 <= game.away < end and crowd[game.away] {
      game.gain(shares[last], game.away)
    } else {
      0
    }

    total_gain(games, shares, crowd, end)
      == total_gain(games[..last], shares[..last], crowd, end) + by_home + by_away
  }

  if end > 0 { last_game_adds(games, shares, crowd, end - 1) }
}
