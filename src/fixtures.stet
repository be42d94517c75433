// The matches of a round robin.
import ./league { Match }

// Returns matches in which each pair of teams meets `meetings` times. They come in rounds, so
// that no team gets far ahead of the others.
pub fn round_robin(team_count: Size, meetings: Size) -> List<Match> {
  claim every it in result {
    0 <= it.home < team_count and 0 <= it.away < team_count and it.outcome is none
  }

  // One seat stays put while the others go round it. With an odd number of teams it's a bye.
  circle = team_count.round_up(2) - 1
  var matches = List<Match>()
  for meeting in 0..meetings {
    for round in 0..circle {
      for step in 0..=circle / 2 {
        a = (round + step) % circle
        b = if step == 0 { circle } else { (round + circle - step) % circle }
        if b == team_count { continue }

        // The seat that stays put changes grounds each round, and every pair does each meeting.
        swaps = meeting + if step == 0 { round } else { 0 }
        matches.push(
          if swaps % 2 == 0 { Match { home: a, away: b } } else { Match { home: b, away: a } }
        )
      }
    }
  }

  matches
}

// Whether each pair of teams meets exactly `meetings` times.
pub fn is_round_robin(matches: [Match], team_count: Size, meetings: Size) -> Bool {
  for a in 0..team_count {
    for b in 0..a {
      if matches.count(each_match => each_match.involves(a) and each_match.involves(b))
          != meetings {
        return false
      }
    }
  }

  matches.size == meetings * team_count * (team_count - 1) / 2
}
