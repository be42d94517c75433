type Few = Int where 0 <= it < 5
type Room = Int where -1 <= it <= 5

// Returns how many teams stay within their room when the games end this way.
fn held_by(games: [Game], room: [Int]) -> Int {
  var left = copy room
  for game in games {
    share = game.home_points else continue
    left[game.home] -= share
    left[game.away] -= 2 - share
  }

  left.count(spare => spare >= 0)
}

fn most_held(games: [Game], room: [Int]) -> Int {
  open = games.find_where(game => game.home_points is none) else return held_by(games, room)
  var tried = copy games, most = 0
  for share in 0..=2 {
    tried[open].home_points = share
    most = max(most, most_held(tried, room))
  }

  most
}

test "it holds as many teams as trying every result does" (
  pairs: [(Few, Few); 7],
  room: [Room; 5],
) {
  games =
    pairs.filter(((a, b)) => a != b).map(((home, away)) => Game { home, away, home_points: none })
  ceilings = Ceilings { games, room: copy room[..] }
  most = most_held(games, room)
  expect ceilings.find_held(most + 1) is none

  held = ceilings.find_held(most) else panic("it found no teams")
  expect held.count(is_held => is_held) == most
  expect held_by(ceilings.results_holding(held), room) >= most
}

test "three teams that play each other can't all go without a win" {
  games = [(0, 1), (1, 2), (2, 0)].map(((home, away)) => Game { home, away, home_points: none })
  expect Ceilings { games, room: [2, 2, 1] }.find_held(3) is none
  expect Ceilings { games, room: [2, 2, 1] }.find_held(2) == some([true, true, false])
  expect Ceilings { games, room: [2, 2, 2] }.find_held(3) is not none
}
