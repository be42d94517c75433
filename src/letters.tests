import ./samples { beat, innings, named, new_league, play }

test "a captain is told the result, the margins and the table" {
  var league = new_league(3, 1)
  play(edit league, 0, innings(160), 1, innings(130, 118, is_all_out: true))
  beat(edit league, 2, 0, by_runs: 10)
  owls = advice.for_team(named(league), 1)

  expect subject(named(league), owls) == "Cup: Owls are still in contention"
  expect body(named(league), 2, owls) == """
    Match 3, Lions v Owls: Lions 160 (20.0 overs), Owls 130 all out (19.4 overs).

    After 2 of 3 matches, Owls are still in contention.

    Path 1. You go through if all of this happens:
    - You beat Foxes in match 1.
    - You finish above Foxes and Lions on net run rate.
      To do that:
        If you bat first and make 120, win by at least 51 runs.
        If you bat first and make 160, win by at least 51 runs.
        If you bat first and make 200, win by at least 51 runs.
        If your target is 121, reach it with at least 40 balls to spare.
        If your target is 161, reach it with at least 35 balls to spare.
        If your target is 201, reach it with at least 31 balls to spare.

    The top 1 will reach the knockouts.
    1. Lions: 2 points from 2, net run rate +0.500
    2. Foxes: 2 points from 1, net run rate +0.500
    3. Owls: 0 points from 1, net run rate -1.500

    """
}

test "each kind of condition has its words" {
  path = Path {
    wins: [advice.Win { match: 4, against: "Owls" }],
    other_results: [
      OtherResult { match: 5, home: "Foxes", away: "Bears", winner: "Bears" },
      OtherResult { match: 6, home: "Owls", away: "Foxes", winner: none },
    ],
    finish_above: ["Bears"],
    margins: [
      MarginView { first_innings: 20, runs: none, balls_to_spare: none },
      MarginView { first_innings: 90, runs: 1, balls_to_spare: 0 },
    ],
    are_margins_final: false,
  }

  expect conditions(path).join("\n") == """
    - You beat Owls in match 4.
    - Bears beat Foxes in match 5.
    - Owls and Foxes tie or have no result in match 6.
    - You finish above Bears on net run rate.
      Other matches will move the rates, but to go above them now, in match 4:
        If you bat first and make 20, no win is big enough.
        If you bat first and make 90, win by at least 1 run.
        If your target is 21, no chase is fast enough.
        If your target is 91, just reach it.
    """
}
