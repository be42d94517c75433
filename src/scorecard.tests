import ./samples { innings, twenty_overs }

fn fault_of(first: Innings, second: Innings) -> Fault? {
  Scorecard { quota: twenty_overs, first, second }.fault(twenty_overs)
}

test "a chase, a defence and a tie are accepted" {
  first = each(innings(150, 120), innings(150, 87, true), innings(150, 120, true))
  second = each(innings(151, 20), innings(156, 120), innings(150, 120), innings(0, 10, true))
  expect fault_of(first, second) is none
}

test "scores that can't have happened are refused" {
  expect fault_of(innings(150, 121), innings(151, 60)) == :over_quota
  expect fault_of(innings(150, 120), innings(151, 121)) == :over_quota
  expect fault_of(innings(0, 0, true), innings(1, 1)) == :no_balls
  expect fault_of(innings(0, 10, true), innings(1, 0)) == :no_balls
  expect fault_of(innings(150, 119), innings(151, 60)) == :unfinished_innings
  expect fault_of(innings(150, 120), innings(150, 119)) == :unfinished_innings
  expect fault_of(innings(150, 120), innings(151, 119, true)) == :winner_all_out
  expect fault_of(innings(150, 120), innings(163, 119)) == :beyond_target
  expect fault_of(innings(150, 120), innings(163, 120)) == :beyond_target
  expect fault_of(innings(150, 120), innings(151, each(1, 19))) == :too_many_runs
}

test "too many runs comes after any other fault, except a lead that took all the overs" {
  expect fault_of(innings(1_600, 121), innings(150, 120)) == :over_quota
  expect fault_of(innings(150, 0, true), innings(151, 60)) == :no_balls
  expect fault_of(innings(150, 12), innings(151, 60)) == :unfinished_innings
  expect fault_of(innings(150, 120), innings(1_600, 120, true)) == :winner_all_out
  expect fault_of(innings(150, 120), innings(1_600, 119)) == :beyond_target
  expect fault_of(innings(150, 120), innings(1_600, 120)) == :too_many_runs
}

test "a match that's longer than the tournament's comes before any other fault" {
  first = each(innings(150, 121), innings(0, 0, true))
  card = Scorecard { quota: Overs { balls: 121 }, first, second: first }
  expect card.fault(twenty_overs) == :match_too_long
}
