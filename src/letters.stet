// The words of the mail that a captain gets.
import ./advice { Advice, MarginView, OtherResult, Path, Status }
import ./chase_words { ChaseSection }
import ./state { Tournament }
import ./views

pub fn subject(tournament: Tournament, advice: Advice) -> Text {
  "{tournament.name}: {advice.team} {headline(advice.status)}"
}

// `at` is the position of the match that led to this mail, if one did. `is_for_break` is whether
// that was by its first innings and not its result.
pub fn body(
  tournament: Tournament,
  at: Int?,
  advice: Advice,
  is_for_break: Bool = false,
  chases: [ChaseSection] = [],
) -> Text {
  matches = tournament.league.matches
  played = matches.count(fixture => fixture.outcome is not none)
  var parts = List<Text>()
  if at is some(position) { parts.push(news(tournament, position, is_for_break)) }
  parts.push("After {played} of {matches.size} matches, {advice.team} {headline(advice.status)}.")
  parts += chases.map(chase => chase.in_words(tournament))

  for number, path in advice.paths {
    parts.push(
      "Path {number + 1}. You go through if all of this happens:\n{conditions(path).join("\n")}"
    )
  }

  parts.push(
    "The top {tournament.league.places} will reach the knockouts.\n{points_table(tournament)}"
  )
  parts.join("\n\n")
}

table headline(status: Status) -> Str {
  :qualified     => "have qualified"
  :in_contention => "are still in contention"
  :eliminated    => "are eliminated"
}

fn news(tournament: Tournament, at: Int, is_for_break: Bool) -> Text {
  fixture = tournament.league.matches[at]
  title = "Match {at + 1}, {tournament.teams[fixture.home]} v {tournament.teams[fixture.away]}"
  if is_for_break and fixture.outcome is none {
    entered = tournament.breaks.get(at) else return "{title}: the first innings was withdrawn."
    score = views.of_break(tournament.teams, fixture, entered).first.score()
    return "{title}: {score}, at the innings break."
  }

  shown =
    views.of_result(tournament.teams, fixture) else return "{title}: the result was withdrawn."
  (some(first), some(second)) = (shown.first, shown.second) else return "{title}: no result."
  scores = "{title}: {first.score()}, {second.score()}."
  winner = shown.super_over else return scores
  "{scores} {winner} won the super over."
}

fn conditions(path: Path) -> List<Text> {
  var lines = path.wins.map(win => "- You beat {win.against} in match {win.match}.")
  lines += path.other_results.map(other => "- {other_result(other)} in match {other.match}.")
  if not path.finish_above.is_empty() {
    lines.push("- You finish above {path.finish_above.join(" and ")} on net run rate.")
  }

  if not path.margins.is_empty() {
    lines.push(
      if path.are_margins_final {
        "  To do that, if match {path.wins[0].match} isn't shortened:"
      } else {
        "  Other matches will move the rates, but to go above them now, in match {path.wins[0].match}:"
      }
    )

    lines += path.margins.map(batting_first) + path.margins.map(chasing)
  }

  lines
}

fn other_result(other: OtherResult) -> Text {
  winner = other.winner
    else return "{other.home} and {other.away} tie with no super over, or have no result"
  "{winner} beat {if winner == other.home { other.away } else { other.home }}"
}

fn batting_first(margin: MarginView) -> Text {
  start = "    If you bat first and make {margin.first_innings}"
  runs = margin.runs else return "{start}, no win is big enough."
  "{start}, win by at least {runs.with_noun("run", "runs")}."
}

fn chasing(margin: MarginView) -> Text {
  start = "    If your target is {margin.first_innings + 1}"
  balls = margin.balls_to_spare else return "{start}, no chase is fast enough."
  if balls == 0 { return "{start}, just reach it." }
  "{start}, reach it with at least {balls.with_noun("ball", "balls")} to spare."
}

fn points_table(tournament: Tournament) -> Text {
  views.points_table(tournament)
    .map(row => {
      "{row.position}. {row.team}: {row.points.with_noun("point", "points")} from {row.played}, net run rate {row.net_run_rate}\n"
    })
    .join("")
}
