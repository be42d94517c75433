// The part of a captain's mail that says what a chase means for their team.
import ./advice { Status }
import ./breaks { Break }
import ./chase { Band, Prospects, Reached }
import ./forecast { Place }
import ./state { Tournament }
import ./views

const assumed = "if it isn't shortened any further and no other result comes first"

// `at` is the position of a match at its break.
pub data ChaseSection { at: Int, entered: Break, prospects: Prospects }

pub fn ChaseSection.in_words(self, tournament: Tournament) -> Text {
  side = tournament.teams[@entered.chaser(tournament.league.matches[@at])]
  heading = views.break_line(tournament, @at, @entered)

  // This doesn't say "however it ends", since a freak last ball can take a chase further.
  if @prospects.only_place() is some(place) {
    endings =
      "{side} fall short, tie or reach the target with up to five runs more, or there's no result"
    return "{heading}\n{you_are(place)} straight after this match, whether {endings}. That's {assumed}."
  }

  Prospects { short, no_result, reached, .. } = @prospects
  var lines = short.map(band => "{you_are(band.place())} if {side} make {span(band)}.")
  lines += tying(side, @entered.first.runs, @prospects)
  lines.push("{you_are(no_result)} if there's no result.")
  lines += reaching(side, reached[0]) + reaching(side, reached[reached.size - 1])
  """
    {heading}
    This is where you'd stand straight after this match, {assumed}. Each total is the one that {side} finish on.
    - {lines.join("\n- ")}
    """
}

fn tying(side: Str, runs: Int, prospects: Prospects) -> List<Text> {
  level = "if {side} tie on {runs}"
  if not prospects.turns_on_super_over() { return ["{you_are(prospects.tie)} {level}."] }

  [
    "{you_are(prospects.tie)} {level} and there's no super over.",
    "{you_are(prospects.super_over_won)} {level} and win the super over.",
    "{you_are(prospects.super_over_lost)} {level} and lose the super over.",
  ]
}

fn reaching(side: Str, reached: Reached) -> List<Text> {
  if reached.bands.is_empty() {
    return ["{side} don't have the overs to reach {reached.runs}."]
  }

  reached.bands.map(
    band => "{you_are(band.place())} if {side} reach {reached.runs} in {span(band)} overs."
  )
}

fn span<T: Equal + Shown>(band: Band<T>) -> Text {
  if band.from == band.to { "{band.from}" } else { "{band.from} to {band.to}" }
}

fn you_are(place: Place) -> Text { "You're {ordinal(place.position)} and {fate(place.status)}" }

// A tournament has at most 16 teams, so there's no 21st.
fn ordinal(position: Int) -> Text {
  match position {
    1 => "1st"
    2 => "2nd"
    3 => "3rd"
    else => "{position}th"
  }
}

table fate(status: Status) -> Str {
  :qualified     => "through"
  :in_contention => "still in contention"
  :eliminated    => "out"
}
