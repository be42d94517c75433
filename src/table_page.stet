// The page on which spectators watch the points table.
import markup
import ./state { Tournament }
import ./views { Row }

const style: Html = embed "style.html"

pub fn render(tournament: Tournament) -> Html {
  league = tournament.league
  played = league.matches.count(fixture => fixture.outcome is not none)
  rows = views.points_table(tournament).map(row => render_row(row, row.position <= league.places))
  breaks = tournament.breaks_in_order()
    .map(((at, entered)) => render_line(views.break_line(tournament, at, entered)))
  """
    <!doctype html>
    <html lang="en">
    <meta charset="utf-8">
    <meta name="viewport" content="width=device-width, initial-scale=1">
    <title>{tournament.name}</title>
    {style}
    <script src="/live.js" defer></script>
    <main id="points-table">
      <h1>{tournament.name}</h1>
      <p>After {played} of {league.matches.size} matches. The top {league.places} will reach the knockouts.</p>
      {breaks}
      <table>
        <tr>
          <th>#</th><th>Team</th><th><abbr title="Played">P</abbr></th><th><abbr title="Won">W</abbr></th>
          <th><abbr title="Lost">L</abbr></th><th><abbr title="Tied">T</abbr></th>
          <th><abbr title="No result">NR</abbr></th><th><abbr title="Points">Pts</abbr></th>
          <th><abbr title="Net run rate">NRR</abbr></th>
        </tr>
        {rows}
      </table>
    </main>
    </html>
    """
}

fn render_line(line: Str) -> Html { "<p>{line}</p>" }

fn render_row(row: Row, is_in_top: Bool) -> Html {
  """
    <tr class="{if is_in_top { "top" } else { "" }}">
      <td>{row.position}</td><th scope="row">{row.team}</th><td>{row.played}</td><td>{row.won}</td>
      <td>{row.lost}</td><td>{row.tied}</td><td>{row.no_result}</td><td><b>{row.points}</b></td>
      <td>{row.net_run_rate}</td>
    </tr>
    """
}
