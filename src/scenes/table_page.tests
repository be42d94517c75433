// The spectators' page, and the events that tell it to change.
import server/scenarios { anonymous }
import ../main { with_server }
import ./steps {
  create_cup, cup, enter, enter_innings, four_teams, innings, new_organizer, scores, tournament_of,
  village_cup, win,
}

with scenarios

// Returns each team's row on the page, as its class and then its cells, as in "top: 1 Owls 1 …".
fn page_rows(path: Str) -> List<Text> {
  rows = anonymous().get("{path}/table").body.split_text(`<tr class="`).list()
  rows[1..].map(row => {
    cells = row.split('>').map(piece => piece.cut('<').0.trim())[1..]
    "{row.cut('"').0}: {cells.filter(cell => not cell.is_empty()).join(" ")}"
  })
}

test "teams whose rates look level are in the order of their exact rates, in the table and the page" {
  with_server(() => {
    ann = new_organizer("ann")
    path = create_cup(ann, tournament_of(four_teams, qualifiers: 2))
    _ = enter(ann, path, 1, scores(innings("Bears", 160), innings("Lions", 161, "19.5")))
    shown = enter(ann, path, 2, scores(innings("Foxes", 161), innings("Owls", 162, "19.5")))
    rates = List.filled_by(4, at => {
      "{shown.text_at("table.{at}.team")} {shown.text_at("table.{at}.net_run_rate")}"
    })

    expect rates == ["Owls +0.118", "Lions +0.118", "Bears -0.118", "Foxes -0.118"]
    expect page_rows(path) == [
      "top: 1 Owls 1 1 0 0 0 2 +0.118",
      "top: 2 Lions 1 1 0 0 0 2 +0.118",
      ": 3 Bears 1 0 1 0 0 0 -0.118",
      ": 4 Foxes 1 0 1 0 0 0 -0.118",
    ]
  })
}

test "spectators hear of each change to their own table" {
  with_server(() => {
    ann = new_organizer("ann")
    (path, other) = (create_cup(ann, cup.replace("Bears", "<b>Bears")), create_cup(ann))
    page = anonymous().get("{path}/table")
    expect page.body.contains("&lt;b&gt;Bears") and page.contains("After 0 of 6 matches")
    expect anonymous().get("/live.js").contains("EventSource")
    expect anonymous().stream("/tournaments/none/events").response.status() == 404

    watchers = [anonymous().stream("{path}/events"), anonymous().stream("{path}/events")]
    for watcher in watchers { expect watcher.read_for(1s).size == 1 }
    _ = enter(ann, other, 1, win("Lions", "Owls"))
    for watcher in watchers { expect watcher.read_for(2s).is_empty() }

    // The second of these is a correction, which moves only the net run rate.
    for (by_runs, rate) in [(10, "+0.500"), (20, "+1.000")] {
      _ = enter(ann, path, 1, win("Lions", "Owls", by_runs))
      for watcher in watchers { expect watcher.read_for(500ms).size == 1 }
      expect anonymous().get("{path}/table").contains(rate)
    }
  })
}

test "the page has a line for each match at its break, and spectators hear when one changes" {
  with_server(() => {
    ann = new_organizer("ann")
    path = create_cup(ann, village_cup.replace("Lions", "<b>Lions"))
    watcher = anonymous().stream("{path}/events")
    expect watcher.read_for(1s).size == 1

    for events in [1, 0] {
      expect enter_innings(ann, path, 3, innings("Owls", 160)).status() == 200
      expect watcher.read_for(2s).size == events
    }

    _ = enter_innings(ann, path, 2, innings("<b>Lions", 99, "11.2", all_out: true))
    expect watcher.read_for(2s).size == 1
    second = "<p>Match 2: &lt;b&gt;Lions 99 all out (11.2 overs). Foxes need 100 to win.</p>"
    third = "<p>Match 3: Owls 160 (20.0 overs). Foxes need 161 to win.</p>"
    expect anonymous().get("{path}/table").body.contains(second + third)

    for events in [1, 0] {
      expect ann.delete("{path}/matches/3/innings").status() == 200
      expect watcher.read_for(2s).size == events
    }

    page = anonymous().get("{path}/table").body
    expect page.contains(second) and not page.contains("Match 3")
  })
}
