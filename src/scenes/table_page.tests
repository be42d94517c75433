// The spectators' page, and the events that tell it to change.
import server/scenarios { anonymous }
import ../main { with_server }
import ./steps { create_cup, cup, enter, enter_innings, innings, new_organizer, village_cup, win }

with scenarios

test "spectators hear of each change to their own table" {
  with_server(() => {
    ann = new_organizer("ann")
    (path, other) = (create_cup(ann, cup.replace("Bears", "<b>Bears")), create_cup(ann))
    page = anonymous().get("{path}/table")
    expect page.body.contains("&lt;b&gt;Bears") and page.contains("After 0 of 6 matches")
    expect anonymous().get("/live.js").contains("EventSource")
    expect anonymous().stream("/tournaments/none/events").response.status() == 404

    watchers = [anonymous().stream("{path}/events"), anonymous().stream("{path}/events")]
    for watcher in watchers { expect watcher.read_for(1s).size == 1 }
    _ = enter(ann, other, 1, win("Lions", "Owls"))
    for watcher in watchers { expect watcher.read_for(2s).is_empty() }

    // The second of these is a correction, which moves only the net run rate.
    for (by_runs, rate) in [(10, "+0.500"), (20, "+1.000")] {
      _ = enter(ann, path, 1, win("Lions", "Owls", by_runs))
      for watcher in watchers { expect watcher.read_for(500ms).size == 1 }
      expect anonymous().get("{path}/table").contains(rate)
    }
  })
}

test "the page has a line for each match at its break, and spectators hear when one changes" {
  with_server(() => {
    ann = new_organizer("ann")
    path = create_cup(ann, village_cup.replace("Lions", "<b>Lions"))
    watcher = anonymous().stream("{path}/events")
    expect watcher.read_for(1s).size == 1

    for events in [1, 0] {
      expect enter_innings(ann, path, 3, innings("Owls", 160)).status() == 200
      expect watcher.read_for(2s).size == events
    }

    _ = enter_innings(ann, path, 2, innings("<b>Lions", 99, "11.2", all_out: true))
    expect watcher.read_for(2s).size == 1
    second = "<p>Match 2: &lt;b&gt;Lions 99 all out (11.2 overs). Foxes need 100 to win.</p>"
    third = "<p>Match 3: Owls 160 (20.0 overs). Foxes need 161 to win.</p>"
    expect anonymous().get("{path}/table").body.contains(second + third)

    for events in [1, 0] {
      expect ann.delete("{path}/matches/3/innings").status() == 200
      expect watcher.read_for(2s).size == events
    }

    page = anonymous().get("{path}/table").body
    expect page.contains(second) and not page.contains("Match 3")
  })
}
