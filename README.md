# Cricket qualification scenario mailer

An HTTP service for round-robin tournaments. Scorers enter results, and it keeps the points table
and each team's net run rate. After each result it mails every captain whether their team is
through, out or in contention, and the paths that would take it through: win, win by a stated margin
of runs or balls, or rely on other results. At an innings break, it tells each of them what every
ending of the chase would mean. Spectators' open table pages update by themselves.

NOTES.md has the rules of the competition that it assumes.

## Running it

    stet build
    ADMIN_NAME=root ADMIN_PASSWORD='a long password' SMTP=log MAIL_FROM=scores@example.com tmp/main

| Setting | Meaning |
|-|-|
| `ADMIN_NAME`, `ADMIN_PASSWORD` | The first organizer, who can add the others |
| `SMTP` | The mail relay's HOST:PORT, which has to offer TLS. `log` prints each mail instead |
| `SMTP_LOGIN` | user:password@HOST, if the relay needs a login |
| `MAIL_FROM` | The sender's address |
| `HOST`, `PORT`, `HOSTS` | Where it listens (127.0.0.1:8080), and the names that it answers to |
| `DATA` | The folder for its data (`data`) |

If a mail setting is missing or malformed, it stops before it opens its data.

Log in, create a tournament and make a scorer's key. Each reply has the TOKEN, ID or KEY for the
later steps.

    curl 127.0.0.1:8080/login --json '{"name": "root", "password": "a long password"}'
    curl 127.0.0.1:8080/tournaments -H 'Authorization: Bearer TOKEN' --json '{
      "name": "Village Cup", "overs": 20, "qualifiers": 1,
      "teams": [{"name": "Lions", "captain": "ann@example.com"},
                {"name": "Owls", "captain": "bo@example.com"},
                {"name": "Foxes", "captain": "cy@example.com"}],
      "matches": [{"home": "Lions", "away": "Owls"}, {"home": "Foxes", "away": "Lions"},
                  {"home": "Owls", "away": "Foxes"}]}'
    curl 127.0.0.1:8080/tournaments/ID/keys -H 'Authorization: Bearer TOKEN' --json '{"label": "Sam"}'

Enter a result, in which `first` is the side that batted first, and see what it means:

    curl -X PUT 127.0.0.1:8080/tournaments/ID/matches/1/result -H 'Authorization: Bearer KEY' --json '{
      "first": {"team": "Lions", "runs": 160, "overs": "20"},
      "second": {"team": "Owls", "runs": 130, "overs": "19.4", "all_out": true}}'
    curl 127.0.0.1:8080/tournaments/ID/scenarios

The spectators' page is http://127.0.0.1:8080/tournaments/ID/table.

| Route | Who | What |
|-|-|-|
| `POST /login`, `POST /logout` | Organizers | Begin or end a session |
| `PUT /password` | Organizers | Takes `old_password` and `new_password` |
| `POST /organizers` | The admin | Takes `name` and `password` |
| `POST /tournaments` | Organizers | Without `matches` it makes the schedule. `"meetings": 2` is a double round robin |
| `GET /tournaments` | Organizers | Lists their own |
| `DELETE /tournaments/ID` | Its organizer | Also ends its keys and its waiting mail |
| `GET`, `PUT /tournaments/ID/captains` | Its organizer | `GET` has each team's `name`, `captain` and `mail`. `PUT` takes one team's `name` and `captain` |
| `POST`, `GET /tournaments/ID/keys`, `DELETE …/keys/KEY_ID` | Its organizer | Ten minutes after logging in, `POST` needs `password` too |
| `PUT`, `DELETE /tournaments/ID/matches/N/result` | Its organizer and scorers | Enter, correct or withdraw a result. Add `overs` for a shortened match and `super_over` if there was one, or send just `{"no_result": true}` |
| `PUT`, `DELETE /tournaments/ID/matches/N/innings` | Its organizer and scorers | Enter, correct or withdraw a first innings. Takes `first`, and `overs` for a shortened match |
| `GET /tournaments/ID` | Anyone | The table and the matches |
| `GET /tournaments/ID/matches/N/chase` | Anyone | What each ending of the chase means for each team |
| `GET /tournaments/ID/scenarios` | Anyone | Each team's `status` and `paths` |
| `GET /tournaments/ID/table`, `…/events` | Anyone | The page, and its stream of `changed` events |

## Super overs

    curl -X PUT 127.0.0.1:8080/tournaments/ID/matches/2/result -H 'Authorization: Bearer KEY' --json '{
      "first": {"team": "Foxes", "runs": 140, "overs": "20"},
      "second": {"team": "Lions", "runs": 140, "overs": "20"}, "super_over": "Lions"}'

Any match whose totals are level can have one. The team that `super_over` names gets 2 points and a
win, and the other a loss. Its runs aren't entered, and net run rate comes from the two innings alone.
The match's `result` shows it, and the mail says who won it. Level scores without one are a tie.

## At the innings break

    curl -X PUT 127.0.0.1:8080/tournaments/ID/matches/3/innings -H 'Authorization: Bearer KEY' --json '{
      "first": {"team": "Owls", "runs": 160, "overs": "20"}}'
    curl 127.0.0.1:8080/tournaments/ID/matches/3/chase

The innings is shown as the match's `innings` and as a line on the page, until it's withdrawn or the
match's result is entered. Each change to it mails every captain, and any mail that's written during
the break gives that captain's own outcomes. A match that has a result gets 409 `already_played`.

The chase has `target`, and `teams` in the table's order. An outcome is a team's `position` and
`status` straight after this match, if it isn't shortened any further and no other result comes first.

| For each `team` | Meaning |
|-|-|
| `short` | Bands of the chasing side's total, from 0 to one below a tie |
| `tie`, `no_result` | One outcome each. `tie` is for level scores with no super over. A mail also gives the outcomes after one, if they differ |
| `reached` | Six entries, whose `runs` go from the target to five more. Each has `bands` of the overs taken, which cover just those at which that result would be accepted |

A band has `from` and `to`, both included, and an outcome. A match that isn't at its break gets 409
`no_innings`. Add `?first=Owls&runs=160`, and `&overs=12` for a shortened match, to ask about an innings
that lasted all its overs, without entering it.

## Did the captain hear?

In the list of captains, a team's `mail` is the first of these that applies. Here a first innings
counts as a result.

| `mail` | Meaning |
|-|-|
| `none` | No result has ever been entered. A tournament from an earlier release may also show this, until that captain's next mail |
| `sent` | The relay has accepted a mail that was written since the last change to any result or to that address. `SMTP=log` counts as accepting |
| `waiting` | A mail is still being tried |
| `failed` | It was given up, for a refused address or after three days |

Once a result has ever been entered, `PUT /tournaments/ID/captains` mails that captain their present
scenarios, unless the address is unchanged and its `mail` is `sent` or `waiting`. So to send a failed
mail again, put the same address.

## Which scores are refused

A result or a first innings that couldn't have happened gets a 400, with one of these codes.

| Code | The line |
|-|-|
| `no_balls`, `over_quota` | An innings has at least one ball, and no more than the match's overs, which are at most the tournament's |
| `unfinished_innings` | An innings only ends early if it's all out, or a successful chase |
| `winner_all_out` | A side that was all out can't have won the chase |
| `too_many_runs` | An innings has at most 6 runs for each ball that it really faced, plus 36 |
| `beyond_target` | A chase finishes at most 12 runs ahead, which is the most that one ball can bring. Only one that uses all the overs of a shortened match may be further ahead, of a par score |
| `not_tied` | A super over needs level totals. That's checked after all of the above |
| `wrong_teams` | An innings is by one of the match's two teams. A super over's winner is one of them too, which is checked last |

A typo within that line passes, such as 180 for 160, and it's up to the scorer to correct it.

## How sure it is

The proofs are about calls that return. Those about stored data take the server library's word for
what it saves, and for who has signed in.

Proved:
- **Verdicts.** A team whose status is worked out as eliminated misses the top places however the
  remaining matches end, with any scores. One that's worked out as qualified reaches them however they
  end.
- **Paths.** A team qualifies if the `wins`, `other_results` and `finish_above` of one of its paths all
  come true, read by their names and match numbers. That holds for the path as it's shown, given a
  check of the plan behind it, which is below.
- **Margins.** If a path's margins are final, its results and a win by one of those margins or more
  qualify the team, at any number of overs. The match has to be full-length, and have just that
  first-innings total. Any margin passes the rivals that it was worked out for, as the rates would
  stand straight after the match.
- **Overs.** The text of an overs figure is accepted just when it's in balls notation, with a ball digit
  up to five and at most 100 overs, and it converts exactly to balls. A scorecard has the figures that
  were sent. Reading them out of the JSON is only tested.
- **The table.** A side that's bowled out is charged its match's full quota, and net run rate is the
  exact fraction of a team's total runs and balls. Each team's row has its own points and totals, and
  is at the place that the verdicts are about. The rate is rounded to the nearest thousandth. Writing
  it as text, counting wins and losses, and drawing the page are only tested.
- **Super overs.** After level totals, a super over's winner gets 2 points and the other side none, and
  with no super over they get 1 each. Adding, changing or removing super overs moves no team's net run
  rate. A result has one just when one was sent, for the team that was named, and shows that team's
  name as it was listed. No route saves one unless the totals are level, and its winner can only be
  stored as one of the match's two sides. Matching the name, and the mail's sentence, are only tested.
- **Stored data,** for every route, and also checked at each change. Only a tournament's organizer or
  one of its scorers changes it, and only the organizer changes its captains. Its matches are between
  its own teams, each team has a captain, and its teams, overs, places and schedule never change. Which
  keys are a tournament's is only tested.
- **Scores.** No route saves a result or a first innings that's over the line above, or leaves a first
  innings in a match that has a result. The check of either passes any that's within the line and names
  the match's teams, if a first innings' match is unplayed. Which code a refusal gets is only tested.
- **Chases.** Each outcome that's worked out is the position and the status that the table and the
  scenarios would give with that ending as the result, whether or not a side that fails to reach the
  target is bowled out. That includes either side's super over. The bands cover just the totals and overs
  that are described above, rise with no gap, and differ from their neighbours. Passing it the right
  innings, caching it, and putting it in a reply or in a mail's words are only tested.
- **A first innings moves nothing.** The table and the scenarios don't depend on first innings. No
  route changes one match's first innings along with another's result.
- **Addresses.** Changing a captain's address or `mail` makes no difference to any tournament's table,
  page, events, or the data that its scenarios and chases come from. Nor does it to the captains, or the refusal,
  that another organizer gets. That list is the only way in which a route can read either, since
  `stet check` keeps the others for the mailer. The proof is in src/privacy.stet, and leaves out
  writes, timing and what the mailer does.
- **Mail.** A try only counts as accepted if the relay accepted it. Recording how a mail ended only
  turns `mail` to `sent` if it was accepted, and is marked as written since that captain's latest mail
  was queued. That it's marked rightly, and recorded for the right captain, is only tested.
- **Starting.** The data is only opened once the mail settings have been read without an error. Which
  settings are errors is only tested.

Checked at run time:
- The plan behind each path is checked, whenever it's worked out, by a test that's proved to pass it
  only if it guarantees a place.
- Every change that edits a result or a first innings queues the captains' mail, and is refused if it leaves fewer mails
  waiting than there are captains. That each captain has one of them is only tested.
- A change is refused unless each captain whose results, first innings or address it edits has a new
  mail on record, and shows `waiting`. Before any score is entered, an address can change without one.

Only tested:
- That a team is told it's out or through as soon as the rules in NOTES.md allow, and that one in
  contention has a path whose results can happen, and one that names no rival on net run rate that
  other results would spare it. These are compared with trying every result. Nothing shows that the
  net run rates that a path asks for are within reach.
- That each margin is the least that's enough, compared with entering every possible win at 1 to 100
  overs. Also that a path has margins for its own rivals, and calls them final whenever they are.
- That the cache and the mail give each team its own current scenarios, and that the mail's words say
  what the path does.
- That the chase in a reply or a mail is the current one, and that each line of a mail's list is what
  entering its endings would show. Also that the largest tournament's chase takes under 10 seconds.
- That every captain's mail is delivered, through crashes, disk faults and relay outages. After three
  days of those, or a refusal of the address, it's given up.
- That `mail` shows the right one of its four values, and that putting an address mails just whom it
  should. These are compared with a model, through refusals, outages and power failures.
- That data from the release before super overs opens with the same points. test/before_super_overs has
  some that it wrote.
- That a valid request is accepted, and that no reply to an outsider, even to a write, differs between
  two runs with different addresses.
- That spectators are told of each change, and that the page's script shows it, through slow or bad
  replies and a crash. test/table_page.sh runs the script with a stand-in for a browser, so nothing
  tests how the page looks. It's skipped unless Node.js is there, as `nodejs` or as named by `NODE`.
