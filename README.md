# Cricket qualification scenario mailer

An HTTP service for round-robin tournaments. Scorers enter results, and it keeps the points table
and each team's net run rate. After each result it mails every captain whether their team is
through, out or in contention, and the paths that would take it through: win, win by a stated margin
of runs or balls, or rely on other results. At an innings break, it tells each of them what every
ending of the chase would mean. Spectators' open table pages update by themselves.

NOTES.md has the rules of the competition that it assumes.

## Running it

    stet build
    ADMIN_NAME=root ADMIN_PASSWORD='a long password' SMTP=log MAIL_FROM=scores@example.com tmp/main

| Setting | Meaning |
|-|-|
| `ADMIN_NAME`, `ADMIN_PASSWORD` | The first organizer, who can add the others |
| `SMTP` | The mail relay's HOST:PORT, which has to offer TLS. `log` prints each mail instead |
| `SMTP_LOGIN` | user:password@HOST, if the relay needs a login |
| `MAIL_FROM` | The sender's address |
| `HOST`, `PORT`, `HOSTS` | Where it listens (127.0.0.1:8080), and the names that it answers to |
| `DATA` | The folder for its data (`data`) |

If a mail setting is missing or malformed, it stops before it opens its data.

Log in, create a tournament and make a scorer's key. Each reply has the TOKEN, ID or KEY for the
later steps.

    curl 127.0.0.1:8080/login --json '{"name": "root", "password": "a long password"}'
    curl 127.0.0.1:8080/tournaments -H 'Authorization: Bearer TOKEN' --json '{
      "name": "Village Cup", "overs": 20, "qualifiers": 1,
      "teams": [{"name": "Lions", "captain": "ann@example.com"},
                {"name": "Owls", "captain": "bo@example.com"},
                {"name": "Foxes", "captain": "cy@example.com"}],
      "matches": [{"home": "Lions", "away": "Owls"}, {"home": "Foxes", "away": "Lions"},
                  {"home": "Owls", "away": "Foxes"}]}'
    curl 127.0.0.1:8080/tournaments/ID/keys -H 'Authorization: Bearer TOKEN' --json '{"label": "Sam"}'

Enter a result, in which `first` is the side that batted first, and see what it means:

    curl -X PUT 127.0.0.1:8080/tournaments/ID/matches/1/result -H 'Authorization: Bearer KEY' --json '{
      "first": {"team": "Lions", "runs": 160, "overs": "20"},
      "second": {"team": "Owls", "runs": 130, "overs": "19.4", "all_out": true}}'
    curl 127.0.0.1:8080/tournaments/ID/scenarios

The spectators' page is http://127.0.0.1:8080/tournaments/ID/table.

| Route | Who | What |
|-|-|-|
| `POST /login`, `POST /logout` | Organizers | Begin or end a session |
| `PUT /password` | Organizers | Takes `old_password` and `new_password` |
| `POST /organizers` | The admin | Takes `name` and `password` |
| `POST /tournaments` | Organizers | Without `matches` it makes the schedule, in which no team has over one home match more than another. `"meetings": 2` is a double round robin, with one meeting at each ground |
| `GET /tournaments` | Organizers | Lists their own |
| `DELETE /tournaments/ID` | Its organizer | Also ends its keys and its waiting mail |
| `GET`, `PUT /tournaments/ID/captains` | Its organizer | `GET` has each team's `name`, `captain` and `mail`. `PUT` takes one team's `name` and `captain` |
| `POST`, `GET /tournaments/ID/keys`, `DELETE …/keys/KEY_ID` | Its organizer | Ten minutes after logging in, `POST` needs `password` too |
| `PUT`, `DELETE /tournaments/ID/matches/N/result` | Its organizer and scorers | Enter, correct or withdraw a result. Add `overs` for a shortened match and `super_over` if there was one, or send just `{"no_result": true}` |
| `PUT`, `DELETE /tournaments/ID/matches/N/innings` | Its organizer and scorers | Enter, correct or withdraw a first innings. Takes `first`, and `overs` for a shortened match |
| `GET /tournaments/ID` | Anyone | The table and the matches |
| `GET /tournaments/ID/matches/N/chase` | Anyone | What each ending of the chase means for each team |
| `GET /tournaments/ID/scenarios` | Anyone | Each team's `status` and `paths` |
| `GET /tournaments/ID/table`, `…/events` | Anyone | The page, and its stream of `changed` events |

## Paths

A team is shown a few ways through, and any one of them is enough. If its own wins aren't, one of them
keeps the highest net run rate that it has to pass as low as wins and defeats allow. That goes by the
present rates, which later matches will move. So an easier way can still be left out, and a path's net
run rates can be out of reach when another way's aren't.

A match in a path's `other_results` with no `winner` has to be tied with no super over, or have no
result. That can be the team's own next match, if one point is enough by itself.

## Shortened matches

While a match's saved result or first innings is shortened, any scores for it need `overs`. Without
them, they get 409 `overs_needed` before their teams and scores are checked, and its message gives the
saved overs. An `overs` that's sent is taken as it is, even the full length. `no_result` needs none.

## Super overs

    curl -X PUT 127.0.0.1:8080/tournaments/ID/matches/2/result -H 'Authorization: Bearer KEY' --json '{
      "first": {"team": "Foxes", "runs": 140, "overs": "20"},
      "second": {"team": "Lions", "runs": 140, "overs": "20"}, "super_over": "Lions"}'

Any match whose totals are level can have one. The team that `super_over` names gets 2 points and a
win, and the other a loss. Its runs aren't entered, and net run rate comes from the two innings alone.
The match's `result` shows it, and the mail says who won it. Level scores without one are a tie.

## At the innings break

    curl -X PUT 127.0.0.1:8080/tournaments/ID/matches/3/innings -H 'Authorization: Bearer KEY' --json '{
      "first": {"team": "Owls", "runs": 160, "overs": "20"}}'
    curl 127.0.0.1:8080/tournaments/ID/matches/3/chase

The innings is shown as the match's `innings` and as a line on the page, until it's withdrawn or the
match's result is entered. Each change to it mails every captain, and any mail that's written during
the break gives that captain's own outcomes. A match that has a result gets 409 `already_played`.

The chase has `target`, and `teams` in the table's order. An outcome is a team's `position` and
`status` straight after this match, if it isn't shortened any further and no other result comes first.

| For each `team` | Meaning |
|-|-|
| `short` | Bands of the chasing side's total, from 0 to one below a tie |
| `tie`, `no_result` | One outcome each. `tie` is for level scores with no super over |
| `super_over_won`, `super_over_lost` | The outcome after level scores, if the chasing side wins or loses the super over. A mail only gives these if one differs from `tie` |
| `reached` | Six entries, whose `runs` go from the target to five more. Each has `bands` of the overs taken, which cover just those at which that result would be accepted |

A band has `from` and `to`, both included, and an outcome. A match that isn't at its break gets 409
`no_innings`. Add `?first=Owls&runs=160`, and `&overs=12` for a shortened match, to ask about an innings
that lasted all its overs, without entering it.

## Did the captain hear?

In the list of captains, a team's `mail` is the first of these that applies. Here a first innings
counts as a result.

| `mail` | Meaning |
|-|-|
| `none` | No result has ever been entered. A tournament from an earlier release may also show this, until that captain's next mail |
| `sent` | The relay has accepted a mail that was written since the last change to any result or to that address. `SMTP=log` counts as accepting |
| `waiting` | A mail is still being tried |
| `failed` | It was given up, for a refused address or after three days |

Once a result has ever been entered, `PUT /tournaments/ID/captains` mails that captain their present
scenarios, unless the address is unchanged and its `mail` is `sent` or `waiting`. So to send a failed
mail again, put the same address.

Some relays answer a sending limit just as they do a refused address, with a plain 550. That mail fails
at once, and isn't tried again. The log has the relay's answer. Once the limit has lifted, put each
failed address again, or wait for the next result.

## Which scores are refused

A result or a first innings that couldn't have happened gets a 400, with one of these codes.

| Code | The line |
|-|-|
| `no_balls`, `over_quota` | An innings has at least one ball, and no more than the match's overs, which are at most the tournament's |
| `unfinished_innings` | An innings only ends early if it's all out, or a successful chase |
| `winner_all_out` | A side that was all out can't have won the chase |
| `too_many_runs` | An innings has at most 6 runs for each ball that it really faced, plus 36 |
| `beyond_target` | A chase finishes at most 12 runs ahead, which is the most that one ball can bring. Only one that uses all the overs of a shortened match may be further ahead, of a par score |
| `not_tied` | A super over needs level totals. That's checked after all of the above |
| `wrong_teams` | An innings is by one of the match's two teams. A super over's winner is one of them too, which is checked last |

A typo within that line passes, such as 180 for 160, and it's up to the scorer to correct it.

## How sure it is

The proofs are about calls that return. Those about stored data take the server library's word for
what it saves, and for who has signed in.

Proved:
- **Verdicts.** A team whose status is worked out as eliminated misses the top places however the
  remaining matches end, with any scores. One that's worked out as qualified reaches them however they
  end.
- **Margins.** A win by a margin or more takes a team above the rivals that it was worked out for, as
  the rates would stand straight after the match. The match can't be shortened, and has to have just
  the margin's first-innings total.
- **Overs.** An overs figure is accepted just when it's in balls notation, with a ball digit up to five
  and at most 100 overs, and it converts exactly to balls.
- **The table.** A side that's bowled out is charged its match's full quota, and net run rate is the
  exact fraction of a team's total runs and balls. Each team's row has its own points, runs and balls,
  and the rows are in the order that decides who qualifies. A rate is rounded to the nearest thousandth.
  The rate that's printed in a row, and its counts of wins and losses, are only tested.
- **Super overs.** After level totals, a super over's winner gets 2 points and the other side none, and
  with no super over they get 1 each. Adding, changing or removing one moves no team's net run rate.
  None is saved unless the totals are level and its winner played in that match. The winner is shown by
  the name that the organizer listed.
- **Scores.** No route saves a result or a first innings that "Which scores are refused" rules out, or
  leaves a first innings in a match that has a result. The checks refuse no other scores, except a
  shortened match's without `overs`. What they pass on has just the figures and the super over that were
  sent, for the teams that were named. Which code a refusal gets is only tested.
- **Shortened matches.** The checks pass no scores without `overs` that would make a match longer than
  its saved overs. Finding those in its result or first innings is only tested.
- **Who can change what.** Only a tournament's organizer or one of its scorers changes it, and only the
  organizer changes its captains. Who counts as a scorer is only tested: that only the organizer can
  make a key, and that it works for just that tournament.
- **The format.** A tournament's matches are between its own teams, each team has a captain, and its
  teams, overs, places and schedule never change.
- **Chases.** Each outcome is the position and the status that the table and the scenarios would give
  after that ending, including either side's super over. The bands cover just the totals and overs
  described above, with no gap, and each differs from the next. That an ending is built on the right
  first innings, with the right side chasing, is only tested.
- **First innings.** The table and the scenarios don't depend on them, and changing one changes no other
  match's result. That it leaves its own match's result alone is only tested.
- **Addresses.** A captain's address and `mail` make no difference to any table, page or event, to the
  data behind the scenarios and chases, or to what another organizer gets by asking for the captains.
  Only the mail code and that list of captains can read them. The proof, in src/privacy.stet, leaves
  out replies to writes, timing and what the mail code does.
- **Mail.** Sending a mail only reports success if the relay accepted it. A report only turns `mail` to
  `sent` if it's a success, for a mail that's marked as up to date. Marking the mail, and taking its
  report to the right captain's record, are only tested. So `sent` is only partly proved.
- **Starting.** The data is only opened once the mail settings have been read without an error. Which
  settings are errors is only tested.

The code around those rules is only tested. It reads the JSON, matches teams' names, saves a score in
the match that it was sent for, caches answers, and puts them into replies, the page and the mail.

Checked at run time:
- **Paths.** A team qualifies if the `wins`, `other_results` and `finish_above` of one of its paths all
  come true. If the path's margins are final, a win by one of them can stand in for `finish_above`.
  Each path is checked whenever it's worked out, and the check is proved to pass only those that
  guarantee a place.
- Every change to a result or a first innings queues the captains' mail, and is refused if it leaves
  fewer mails waiting than there are captains. That each captain has one of them is only tested.
- A change is refused unless each captain whose results, first innings or address it edits has a new
  mail on record, and shows `waiting`. Before any score is entered, an address can change without one.

Only tested:
- That a team is told it's out or through as soon as the rules in NOTES.md allow, and that one in
  contention has a path whose results can happen, and one that names no rival on net run rate that
  other results would spare it. These are compared with trying every result.
- That a team has a path with the lowest rate to pass that wins and defeats allow, and a path by one
  point just when that's enough on points alone. These are compared with trying every result too.
- That each margin is the least that's enough, compared with entering every possible win at 1 to 100
  overs. Also that a path has margins for its own rivals, and calls them final whenever they are.
- That the cache and the mail give each team its own current scenarios, and that the mail's words say
  what the path does.
- That the chase in a reply or a mail is the current one, and that each kind of ending in a reply, and
  each line of a mail's list, is what entering it would show. Also that the largest tournament's chase
  takes under 10 seconds.
- That every captain's mail is delivered, through crashes, disk faults and relay outages. After three
  days of those, or a refusal of the address, it's given up.
- That `mail` shows the right one of its four values, and that putting an address mails just whom it
  should. These are compared with a model, through refusals, outages and power failures.
- That a schedule that the service makes shares out the home matches, for every number of teams.
- That data from the release before super overs opens with the same points. test/before_super_overs has
  some that it wrote.
- That a valid request is accepted, and that no reply to an outsider, even to a write, differs between
  two runs with different addresses.
- That spectators are told of each change, and that the page's script shows it, through slow or bad
  replies and a crash. test/table_page.sh runs the script with a stand-in for a browser, so nothing
  tests how the page looks. It's skipped unless Node.js is there, as `nodejs` or as named by `NODE`.
