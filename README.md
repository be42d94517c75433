# Cricket qualification scenario mailer

An HTTP service for round-robin tournaments. Scorers enter results, and it keeps the points table
and each team's net run rate. After each result it mails every captain whether their team is
through, out or in contention, and the paths that would take it through: win, win by a stated margin
of runs or balls, or rely on other results. Spectators' open table pages update by themselves.

NOTES.md has the rules of the competition that it assumes.

## Running it

    stet build
    ADMIN_NAME=root ADMIN_PASSWORD='a long password' SMTP=log MAIL_FROM=scores@example.com tmp/main

| Setting | Meaning |
|-|-|
| `ADMIN_NAME`, `ADMIN_PASSWORD` | The first organizer, who can add the others |
| `SMTP` | The mail relay's HOST:PORT, which has to offer TLS. `log` prints each mail instead |
| `SMTP_LOGIN` | user:password@HOST, if the relay needs a login |
| `MAIL_FROM` | The sender's address |
| `HOST`, `PORT`, `HOSTS` | Where it listens (127.0.0.1:8080), and the names that it answers to |
| `DATA` | The folder for its data (`data`) |

Log in, create a tournament and make a scorer's key. Each reply has the TOKEN, ID or KEY for the
later steps.

    curl 127.0.0.1:8080/login --json '{"name": "root", "password": "a long password"}'
    curl 127.0.0.1:8080/tournaments -H 'Authorization: Bearer TOKEN' --json '{
      "name": "Village Cup", "overs": 20, "qualifiers": 1,
      "teams": [{"name": "Lions", "captain": "ann@example.com"},
                {"name": "Owls", "captain": "bo@example.com"},
                {"name": "Foxes", "captain": "cy@example.com"}],
      "matches": [{"home": "Lions", "away": "Owls"}, {"home": "Foxes", "away": "Lions"},
                  {"home": "Owls", "away": "Foxes"}]}'
    curl 127.0.0.1:8080/tournaments/ID/keys -H 'Authorization: Bearer TOKEN' --json '{"label": "Sam"}'

Enter a result, in which `first` is the side that batted first, and see what it means:

    curl -X PUT 127.0.0.1:8080/tournaments/ID/matches/1/result -H 'Authorization: Bearer KEY' --json '{
      "first": {"team": "Lions", "runs": 160, "overs": "20"},
      "second": {"team": "Owls", "runs": 130, "overs": "19.4", "all_out": true}}'
    curl 127.0.0.1:8080/tournaments/ID/scenarios

The spectators' page is http://127.0.0.1:8080/tournaments/ID/table.

| Route | Who | What |
|-|-|-|
| `POST /login`, `POST /logout` | Organizers | Begin or end a session |
| `PUT /password` | Organizers | Takes `old_password` and `new_password` |
| `POST /organizers` | The admin | Takes `name` and `password` |
| `POST /tournaments` | Organizers | Without `matches` it makes the schedule. `"meetings": 2` is a double round robin |
| `GET /tournaments` | Organizers | Lists their own |
| `DELETE /tournaments/ID` | Its organizer | Also ends its keys and its waiting mail |
| `GET`, `PUT /tournaments/ID/captains` | Its organizer | `PUT` takes one team's `name` and `captain` |
| `POST`, `GET /tournaments/ID/keys`, `DELETE …/keys/KEY_ID` | Its organizer | Ten minutes after logging in, `POST` needs `password` too |
| `PUT`, `DELETE /tournaments/ID/matches/N/result` | Its organizer and scorers | Enter, correct or withdraw a result. Add `overs` for a shortened match, or send just `{"no_result": true}` |
| `GET /tournaments/ID` | Anyone | The table and the matches |
| `GET /tournaments/ID/scenarios` | Anyone | Each team's `status` and `paths` |
| `GET /tournaments/ID/table`, `…/events` | Anyone | The page, and its stream of `changed` events |

## How sure it is

Proved:
- A team whose status is worked out as eliminated misses the top places however the remaining matches
  end, with any scores. One that's worked out as qualified reaches them however they end. Caching
  that status, and putting it in the right mail, are only tested.
- Whole overs and a ball digit convert exactly to balls, and a digit above five is refused. Splitting
  the text at its point is only tested.
- A side that's bowled out is charged its match's full quota, and net run rate is the exact fraction
  of a team's total runs and balls. Rounding it for display and sorting the table are only tested.

Checked at run time:
- Each path is checked, whenever it's worked out, by a test that's proved to pass it only if it
  guarantees a place. Turning it into names and words is only tested.
- Every change to the data is checked for coming from the tournament's organizer or one of its scorers.

Only tested:
- That a team is told it's out or through as soon as the rules in NOTES.md allow, and that one in
  contention has a path. These are compared with trying every result.
- That each margin is the least that's enough, compared with entering every possible win.
- That every captain is mailed, through crashes, disk faults and relay outages.
- That only the organizer sees captains' addresses, and that spectators are told of each change. The
  page's own script has no test.
