# Cricket qualification scenario mailer

This is an HTTP service for the organizers of round-robin cricket tournaments. Scorers enter each
result, and the service keeps the points table and every team's net run rate. After each result it
mails every captain whether their team is through, out or still in contention, and what would take it
through: a win, a win by a stated margin of runs or balls, or help from other results. At an innings
break, it tells them what each ending of the chase would mean. Spectators can watch a table page that
updates by itself.

## From a result to a captain's mail

Run these commands in one shell, in the project's folder. They need `jq`, and `curl` 7.82 or later.

First build the service and start it. With `SMTP=log`, it writes each mail to its log and sends none.

```sh
stet build
ADMIN_NAME=root ADMIN_PASSWORD='a long password' SMTP=log MAIL_FROM=scores@example.com \
  tmp/main > server.log 2>&1 &
SITE=http://127.0.0.1:8080
curl -s --retry 10 --retry-connrefused -o /dev/null $SITE/healthz
```

Log in as the organizer, create a tournament in which one team of three goes through, and make a key
for its scorer.

```sh
TOKEN=$(curl -s $SITE/login --json '{"name": "root", "password": "a long password"}' | jq -r .token)
ID=$(curl -s $SITE/tournaments -H "Authorization: Bearer $TOKEN" --json '{
  "name": "Village Cup", "overs": 20, "qualifiers": 1,
  "teams": [{"name": "Lions", "captain": "lions@example.com"},
            {"name": "Owls", "captain": "owls@example.com"},
            {"name": "Foxes", "captain": "foxes@example.com"}],
  "matches": [{"home": "Lions", "away": "Owls"}, {"home": "Foxes", "away": "Lions"},
              {"home": "Owls", "away": "Foxes"}]}' | jq -r .id)
CUP=$SITE/tournaments/$ID
KEY=$(curl -s $CUP/keys -H "Authorization: Bearer $TOKEN" --json '{"label": "Sam"}' | jq -r .key)
```

Enter two results as the scorer. `first` is the side that batted first, and 19.4 means nineteen overs
and four balls.

```sh
curl -s -X PUT $CUP/matches/1/result -H "Authorization: Bearer $KEY" -o /dev/null --json '{
  "first": {"team": "Lions", "runs": 160, "overs": "20"},
  "second": {"team": "Owls", "runs": 130, "overs": "19.4", "all_out": true}}'
curl -s -X PUT $CUP/matches/2/result -H "Authorization: Bearer $KEY" --json '{
  "first": {"team": "Foxes", "runs": 150, "overs": "20"},
  "second": {"team": "Lions", "runs": 140, "overs": "20"}}' |
  jq -c '.table[] | {team, played, points, net_run_rate}'
```

Each reply has the new table:

```text
{"team":"Lions","played":2,"points":2,"net_run_rate":"+0.500"}
{"team":"Foxes","played":1,"points":2,"net_run_rate":"+0.500"}
{"team":"Owls","played":1,"points":0,"net_run_rate":"-1.500"}
```

Every captain has now been mailed. This prints the subject and the text of the Owls' latest mail.

```sh
sleep 3
grep -A 19 'to "owls@example.com"' server.log | tail -n 20 | sed 's/.*"\(.*\)"$/\1/'
```

```text
Village Cup: Owls are still in contention
Match 2, Foxes v Lions: Foxes 150 (20.0 overs), Lions 140 (20.0 overs).

After 2 of 3 matches, Owls are still in contention.

Path 1. You go through if all of this happens:
- You beat Foxes in match 3.
- You finish above Foxes and Lions on net run rate.
  To do that, if match 3 isn't shortened:
    If you bat first and make 120, win by at least 51 runs.
    If you bat first and make 160, win by at least 51 runs.
    If you bat first and make 200, win by at least 51 runs.
    If your target is 121, reach it with at least 40 balls to spare.
    If your target is 161, reach it with at least 35 balls to spare.
    If your target is 201, reach it with at least 31 balls to spare.

The top 1 will reach the knockouts.
1. Lions: 2 points from 2, net run rate +0.500
2. Foxes: 2 points from 1, net run rate +0.500
3. Owls: 0 points from 1, net run rate -1.500
```

Anyone can read the same scenarios with `curl $CUP/scenarios`, and `echo $CUP/table` prints the address
of the spectators' page. The examples below carry on with this tournament. When you've finished, stop
the service with `kill $!`.

## What's proved and what's tested

The proofs are about calls that return. Those about stored data take the server library's word for
what it saves, and for who has signed in.

These are proved:
- A team that's worked out as eliminated misses the top places however the remaining matches end, and
  one that's worked out as qualified reaches them.
- A win by a margin or more takes a team above the rivals that it was worked out for, as the rates
  would stand straight after a full-length match with that first-innings total.
- Overs convert exactly to balls, and a ball digit above five is refused. A side that's bowled out is
  charged its full quota, and net run rate is an exact fraction of runs and balls.
- Each team's row has its own points, runs and balls, in the order that decides who qualifies.
- A super over gives its winner both points and moves no net run rate. The table and the scenarios
  don't depend on a first innings.
- No route saves scores that "Which scores are refused" rules out, or a first innings in a match that
  has a result. The checks refuse no others, except a shortened match's without `overs`, and they pass
  on just the figures that were sent.
- For a given first innings, each outcome of a chase is the position and the status that the table and
  the scenarios would give after that ending.
- Only a tournament's organizer or its scorers change it, and only the organizer changes its captains.
  Its teams, overs, places and schedule never change.
- A captain's address and `mail` make no difference to any table, page or event, or to what another
  organizer gets by asking for the captains. That leaves out timing, replies to writes and the mail.

These are checked at run time:
- Each path is checked whenever it's worked out, and that check is proved to pass only a path that
  guarantees a place.
- A change of scores is refused unless it leaves every captain's `mail` as `waiting`.

The rest is only tested, including these:
- A team is told that it's out or through as soon as the rules allow, it's shown the paths that are
  described here and in NOTES.md, and each margin is the least that's enough.
- Every captain's mail is delivered through crashes, disk faults and relay outages, until it's given
  up, and `mail` shows the right value.
- Only the organizer can make a key, and it works for just that tournament.
- The code around the proved rules is right. It reads the JSON, matches teams' names, finds a match's
  saved overs and which side is chasing, picks a refusal's code, saves scores in the right match,
  prints a row's rate and counts, and puts the current answers into replies, the page and the mail.
- Spectators are told of each change, and the page's script shows it. That script's test needs Node.js,
  and nothing tests how the page looks.

`stet prove` runs the proofs, and `stet test --scripts` runs the tests.

## Reference

NOTES.md has the rules of the competition that the service assumes.

### Settings

| Setting | Meaning |
|-|-|
| `ADMIN_NAME`, `ADMIN_PASSWORD` | The first organizer, who can add the others |
| `SMTP` | The mail relay's HOST:PORT, which has to offer TLS. `log` prints each mail instead |
| `SMTP_LOGIN` | user:password@HOST, if the relay needs a login |
| `MAIL_FROM` | The sender's address |
| `HOST`, `PORT`, `HOSTS` | Where it listens (127.0.0.1:8080), and the names that it answers to |
| `DATA` | The folder for its data (`data`) |

If a mail setting is missing or malformed, it stops before it opens its data.

### Routes

| Route | Who | What |
|-|-|-|
| `POST /login`, `POST /logout` | Organizers | Begin or end a session |
| `PUT /password` | Organizers | Takes `old_password` and `new_password` |
| `POST /organizers` | The admin | Takes `name` and `password` |
| `POST /tournaments` | Organizers | Without `matches` it makes the schedule, in which no team has over one home match more than another. `"meetings": 2` is a double round robin, with one meeting at each ground |
| `GET /tournaments` | Organizers | Lists their own |
| `DELETE /tournaments/ID` | Its organizer | Also ends its keys and its waiting mail |
| `GET`, `PUT /tournaments/ID/captains` | Its organizer | `GET` has each team's `name`, `captain` and `mail`. `PUT` takes one team's `name` and `captain` |
| `POST`, `GET /tournaments/ID/keys`, `DELETE …/keys/KEY_ID` | Its organizer | Ten minutes after logging in, `POST` needs `password` too |
| `PUT`, `DELETE /tournaments/ID/matches/N/result` | Its organizer and scorers | Enter, correct or withdraw a result. Add `overs` for a shortened match and `super_over` if there was one, or send just `{"no_result": true}` |
| `PUT`, `DELETE /tournaments/ID/matches/N/innings` | Its organizer and scorers | Enter, correct or withdraw a first innings. Takes `first`, and `overs` for a shortened match |
| `GET /tournaments/ID` | Anyone | The table and the matches |
| `GET /tournaments/ID/matches/N/chase` | Anyone | What each ending of the chase means for each team |
| `GET /tournaments/ID/scenarios` | Anyone | Each team's `status` and `paths` |
| `GET /tournaments/ID/table`, `…/events` | Anyone | The page, and its stream of `changed` events |

### Paths

A team is shown a few ways through, and any one of them is enough. If its own wins aren't, one of them
keeps the highest net run rate that it has to pass as low as wins and defeats allow. That goes by the
present rates, which later matches will move. So an easier way can still be left out, and a path's net
run rates can be out of reach when another way's aren't.

A match in a path's `other_results` with no `winner` has to be tied with no super over, or have no
result. That can be the team's own next match, if one point is enough by itself.

A path's `margins` say how to go above the teams in its `finish_above`, in the team's next match. Each
is for a full-length match with the stated first-innings total. They're only certain if no other match
can move those teams' rates, which `are_margins_final` and the mail both say.

### Shortened matches

While a match's saved result or first innings is shortened, any scores for it need `overs`. Without
them, they get 409 `overs_needed` before their teams and scores are checked, and its message gives the
saved overs. An `overs` that's sent is taken as it is, even the full length. `no_result` needs none.

### Super overs

```sh
curl -s -X PUT $CUP/matches/2/result -H "Authorization: Bearer $KEY" --json '{
  "first": {"team": "Foxes", "runs": 140, "overs": "20"},
  "second": {"team": "Lions", "runs": 140, "overs": "20"}, "super_over": "Lions"}'
```

Any match whose totals are level can have one. The team that `super_over` names gets 2 points and a
win, and the other a loss. Its runs aren't entered, and net run rate comes from the two innings alone.
The match's `result` shows it, and the mail says who won it. Level scores without one are a tie.

### At the innings break

```sh
curl -s -X PUT $CUP/matches/3/innings -H "Authorization: Bearer $KEY" --json '{
  "first": {"team": "Owls", "runs": 160, "overs": "20"}}'
curl -s $CUP/matches/3/chase
```

The innings is shown as the match's `innings` and as a line on the page, until it's withdrawn or the
match's result is entered. Each change to it mails every captain, and any mail that's written during
the break gives that captain's own outcomes. A match that has a result gets 409 `already_played`.

The chase has `target`, and `teams` in the table's order. An outcome is a team's `position` and
`status` straight after this match, if it isn't shortened any further and no other result comes first,
even in another match that's at its break.

| For each `team` | Meaning |
|-|-|
| `short` | Bands of the chasing side's total, from 0 to one below a tie |
| `tie`, `no_result` | One outcome each. `tie` is for level scores with no super over |
| `super_over_won`, `super_over_lost` | The outcome after level scores, if the chasing side wins or loses the super over. A mail only gives these if one differs from `tie` |
| `reached` | Six entries, whose `runs` go from the target to five more. Each has `bands` of the overs taken, which cover just those at which that result would be accepted |

A band has `from` and `to`, both included, and an outcome. A match that isn't at its break gets 409
`no_innings`. Add `?first=Owls&runs=160`, and `&overs=12` for a shortened match, to ask about an innings
that lasted all its overs, without entering it.

### Did the captain hear?

In the list of captains, a team's `mail` is the first of these that applies. Here a first innings
counts as a result.

| `mail` | Meaning |
|-|-|
| `none` | No result has ever been entered. A tournament from an earlier release may also show this, until that captain's next mail |
| `sent` | The relay has accepted a mail that was written since the last change to any result or to that address. `SMTP=log` counts as accepting |
| `waiting` | A mail is still being tried |
| `failed` | It was given up, for a refused address or after three days. The reason is only logged |

Once a result has ever been entered, `PUT /tournaments/ID/captains` mails that captain their present
scenarios, unless the address is unchanged and its `mail` is `sent` or `waiting`. So to send a failed
mail again, put the same address.

Some relays answer a sending limit just as they do a refused address, with a plain 550. That mail fails
at once, and isn't tried again. The log has the relay's answer. Once the limit has lifted, put each
failed address again, or wait for the next result.

### Which scores are refused

A result or a first innings that couldn't have happened gets a 400, with one of these codes.

| Code | The line |
|-|-|
| `no_balls`, `over_quota` | An innings has at least one ball, and no more than the match's overs, which are at most the tournament's |
| `unfinished_innings` | An innings only ends early if it's all out, or a successful chase |
| `winner_all_out` | A side that was all out can't have won the chase |
| `too_many_runs` | An innings has at most 6 runs for each ball that it really faced, plus 36 |
| `beyond_target` | A chase finishes at most 12 runs ahead, which is the most that one ball can bring. Only one that uses all the overs of a shortened match may be further ahead, of a par score |
| `not_tied` | A super over needs level totals. That's checked after all of the above |
| `wrong_teams` | An innings is by one of the match's two teams. A super over's winner is one of them too, which is checked last |

A typo within that line passes, such as 180 for 160, and it's up to the scorer to correct it.
