# Reviews

## 2027-01-07, of 3483207

### Bug: a captain is told only to win by 120 runs, when 2 runs and another result would do
Create a tournament of 20 overs with 3 qualifiers and no `matches`, whose teams are Lions, Owls, Foxes,
Bears and Hawks. Enter these, in which nobody is all out and each innings is 20 overs unless it says:

| Match | First | Second |
|-|-|-|
| 1 | Hawks 180 | Owls 181 |
| 2 | Bears 120 | Foxes 100 |
| 3 | Foxes 190 | Lions 185 |
| 4 | Hawks 160 | Bears 120 |
| 5 | Bears 180 | Owls 181 |
| 6 | Lions 190 | Hawks 191 in 12 |
| 7 | Foxes 200 | Hawks 180 |
| 8 | Lions 190 | Owls 170 |

Hawks (+1.238), Foxes (+0.083) and Owls (-0.300) have 4 points, and Bears (-0.350) have 2. Lions v
Bears and Owls v Foxes are left.

**The right answer** for Bears includes a path with help, such as: beat Lions, Foxes beat Owls, and
finish above Owls on net run rate. NOTES.md says that a team with no number of wins that's enough is
shown "a path by net run rate alone where there is one, and a path with help". SPEC.md asks for the
paths that "rely on other results" too.

**The program** gives Bears one path, in the scenarios and in the mail, and it has no other results:
beat Lions and finish above Hawks, "by at least 120 runs" or with 75 to 84 balls to spare. Yet entering
Bears 180, Lions 178 and Foxes 180, Owls 178 qualifies Bears. So a captain who only needs a narrow win
would think that it's hopeless, or take needless risks.

What's said is true, and the status is right. NOTES.md does allow that an easier way is sometimes left
out (the first question below), but not that the path with help is missing.

### For the owner to decide
1. **Should a team always be shown its easiest way through?** NOTES.md says that it may not be. I took
   23,759 teams in contention, in leagues of 4 to 6 with 1 to 3 matches left, and drew 300 ordinary
   endings for each. For 66 of them, at least 6 endings put the team through, and none met any of its
   paths. That's rare, but for two of them it was nearly half of all the endings.
2. **Should a team be told when a washout of its own match is enough?** After matches 1 and 2 of the
   super over ticket, Foxes are told only "You beat Owls in match 3". No result, or a tie with no super
   over, qualifies them too, which matters on a wet day. NOTES.md promises "a path without winning",
   but it's only shown if a defeat would do.
3. **Should the chase's reply allow for a super over?** This is NOTES.md's open question. In the same
   position, `…/matches/3/chase?first=Owls&runs=160` gives Foxes' `tie` as 1st and `qualified`. If they
   then lose the super over, they're eliminated, and nothing in the reply warns of it.
4. **Should the admin be able to remove an organizer, or reset a password?** NOTES.md says that they
   can't. So an organizer who forgets theirs can't revoke a scorer's key once their session has ended.

### What I tried, and found nothing wrong with
- About 1,800 random leagues of 2 to 7 teams, with ties, super overs, washouts and shortened matches,
  against a separate model that tries every result. I compared the table, the statuses, each path and
  margin, both ends of each chase's bands, and each line about a chase in the mail.
- About 1,000 leagues of 16 teams, at all stages. The slowest scenarios took 1.6 s.
- Odd overs, match numbers, queries, names and `super_over` values, and misspelt or repeated fields.
- A tournament's routes as a stranger, another organizer, and its own and another tournament's scorer.
- A relay with TLS that defers one address, refuses another, or is down. Also 199 results from 30
  callers at once, and then a kill with all their mail waiting. The results and the mail outlasted it.
- 1,000 live pages, 300 supposed chases at once, 8 matches at their break, and the limits on
  tournaments and keys.
- A second server on the same data, and data that was cut short after a clean stop. Both are refused.
  Data that's cut short after a kill opens with the results before the cut, and the log says that its
  end was torn. That's the server library's way.

I didn't try a full disk, the three days before a mail is given up, or the page in a browser.

## 2027-01-07, of 640c128, looking where the review above didn't

I found no new bug. No code has changed since that review, so its bug and its questions are still open.

### For the owner to decide
1. **Should a result with no `overs` be refused when its saved first innings was shortened?** Today
   it's taken as a full-length match, without warning, and that can put the wrong team through. Take 20
   overs, one qualifier, and Lions, Owls and Foxes. Lions 160 beat Owls 130, and Foxes 150 beat Lions
   140, all in 20 overs. Enter match 3's innings with `"overs": 11`, as Foxes 90 all out in 9.3. Owls are
   mailed that they're "2nd and out" if they reach 91 in 5.5 to 8.3 overs. Now enter the result, with
   Owls 91 in 7, and forget `overs`. It gets 200, and Foxes are charged 20 overs. Owls are `qualified` on
   +1.935, and Lions are `eliminated`. With `overs`, Lions qualify and Owls are out on +0.121. The
   program had the 11 overs on record, and a match can't get longer. I don't call it a bug, since
   README.md says to add `overs`, and the ticket for the break lets a result disagree with its innings.
2. **Should the schedule that the service makes share out the home matches?** With an even number of
   teams that meet once, the last team listed is `away` in every match. Of 4 teams, the others have 2
   home matches each and it has none. Of 16, they have 8 each and it has none. That moves no points, but
   it's unfair if `home` says whose ground it is, and the schedule can't be changed afterward.
3. **Should mail be tried again when the relay's refusal isn't about the captain's address?** NOTES.md
   says that it's only given up at once for a refused address. But a relay that answers the recipient
   with `550 Hourly sending limit exceeded`, `550 Sender verify failed` or `550 relay not permitted` turns
   every captain's `mail` to `failed` at once. So does `554 5.6.0` after the text. Once the relay is
   mended, the organizer has to put each address again, or wait for the next result. The server library
   draws that line, and it does retry a limit or a refused sender that has a code such as 5.4.5 or 5.7.1.

### What I tried, and found nothing wrong with
- About 6,000 leagues of 2 to 12 teams, with double round robins, an organizer's own schedule, and 1 to 6
  matches left anywhere in it. A separate model tried every result. I compared the order, the statuses,
  the fewest wins and the path without winning, and checked that each path is enough and asks for no
  rival, result or tie that it could do without.
- A search for the slowest league of 16 teams. The worst that it found took 1.6 s for one team.
- 22 refusals by a relay with TLS and a login, from its greeting to the end of the text. Also a relay
  that's slow, limits its rate, or stalls on one address while another tournament has mail to send.
- Three days of each of 8 kinds of outage, with 60 mails waiting, in the simulator. All were given up
  on time and shown as `failed`, and the next result's mail was sent.
- A disk that stops taking writes while mail is going out, by a limit on file size. The next result got
  507 and wasn't saved, and no mail was lost or sent twice.
- Data from the first release, killed with mail waiting and with scores that are now refused. Its table,
  key, session and mail all carried over. That release then refuses the newer data, and says why.
- Names in Sinhala, Urdu and emoji, and ones that look like HTML or an encoded header, in the mail and
  the page's HTML. Also unusual addresses, and the largest schedule with the longest names.
- 200 strangers asking for supposed chases for a minute, while results and mail went on, and one who
  hangs up while others wait for the same answer.
- A repeat with an `Idempotency-Key` after a correction, revoking a key and deleting a tournament amid
  writes, a changed `ADMIN_NAME`, and a data folder that's reached through a link.

I didn't try restoring a backup, or the page in a browser, since I found none to run it in.
