# Notes

## Open questions
None.

## Rules that must always hold
1. A team is never told that it's eliminated while some combination of the remaining results lets it qualify.
2. A team that's told it has qualified, or that does all that one of its paths asks, does qualify. A margin that's called final can stand in for the path's net run rates.
3. 19.4 overs is 118 balls, and a ball digit above five is refused.
4. A side that's bowled out is charged its full quota of overs, and net run rate comes from exact ball counts.
5. After each result or first innings, every captain is mailed their own scenarios, even if the server or the mail relay fails in between.
6. Only a tournament's organizer and its scorers can change its results or first innings, and only the organizer can see its captains' addresses or their `mail`.
7. The table is in the order that decides who qualifies, and no result or first innings is saved that couldn't have happened, by the line in README.md. None within that line is refused, except for a missing `overs`.
8. An organizer is never shown `sent` unless the relay has accepted that team's present scenarios for its present address.
9. Every outcome of a chase, in a reply or a mail, is exactly what the table and the scenarios show once that ending is entered as the result.
10. A first innings changes nobody's points, net run rate, status or paths.
11. A super over moves the points, and never anyone's net run rate.
12. No super over is saved unless the totals were level and its winner played in that match.
13. A shortened match never becomes full-length because `overs` was left out.

## Other rules
Organizers
- The service mails any address that an organizer gives it, so nobody can sign themselves up. The operator's admin adds each organizer, but can't remove one or reset their password.

The table
- A win is 2 points, even by a super over. Level scores with no super over, or a match with no result, are 1 point each. There are no walkovers, bonus points or penalties.
- Teams that are level on points are separated by net run rate, and then by the order in which the organizer listed them. Head-to-head results and the number of wins don't count.

Results
- A result that's already saved stays, even if it's over the line, and can be corrected or withdrawn. Sending it again as it is gets the refusal.
- A chase with too many runs that's also too far ahead gets `beyond_target` if it ended early, and `too_many_runs` if it used all its overs. Over 9,999 runs is refused as a bad field, before any of those checks.
- A shortened match has one reduced quota for both sides, and that's what a side that's bowled out is charged. For a revised target, enter the first side's par score in the second side's overs.
- A match only counts as shortened while its saved result or first innings is. Once that's withdrawn, or replaced by `no_result`, scores without `overs` are full-length again.
- A `super_over` or an `overs` of null counts as left out, and a blank `super_over` names neither side.
- A match with no result adds nothing to net run rate, and a team with no completed match has a rate of zero.
- Rates are shown to three places, but compared exactly. Team names are matched without regard to case.

The innings break
- A match that has a result gets `already_played` before the innings' overs, teams or scores are checked. Asking for its chase without a first innings gets `no_innings`.
- Withdrawing the result of a match that has none leaves its first innings alone.
- A chase that's asked for with `first` and `runs` ignores any innings that's saved for that match, even a shortened one. `runs` or `overs` without the rest gets 400, and a blank one counts as left out.
- Each chase takes every other match at its break as still to be played.
- A chase that finishes over five runs past its target can be a result, but has no bands.

Scenarios
- A tie on points counts as able to go either way until both teams have played all their matches. So a team can stay in contention when only a freak margin would save it, and isn't told that it has qualified while one could put it out.
- A team's next match is its first unplayed one in the schedule. Results may be entered in any order.
- A team is shown the fewest wins, from its next match on, that are enough by themselves. If there's no such number, it's shown a path by net run rate alone where there is one, and a path with help, which is left out if it comes to the same. A team that's one win away is also shown a path that survives a defeat, if there's one that doesn't need it to overtake anyone on net run rate.
- If one point from its next match puts a team through on points alone, whatever else happens, that path comes straight after the one by winning. A point that also needs help, from another result or from net run rate, isn't shown.
- A path's bar is the highest present net run rate among the rivals that it names, and naming none is lowest. A team whose own wins aren't enough has a path with no tie and the lowest bar that any wins and defeats allow. That's only added if it's missing, after the other paths with no tie. Two rivals on exactly the same rate are the same bar.
- Where there's a choice of rivals to pass on net run rate, a path takes those that a win in the next match could pass, then those that have finished, then those that need the smaller margin, and then those with the lower rate. One that's added for its bar takes those with the lower rate first. A path names no rival that it could do without.
- A win by a super over counts as a win in a path, but meets no margin.
- A path asks for a tie or a washout between other teams only where neither side's win would do. Any tie that a path asks for has to have no super over, and the mail says so. If one spares the team a rival on net run rate, it's shown after the path with help from wins alone.
- A margin is for a full-length match and a stated first-innings total: the tournament's average to the nearest ten, and a quarter less and more. It's certain only if no other match can move those teams' rates and the match isn't shortened, and the mail says both.
- A margin takes a chase to end exactly on its target. A team that's told to leave 35 balls may get through with 32 by ending on a six, and one that's told that no chase is fast enough may just manage it that way.

Mail
- Correcting or withdrawing a result, or just its super over, mails every captain too, and nothing limits how often that's done. Sending the same result again mails nobody.
- A result that ends an innings break sends each captain one mail, not two.
- A mail has the scenarios and the chases as they are when it's sent, so mails that were held up may all say the same. One for a first innings gives the match's result if it has one by then, and says that the innings was withdrawn if it has neither.
- A mail gives the matches at their break in the schedule's order. One gets a single line only if all of the team's outcomes agree, including those for one to four runs past the target, which a mail doesn't list, and those after a super over.
- If a super over could leave a team with another position or status than a tie would, its mail has three lines for level scores: with no super over, and with the chasing side winning or losing one. Otherwise it has one.
- A mail can arrive twice after a crash. One that the relay won't take is given up after three days, or at once if it refuses the address or answers as if it had. The reason is only logged, and it isn't sent again until the organizer asks or a result or first innings changes.
- Mail that's waiting goes to a captain's new address, as well as the mail for the change. Any change to an address's spelling, even to its case, is a change.
- In a tournament from before `mail` was kept, mail that was already queued shows `none` until it's accepted, and isn't shown as `waiting` or `failed`.

Limits
- A tournament has 2 to 16 teams, which meet once or twice, and 1 to 100 overs a side. A name has at most 80 characters. The teams and the schedule can't be changed afterward.
- An organizer has at most 1,000 tournaments, and a tournament 100 keys. One address may have 1,000 table pages live at once.
