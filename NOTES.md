# Notes

## Open questions
None.

## Rules that must always hold
1. A team is never told that it's eliminated while some combination of the remaining results lets it qualify.
2. A team that's told it has qualified, or that does all that one of its paths asks, does qualify. A margin that's called final can stand in for the path's net run rates.
3. Net run rate comes from exact ball counts: 19.4 overs is 118 balls, a ball digit above five is refused, and a side that's bowled out is charged its full quota.
4. The table is in the order that decides who qualifies. A super over moves the points and never a net run rate, and a first innings changes nobody's points, net run rate, status or paths.
5. No result, super over or first innings is saved that couldn't have happened, by the line in README.md. None within that line is refused, except for a missing `overs`, which never makes a shortened match full-length.
6. Every outcome of a chase, in a reply or a mail, is exactly what the table and the scenarios show once that ending is entered as the result.
7. After each result or first innings, every captain is mailed their own scenarios, even if the server or the mail relay fails in between.
8. An organizer is never shown `sent` unless the relay has accepted that team's present scenarios for its present address.
9. Only a tournament's organizer and its scorers can change its results or first innings, and only the organizer can see its captains' addresses or their `mail`.

## Other rules
Organizers
- Nobody can sign themselves up, since the service mails any address that an organizer gives it. The admin can't remove an organizer or reset their password.

The table
- A win is 2 points, and a tie or a match with no result is 1 point each. There are no walkovers, bonus points or penalties.
- Teams that are level on points are separated by net run rate, which is compared exactly and not as it's shown, and then by the order in which the organizer listed them.
- A match with no result adds nothing to net run rate, and a team with no completed match has a rate of zero.

Entering scores
- Results may be entered in any order, and team names are matched without regard to case.
- A shortened match has one reduced quota for both sides, and that's what a side that's bowled out is charged. For a revised target, enter the first side's par score in the second side's overs.
- A `super_over` or an `overs` of null counts as left out, and a blank `super_over` names neither side.
- Over 9,999 runs is refused as a bad field, before any other check of the scores. A first innings gets `already_played` before its overs, teams or scores are checked.
- A chase with too many runs that's also too far ahead gets `beyond_target` if it ended early, and `too_many_runs` if it used all its overs.
- A result that an earlier release saved may be over the line. It counts until it's corrected or withdrawn, and sending it again gets the refusal.
- Withdrawing a result that a match doesn't have does nothing, even at its innings break.

Chases
- A chase that's asked for with `first` and `runs` ignores any innings that's saved for that match, even a shortened one. `runs` or `overs` without the rest gets 400, and a blank one counts as left out.

Scenarios
- A tie on points counts as able to go either way until both teams have played all their matches. So a team can stay in contention when only a freak margin would save it, and isn't told that it has qualified while one could put it out.
- A team's next match is its first unplayed one in the schedule.
- If a team's own wins are enough, its first path is the fewest of them, from its next match on. Any path by one point comes next, and only if that's enough on points alone.
- Otherwise its paths are by net run rate alone, with help from other teams' wins, with the lowest rate to pass, and with help from a tie, in that order. Each is left out if there's none, or if it adds nothing to those before it. Two rivals on exactly the same rate are equally hard to pass.
- A team that's one win away is lastly shown a path that survives a defeat, if there's one that doesn't need it to overtake anyone on net run rate.
- A path names no rival that it could do without, and asks for a tie or a washout between other teams only where neither side's win would do.
- Where there's a choice of rivals to pass, a path takes those that a win in the next match could pass, then those that have finished, then those that need the smaller margin, and then those with the lower rate. The path with the lowest rate to pass goes by rate first.
- A win by a super over counts as a win in a path, but meets no margin.
- A margin's first-innings totals are the average of the tournament's full-length matches to the nearest ten, and a quarter less and more.
- A margin takes a chase to end exactly on its target. A team that's told to leave 35 balls may get through with 32 by ending on a six, and one that's told that no chase is fast enough may just manage it that way.

Mail
- Each correction or withdrawal mails every captain once, however often that's done, and so does a result that ends an innings break. Sending the same scores again mails nobody.
- A mail has the scenarios and the chases as they are when it's sent, so mails that were held up may all say the same. One for a first innings gives the match's result if it has one by then, and says that the innings was withdrawn if it has neither.
- A mail gives the matches at their break in the schedule's order. One gets a single line only if all of the team's outcomes agree, including those for one to four runs past the target, which a mail doesn't list.
- A mail can arrive twice after a crash.
- Mail that's waiting goes to a captain's new address, as well as the mail for the change. Any change to an address's spelling, even to its case, is a change.

Limits
- A tournament has 2 to 16 teams, which meet once or twice, and 1 to 100 overs a side. A name has at most 80 characters.
- An organizer has at most 1,000 tournaments, and a tournament 100 keys. One address may have 1,000 table pages live at once.
