# Notes

## Open questions
SPEC.md leaves these open. Each says what the service does today.
- **What is a result worth?** A win is 2 points. A tie or a match with no result is 1 point each. There are no super overs, walkovers, bonus points or penalties.
- **What separates teams that are level on points?** Net run rate, and then the order in which the organizer listed the teams. Head-to-head results and the number of wins don't count.
- **Who may organize?** The service mails any address that an organizer gives it, so nobody can sign themselves up. The operator's admin adds each organizer.

## Rules that must always hold
1. A team is never told that it's eliminated while some combination of the remaining results lets it qualify.
2. A team that's told it has qualified, or that does all that one of its paths asks, does qualify.
3. 19.4 overs is 118 balls, and a ball digit above five is refused.
4. A side that's bowled out is charged its full quota of overs, and net run rate comes from exact ball counts.
5. After each result, every captain is mailed their own scenarios, even if the server or the mail relay fails in between.
6. Only a tournament's organizer and its scorers can change its results, and only the organizer can see its captains' addresses.
