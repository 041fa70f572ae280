# Notes

## Open questions

- May a byte order mark come between a blank margin and a header whose first name is in quotes? The ticket on unseen characters says that anything outside a cell's quotes is refused. But the file is good without the margin, so refusing it would break rule 8, which the ticket doesn't name. So it's accepted. A mark anywhere after the header's first name is refused if it's outside a cell's quotes.

## Rules that must always hold

1. The grants and the stated reserve add up to the budget exactly.
2. No school gets less than its protected floor, even by a cent of rounding. The maximum loss is measured from the baseline.
3. Identical schools get identical grants. To be identical, they also need the same students last year.
4. If the floors are unaffordable, no grants are made, and the exact shortfall is reported.
5. The cap is as generous as the budget allows, so money isn't held back while a higher cap could spend it.
6. The published cap reproduces every grant, and no cap with fewer decimals does.
7. Entitlements and baselines are exact: nothing is rounded before the grant, its floor and its limit.
8. Adding blank rows or blank columns to a schools file never changes its report.
9. No cell that has something in it is silently ignored.
10. A change in enrollment alone is neither a gain nor a loss. If a continuing school got exactly what this formula gives for last year's students, and all its counts have changed in the same proportion, its baseline is exactly its entitlement.
11. Whenever grants are made, a new school gets its entitlement to the nearest dollar, and a closed school gets nothing.
12. Adding the column `last_year_students` with every school's students unchanged changes no grant, cap or shortfall. The one exception is that it gets a file refused if a school's last year's grant is 0.
13. No school gets more than its limit, unless its floor is more, and then it gets just its floor.
14. A school that's called limited gets exactly its limit, and would have got more under the published cap, or with no cap if there's none.
15. Money that a limit holds back never goes to the reserve while a higher cap could spend it.
16. A policy without `max_grant_per_student` limits no school, and its report says nothing of limits.
17. Unseen characters or repeated spaces in a school's name, or around a cell's text, never change a report, or get a repeated school or a total funded.
18. A school that's called capped gets less than its entitlement, and would get the same without its limit. With no cap, none is.
19. A school is called held at floor just if its floor is above its limit, and it would have got more without the limit, under the published cap if there is one. The heading changes no grant, cap or reserve.
20. In a file with `last_year_students`, an open school had a grant last year just if it had students then.

## Other rules

- The cap is in dollars per student, like the maximum loss, and isn't a percentage.
- "Per student" always counts this year's students.
- In a file without `last_year_students`, the baseline is last year's grant. So the floor and the cap apply to a school's whole grant: a school that has shrunk is still protected, and growth in enrollment counts as a gain.
- In such a file, a new school needs a notional grant for last year, because with 0 its whole grant counts as a gain and is capped. A school with no students is refused, because it could never lose a dollar.
- In a file with the column, a school with no students in both years is refused as having none, whatever its last year's grant.
- A closed school's allowance pays nothing, but still has to be one of the policy's.
- No weight may be named `last_year_students`, whether or not the file has that column.
- The two parts of a "Change" are exact, and are cut off with "…" if their decimals never end. So as printed, their sum may be a cent off the whole.
- If the budget covers the floors but not a cap of zero, the cap goes below zero, and becomes a common cut per student that stops at each school's floor.
- A cap is reproducible if a school gets its exact grant from it and its own figures, with no other school's. So the cap is solved with the rounding included, and spare dollars aren't handed out afterward to chosen schools.
- The analyst may set a reserve aside. The report adds what couldn't be spent to it, and shows the two parts.
- The shortfall is measured after each floor is rounded up to a whole dollar, so it's the least that would have to be added to the budget.
- No two schools may have the same name, whatever its case, since that's usually a row that was pasted twice. If real schools share one, the analyst adds a town or a number to each.
- A number may have any number of decimals, so that nothing is rounded. The search slows down as counts get longer or tinier: among 10,000 schools, one whose students have 300 zeros after the point makes it take over a minute.
- A `max_grant_per_student` of `null` is refused, and isn't taken for no limit.
- A school whose limit equals its floor is limited, if it would have got more.
- If several caps with the fewest decimals give the same grants, the highest is published.
- The budget and the reserve may have cents, but not fractions of a cent, and the reserve can't be more than the budget.
- Both files have to be UTF-8. A number in the policy may be in quotes.
- A policy field or a CSV column that isn't known is refused, since it may be a misspelling or students who would go unfunded.
- An empty cell isn't taken for 0. Spaces and unseen characters around a cell's text are dropped, but anything outside its quotes is refused.
- The name of a weight or an allowance can't be blank or have a space or an unseen character at either end, since no cell could match it.
- A cell is blank if it has only unseen characters and spaces of any kind, including tabs, in quotes or not. A comma in quotes isn't blank.
- A refusal gives the line where its row starts. A misplaced quote, or a cell under a blank name, gives its own line, which is later if a cell before it has a line break.
- A quoted cell may have a comma or a line break, but not both, since that may be several schools' rows between two stray quotes. A line break counts even at the cell's end.
- A school needs a name that isn't blank.
- A zero-width space is an unseen character, so it doesn't separate the words of a school's name.
- Only a school's name is tidied inside. A column's or an allowance's has to match the policy's exactly, apart from its ends.
- A loading can't count more students than the school has, so both have to be in one unit, such as full-time equivalents.
- A school has at most one allowance, which tapers by all of its students. It can't end in a cliff, so `full_up_to` has to be less than `none_from`.
- A file with no schools puts the whole budget in the reserve.
- Schools are explained in the order of the file, and groups with no students are left out.
- With a shortfall, the report shows each school's entitlement and floor.
- The totals above and below entitlement compare each grant with its entitlement to the nearest dollar.
