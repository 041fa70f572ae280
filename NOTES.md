# Notes

## Rules that must always hold

1. The grants and the stated reserve add up to the budget exactly.
2. No school gets less than its protected floor, even by a cent of rounding. The maximum loss is measured from the baseline.
3. No school gets more than its limit, unless its floor is more, and then it gets just its floor.
4. Identical schools get identical grants. To be identical, they also need the same students last year.
5. If the floors are unaffordable, no grants are made, and the exact shortfall is reported.
6. The cap is as generous as the budget allows. No money is left unspent while a higher cap could spend it, including what a limit holds back.
7. The published cap reproduces every grant from the school's own figures, and no cap with fewer decimals does.
8. Entitlements and baselines are exact: nothing is rounded before the grant, its floor and its limit.
9. Whenever grants are made, a new school gets its entitlement to the nearest dollar, and a closed school gets nothing.
10. A change in enrollment alone is neither a gain nor a loss. If a continuing school got exactly what this formula gives for last year's students, and all its counts have changed in the same proportion, its baseline is exactly its entitlement.
11. In a file with `last_year_students`, an open school had a grant last year just if it had students then. Unless that gets the file refused, adding the column with every school's students unchanged changes no grant, cap or shortfall.
12. A school is only headed limited, held at floor or capped if it gets less than its entitlement, and the heading names the cause. If it would have got more without its limit, under the published cap if there is one, it's limited when it gets exactly its limit, and held at floor when its floor is above its limit. Otherwise it's capped, and then there is a cap. A heading changes no grant, cap or reserve.
13. Blank rows and columns never change a report. Nor do spaces and unseen characters around a cell's text, or unseen characters and repeated spaces in a school's name, and they never get a repeated school or a total funded.
14. No cell that has something in it is silently ignored.

## Other rules

The report:

- A file with no schools puts the whole budget in the reserve.
- Schools are explained in the order of the file, and groups with no students are left out. With a shortfall, each is explained as far as its floor.
- The two parts of a "Change" are exact, and are cut off with "…" if their decimals never end. So as printed, their sum may be a cent off the whole.

Both files:

- They have to be UTF-8.
- A number may have any number of decimals, so that nothing is rounded.
- A policy field or a column that isn't known is refused, since it may be a misspelling or students who would go unfunded.

The policy:

- A number may be in quotes. A `max_grant_per_student` of `null` is refused, and isn't taken for no limit.
- The budget and the reserve may have cents, but not fractions of a cent, and the reserve can't be more than the budget.
- The name of a weight or an allowance can't be blank or have a space at either end, since no cell could match it. A weight can't have another column's name, even if the file leaves that column out.
- An allowance tapers by all of a school's students. It can't end in a cliff, so `full_up_to` has to be less than `none_from`.

The sheet:

- A cell is blank whether or not it's in quotes, and a tab counts as a space. A comma in quotes isn't blank.
- Anything outside a cell's quotes is refused, except for the file's byte order mark. That may come between a blank margin and a header whose first name is in quotes.
- A quoted cell may have a comma or a line break, but not both, since that may be several schools' rows between two stray quotes. A line break counts even at the cell's end.
- A refusal gives the line where its row starts. A misplaced quote, or a cell under a blank name, gives its own line, which is later if a cell before it has a line break.
- A column's name or an allowance's has to match the policy's exactly, apart from its ends.

A school:

- It needs a name that isn't blank. A zero-width space is an unseen character, so it doesn't separate the name's words.
- An empty cell isn't taken for 0.
- A school with no students is refused, whatever its last year's grant, unless the file says that it had some last year.
- A loading can't count more students than the school has, so both have to be in one unit, such as full-time equivalents.
- A school has at most one allowance. That has to be one of the policy's, even if the school has closed.
