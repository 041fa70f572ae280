# School Funding Transition Scaler

This command is for an analyst who has to move schools onto a new funding formula, within a fixed
budget. It works out what the formula gives each school, which is its *entitlement*, and protects each
from a sharp loss with a *floor*. It then finds the one *cap* on gains, in dollars per student, that
pays for that protection. Its report gives every grant in whole dollars, with the working.

Read [the warnings](#warnings) before you rely on a report. The main rules about money are
[proved](#whats-proved), and the rest is [only tested](#whats-only-tested).

## Running it

Build the program, and give it a policy and a file of schools. From the top of this project, run:

    stet build
    tmp/main examples/policy.json examples/schools.csv

The report states the reserve and the cap, and then explains each school. It begins like this, and
goes on to the other five schools:

    Budget               $22,400,000
    Grants to 6 schools  $22,350,000
    Reserve                  $50,000
      set aside              $50,000
      unspent                     $0

    Cap on gains: $237.3627 per student
    Decimals needed to publish it: 4
    The grants would overspend from a cap of $237.3627573… (exactly 760985/3206).

    Protected       1  $391,400 above entitlement
    Capped          4  $680,736 below entitlement
    At entitlement  1

    A school gets its entitlement, or its capped amount if that is less, to the
    nearest dollar (a half goes up). It gets its floor if that is more.

    Banksia Primary: $1,228,578, capped
      Students       120.4
      Entitlement    $1,269,926.31… (exactly 24128600/19)
        primary      120.4 × 1 × $9,000 = $1,083,600
        low_ses      30 × 0.3 × $9,000 = $81,000
        indigenous   6 × 0.2 × $9,000 = $10,800
        allowance    $150,000 × (300 - 120.4) / (300 - 15) = $94,526.31…
      Last year      $1,200,000
      Floor          $1,200,000 - 120.4 × $150 = $1,181,940
      Capped amount  $1,200,000 + 120.4 × $237.3627 = $1,228,578.46908
      Grant          $1,228,578, the capped amount, to the nearest dollar
      Change         +$28,578

If the budget can't pay for the floors, no grants are made, and the report gives the exact shortfall.

The command exits with 0 if it made the grants, 1 if it reported a shortfall, 2 for bad input, and 3
if the report couldn't be written. If a pipe's reader stops early, as with `| head`, SIGPIPE ends it
quietly, which a shell shows as 141.

## Warnings

### Mistakes that aren't caught

- **Nothing checks that the figures are plausible, or that the file is whole.** A mistyped count or an
  empty allowance cell can move money with no warning. Without its last row, the example leaves
  $3,074,064 unspent.
- **Remove any row of totals first.** One whose name ends in the word "total", "totals" or "subtotal"
  is refused, but a total under any other name, such as "All schools" or "Total:", is taken for a
  school.
- **A school that's listed twice under different spellings is funded twice.** Only differences in
  case, in spacing and in unseen characters are ignored.
- **Keep a renamed school in one row,** under its new name, with last year's grant and students. Give
  merged schools one row too, with last year's grants added up, and last year's students as well. The
  file can't show that a closed row and a new one are the same school, so a school that's entered that
  way loses its floor, or escapes the cap, with no warning.

### Results that may surprise you

- **A cap below zero also cuts schools that are entitled to a rise.** The cap goes below zero if the
  budget covers the floors but not a cap of zero. It's then a common cut for each student, which stops
  at each school's floor.
- **A school can get more than `max_grant_per_student`,** since a
  [limit](#limiting-grants-per-student) never takes a school below its floor.
- **Without `last_year_students`, growth in enrollment counts as a gain,** so the money for a school's
  extra students is capped too, and a school that has shrunk is still protected. A new school with 0
  for last year's grant has its whole grant capped, so give it a notional grant for last year.
- **With `last_year_students`, growth can lower the [baseline](#following-enrollment)** of a school
  whose grant was mostly allowance, and its floor and capped amount start from there. With the
  example's primary allowance, $155,000 for 15 students becomes about $152,105 for 30, and $150,000
  for 15 becomes $0 for 300.
- **That baseline jumps where last year's grant meets the old allowance.** Take a school with a
  $150,000 allowance that grows from 10 students to 12. A grant of $149,999.99 is scaled whole, to a
  baseline of about $180,000. A grant of $150,000 is all allowance, and its baseline stays at
  $150,000. So a cent more last year lowers this school's floor and capped amount by about $30,000,
  and for a school that has shrunk, it can raise them. Check any school whose grant was near its
  allowance.

### Files that are refused or slow

- **A space outside a cell's quotes is refused,** as in `"Mulga, Creek" ,297000`. So are lines that
  end in CR alone, so save the file with LF or CR LF.
- **Long decimals are slow.** 10,000 schools usually take about a second, but with 26 columns of 15
  decimals they took from 3 to 32 seconds. It's slowest with many enrollment columns and
  `last_year_students`. Tiny counts are slow too: among 10,000 schools, one whose students have 300
  zeros after the point makes it take over a minute.

## The inputs

Numbers are plain decimals, such as `1234.5`, with no `$`, commas or exponent. None is negative.

The policy is JSON, as in [examples/policy.json](examples/policy.json):

| Field | Meaning |
|-|-|
| `budget` | The dollars to share out, including the reserve |
| `reserve` | Dollars to set aside (optional) |
| `max_loss_per_student` | The most that a school may lose for each student |
| `max_grant_per_student` | A [limit](#limiting-grants-per-student) on a school's grant for each student, which has to be more than 0 (optional) |
| `base_per_student` | The dollars that a weight of 1 is worth |
| `enrollment_weights` | A weight for each kind of enrollment. These add up to a school's students |
| `loading_weights` | An extra weight for each group among those students (optional) |
| `allowances` | Named small-school allowances (optional). Each pays its `amount` up to `full_up_to` students, and falls in a straight line to nothing at `none_from` |

The schools are CSV, as in [examples/schools.csv](examples/schools.csv). The columns are `school`,
`last_year_grant`, and one for each weight, which counts its students. If the policy has allowances,
the column `allowance` names the school's, or is empty. The column `last_year_students` is optional,
and is [explained below](#following-enrollment). Without it, the floor and the cap apply to a school's
whole grant.

Spaces and unseen characters are dropped from both ends of every cell, including the header's, and a
cell with nothing else is blank. An unseen character is one that Unicode calls default-ignorable, such
as a zero-width space, a soft hyphen, a direction mark or a byte order mark. A weight or an allowance
is refused if its name has one at either end.

A spreadsheet's blank margins are ignored: any line whose cells are all blank, and any column
whose name and cells are all blank. A cell that has something in it under a blank name is refused,
since it may be students who would go unfunded. A school's row needs as many cells as the header,
counting the blank ones. A message's line number is the line in the file, counting skipped lines.

Inside a school's name, unseen characters are dropped too, and then each run of spaces of any kind,
tabs or line breaks becomes one plain space. That's the name that's compared, checked as a total and
printed. A name that's already in the file is refused, whatever its case. If real schools share a
name, add a town or a number to each.

A row is refused as a total if the last word of its name is "total", "totals" or "subtotal", in any
case, with spaces separating words. So "Grand Total" is refused, while "Total Learning College" and
"Teetotal" are schools.

## How a grant is worked out

Each grant comes from these amounts, in which "students" means this year's:

    entitlement    base × each weight × its students, added up, plus the allowance
    baseline       last year's grant, adjusted for enrollment if the file has last_year_students
    floor          baseline - maximum loss × students, rounded up, and at least $0
    capped amount  baseline + cap × students
    limit          maximum grant × students, rounded down, if the policy has max_grant_per_student
    grant          the least of the entitlement, the capped amount and the limit, to the nearest
                   dollar (a half goes up), or the floor if that's more

The cap is chosen so that these whole-dollar grants spend as much of the budget as any cap can. A
narrow range of caps gives the same grants, and the one that's published has the fewest decimals. So
a school can work out its exact grant from that cap and its own figures.

If several schools would reach their next dollar at the same cap, and the budget can't pay them all,
those few dollars join the reserve. So does any surplus when no cap is needed.

[NOTES.md](NOTES.md) has the rules that settle what the specification left open.

## Limiting grants per student

An allowance can take a tiny school's grant very high for each student. To hold that down without
trimming the allowance for every school, add a field such as `"max_grant_per_student": 20000.7`.

A school's limit is that amount times this year's students, rounded down to a whole dollar. A school
that would get more gets the limit instead, and is headed "limited". One that would get exactly its
limit isn't. A limited school has a row for it:

    Limit        12.5 × $20,000.70 = $250,008.75, lowered to $250,008
    Grant        $250,008, the limit

Entitlements don't change. The cap is solved with the limits in place, so the money that they hold
back goes to capped schools, or to the reserve if no cap is needed. The summary counts limited
schools, and their dollars below entitlement, under "Limited" and not "Capped".

A limit never takes a school below its floor, so it can't reduce a shortfall, and some schools
may still get more than the amount for each student. None of these is called limited:

- A school whose floor is above its limit gets its floor. If it would have got more without the limit,
  under the published cap if there is one, it's headed "held at floor" and has a Limit row too. The
  summary counts these schools, and their dollars below entitlement, under "Held at floor". Any other
  such school has the heading that it would have without its limit.
- A [new school](#following-enrollment) gets its entitlement, since that's its floor.

## Following enrollment

Add the column `last_year_students`, with a number in every row, so that growth isn't capped and
students who have left aren't protected. No weight may have that name. If no school's students have
changed, adding it changes no grant, except that the file is then refused if a last year's grant is 0.

    school,last_year_grant,last_year_students,primary,secondary,low_ses,indigenous,allowance
    Acacia Rise Primary,0,0,100,0,20,2,small_primary
    Mulga Creek,297000,12,8,0,6,5,small_primary
    Quandong Siding,205000,6,0,0,0,0,small_primary

**A continuing school,** such as Mulga Creek, has students in both years. It's refused if its last
year's grant is 0, which would strip it of its protection, but any grant above 0 is accepted. Its
floor and its capped amount start from its baseline, which is never rounded:

    (last year's grant - old allowance) × students / last year's students + new allowance

The old and new allowances are what this policy's allowance pays the school at last year's and this
year's students, so its fixed costs aren't scaled. Both are $0 if it has no allowance, or if last
year's grant is less than the old one. The report shows the working, and splits the change in two:

    Last year      $297,000, for an enrollment of 12
    Baseline       ($297,000 - $150,000) × 8 / 12 + $150,000 = $248,000
    Floor          $248,000 - 8 × $150 = $246,800
    Capped amount  $248,000 + 8 × $23.647 = $248,189.176
    Grant          $247,200, the entitlement, to the nearest dollar
    Change         -$49,800: -$49,000 for enrollment, -$800 for the transition

**A new school,** such as Acacia Rise, had no students last year. Its floor and its grant are its
entitlement to the nearest dollar, so no cap or limit touches it, and it counts toward a shortfall.
It's refused unless its last year's grant is 0, since a mistyped count would strip a school of its
protection.

**A closed school,** such as Quandong Siding, has no students this year. It gets $0, even if it names
an allowance. If it had no students last year too, it's refused.

The rows above are from [examples/two-years](examples/two-years), which has the policy, the schools and
the whole report.

## What's proved

These hold for any policy and schools. The proofs start from the policy's fields and the cells of each
school's row, and end at the amounts that the report is given to print. What comes before and after is
[only tested](#whats-only-tested).

These are proved of reading the files:

- A number is read as exactly what its digits say, so 120.4 and 120.40 are equal.
- A school's counts, last year's grant and students, and allowance come from the columns with those
  names, and its weights are the policy's. Its students are the sum of its enrollments.
- A school that had a grant last year is never taken for a new one. In a file with
  `last_year_students`, a school with students in both years is never read with a grant of 0.
- In a school's row, every cell that isn't blank is in one of those columns or in `school`, and none
  of those columns comes twice.
- Once a row has been read as a school, that school isn't dropped. That no school's row is skipped,
  and that each school keeps its own name and its place in the file, is only tested.
- No two schools have the same name, ignoring capitals, once the names have been tidied. Tidying
  their spaces and unseen characters is only tested.

These are proved of the grants:

- An entitlement and a baseline are exactly what the formulas above give, and no entitlement is
  negative. An allowance follows its taper, and stays between nothing and its full amount.
- The grants and the reserve add up to the policy's budget to the cent, and the policy's reserve
  isn't spent.
- No continuing school falls below its baseline by more than `max_loss_per_student` for each student,
  even by rounding, and no grant is negative. Without `last_year_students`, every school is continuing.
- Schools with the same counts, last year's grant and students, and allowance get the same grant,
  however their figures are written. So do any continuing schools with the same students, baseline
  and entitlement.
- There's a shortfall if, and only if, the floors and the policy's reserve come to more than the
  budget. It's exactly the difference.

These are proved of limits:

- A school that would get more than its limit gets the limit, or its floor if that's more. Any other
  gets just what it would without a limit, under the same cap. Without `max_grant_per_student`, no
  school has a limit.
- No school gets more than `max_grant_per_student` for each student, unless it gets exactly its floor.
  A floor can be far above the limit, and a new school's floor is its whole entitlement.
- Money that a limit holds back never goes to the reserve while a higher cap could spend it.

These are proved of changes in enrollment:

- If a continuing school got exactly what this formula gives for last year's students, unrounded, and
  all its counts have changed in the same proportion, its baseline is exactly its entitlement.
- Whenever grants are made, a new school gets its entitlement to the nearest dollar, and a closed
  school gets nothing.
- Giving each school the same students last year as this year changes no grant, published cap or
  shortfall. This is proved of the schools once they're read. That adding the column leaves the rest
  of the file's reading alone, unless a last year's grant is 0, is only tested.

These are proved of the cap:

- There's a cap only if one is needed, and every grant follows from it by
  [the rule above](#how-a-grant-is-worked-out).
- No other cap spends more without overspending, and no cap with fewer decimals gives the same grants.
  If several equally short caps give them, the highest is published.
- While there's a cap, less than a dollar for each school is left unspent, beyond the policy's reserve.

These are proved of the report:

- If there are grants, one explanation is made for each school, from its own grant and the published
  cap. Its heading and its Grant row show that grant.
- The reason that's chosen for a grant is true of it. With each entitlement taken to the nearest
  dollar, a school is headed:
  - "protected" if it gets more than its entitlement.
  - "limited" if it gets exactly its limit, and would have got more without one, under the same cap
    if there is one.
  - "held at floor" if its floor is above its limit, and it would have got more without one, in the
    same way. It gets exactly its floor.
  - "capped" if it gets less than its entitlement and is neither of those. Then there is a cap, and
    under that cap it would get the same without its limit.
  - "new" or "closed" if it is, and otherwise "at entitlement".
- The summary counts each school once, under that heading. Each heading's dollars above or below
  entitlement are right, and together they account for the whole difference between the grants and the
  rounded entitlements.

Whatever text the two files hold, reading it and making the report come to an end without a crash.
That includes both searches for the cap. It assumes that there's enough memory and stack, and it
doesn't say how long they take.

## What's checked as it runs

A fraction such as 38/3 is put in its lowest terms for printing by the `big` library's gcd, which
isn't proved. The program would stop if that gave 0. This is the one exception to "without a crash",
and no grant depends on it.

## What's only tested

These parts have tests, but no proof:

- Which JSON field becomes which part of the policy, how the CSV is split into cells, which rows are
  skipped as blank, that blank margins change nothing, which names are totals, and which files are
  accepted or refused, with what message and line.
- That spaces and unseen characters are dropped from around a cell's text and tidied in a name, so
  that they change no report, and hide no repeated school or total.
- The report's wording and layout: which figure goes beside which label, the sentence for each
  reason, the working that's shown, the change and its two parts, and the digits of any amount that
  may have decimals, including the cap, the reserve and the shortfall. So is each school's explanation
  when there's a shortfall.
- That only a school that's limited or held at floor has a Limit row, that the summary only mentions
  "held at floor" if a school is, and that a report says nothing of limits if the policy has none.
- The command line, opening the files, putting the report together and printing it, and the exit
  codes.
- The speed.

The tests compare the grants and the cap with a model that pays a dollar at a time. test/audit.py
works out every figure and reason in the printed report again in Python, for up to 10,000 schools,
test/audit_two_years.py does that for files with last year's students, and test/audit_limits.py for a
policy with a limit.
