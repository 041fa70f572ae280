# Reviews

## 2027-01-08, after `max_grant_per_student`

One minor bug, in reading names. None was found in the grants, the cap, the limits or the summary.

### What was tried

- 20,000 small random cases against a brute-force model written from README.md. They had limits, last
  year's students, new, closed and identical schools, and budgets at and beside the floors and the
  uncapped cost. Every grant, heading, cap, number of decimals, total and shortfall agreed.
- About 100 odd files: bad limits, repeated JSON fields, byte order marks, line endings, encodings,
  quotes, odd numbers and names, and files that were empty, doubled or cut short.
- Links, pipes, swapped arguments, a full disk, the report as its own input, and 100,000 schools (9 s).

### Bug

1. **A zero-width space at the end or start of a name gets a repeated school funded twice.** It's
   minor, since it takes a row from another source, such as a web page, and not a plain copy.

       { cat examples/schools.csv
         printf 'Mulga Creek\342\200\213,297000,12,0,9,8,small_primary\n'; } > twice.csv
       tmp/main examples/policy.json twice.csv

   - Right answer: exit 2, with `line 8: "Mulga Creek" is already on line 5`, as for a plain or a
     no-break space there. NOTES.md says that no two schools may have the same name, and that spaces
     around a cell are dropped. Its rule on blank cells counts zero-width ones as spaces.
   - What it did: exit 0 and no warning. Two schools that both print as "Mulga Creek" get $296,700
     each, and the cap falls from $237.3627 to -$13.441. A byte order mark (U+FEFF) before the name
     does the same.
   - Related, and harmless: an `allowance` cell with only a zero-width space is blank by NOTES.md, but
     is refused with `the policy has no allowance ""`, where the character is unseen in the quotes.

### For the owner to decide

Each of these was run, and none breaks a stated rule. "The example" is examples/policy.json with
examples/schools.csv.

1. **The limit barely touches a school that's already above it,** which is the case that the ticket
   describes. With a limit of $30,000, a maximum loss of $150 and $195,000 last year, a school of 5
   gets its floor of $194,250, or $38,850 for each student. A new school of 5 gets all of its $195,000.
   The summary doesn't say that any school is over the limit. This is NOTES.md's first open question.
2. **Such a school is called "capped", and the report doesn't show its limit.** Add a limit of 20000 to
   the example. Mulga Creek gets $295,200, while the rule at the top of the report gives $296,700 for
   a school that isn't limited. Only the words of its Grant row say why. A limit mistyped as 30 puts
   every school on its floor, with 5 "capped", none "limited", and "Cap on gains: none is needed".
   This is the second open question.
3. **A mistyped count can move a lot of money, with no warning.** A school with $900,000 last year and
   100 students, whose `last_year_students` is typed as 10, is "protected" at $8,985,000. One whose
   counts for this year are all typed as 0 is closed, and gets $0.
4. **A schools file that's cut short at the end of a row is accepted.** Without its last row, the
   example exits with 0, needs no cap and leaves $3,074,064 unspent. A cut inside a last cell that's a
   number is accepted too. The policy has no expected count or total to check the file against.
5. **A total under another name is taken for a school,** as README.md warns. "Total:", "Sub-total" and
   "TOTAL ALL SCHOOLS" are all accepted. An "All schools" row turns the example into a false shortfall.
6. **Names that differ only in the spaces inside them are different schools.** A second "Mulga Creek"
   with two spaces, or a no-break one, between its words is funded too.
7. **Without `last_year_students`, a new school with 0 for last year is capped,** as README.md warns.
   Added to the example, one with 100 students gets $21,886 of its $900,000.
8. **A negative cap cuts schools that are entitled to a rise.** With a budget of $22,000,000, the
   example's cap is -$100, and Wattle East falls from $3,400,000 to $3,362,900.
9. **Long decimals can be much slower than README.md's "about four times".** For 10,000 schools with 26
   columns of 15 decimals, it took 3 s if 2 of the columns were enrollments, and 7 s if 13 were. With
   `last_year_students` too, 13 took 22 s and 26 took 44 s. Short decimals take about 1 s.

The baseline's jump is as README.md describes it, and the owner has already chosen to keep it.

## 2027-01-08, a second look at the same code

No new bug. The one above is still there, and reaches further than names, as shown below.

### What was tried

- The printed working: every figure in each school's rows, for 15,000 random policies, against exact
  fractions. Amounts ran from under a cent to over 10^18, with up to 20 decimals, zero weights and
  negative caps. Shuffling the rows and the columns changed nothing but the order of the schools.
- A refusal's line number, in 4,000 files that mixed eight kinds of mistake with margins, CR LF, byte
  order marks and cells of several lines. The 24 given cases pass too.
- About 100 odd JSON numbers, escapes and shapes, and CSV cells. Odd command lines, a closed output, a
  file size limit, and a reader that waits 40 s.
- Speed, for 10,000 schools: copies of just 7 (0.3 s), a million blank rows (0.3 s), 16,384 columns
  that were nearly all blank (1.2 s), and 86 weights (5 s).

### More of the bug above

A zero-width space or a byte order mark isn't dropped from around a column's name or a number either.
These files are refused, so no money moves, but the message gives no cause that a user can see.

    { printf '\n\357\273\277'; cat examples/schools.csv; } > blank-first.csv
    tmp/main examples/policy.json blank-first.csv

- Right answer: the example's usual report, which the file gets without its blank first line. By
  NOTES.md's rule 8, adding a blank row never changes the report.
- What it did: exit 2, with `line 2: the column "school" is missing`. A blank column before the mark
  is refused too, and so is `297000` with a zero-width space after it, as not a plain number.

### For the owner to decide

Each of these was run. The first four change one school in examples/two-years, and exit with 0 and no
warning, except for the shortfall in the first.

1. **A renamed or merged school loses its protection, or escapes the cap,** if it's entered as one
   closed row and one new one. Coolabah High then gets $9,182,700, and not its floor of $9,547,383.
   Doing that to Wattle East turns the report into a shortfall of $291,755. README.md doesn't say to
   keep such a school in one row.
2. **Growing can lower a small school's floor and its grant.** Give Mulga Creek $155,000 for 15 students
   last year. With 15 this year, it gets $156,910. With 30, it gets $155,959 of its $437,305, and its
   report shows a loss "for enrollment". The baseline treats $150,000 of last year's grant as this
   policy's allowance, even if the old formula had none, and that part tapers as the school grows.
   This follows the owner's formula, but is a different effect from the jump that README.md describes.
3. **An `allowance` cell that's left empty by mistake lowers the floor too.** Mulga Creek gets $196,800
   and not $247,200, and is headed "protected".
4. **A last year's grant of 0 is accepted for a school that had students last year,** though the
   opposite mistake is refused. Banksia's floor is then $0, it gets $911,444 and not $1,459,746, and
   the cap rises from $23.647 to $6,076.29.
5. **"Total" with an unseen direction mark (U+200E) after it is taken for a school.** Added to
   examples/schools.csv, such a row gives a false shortfall of $21,430,500.
6. **A line break in a name is allowed, but prints as a replacement character,** as in "Mulga�Creek".
7. **A space outside a cell's quotes is refused as a misplaced quote,** as in `"Mulga, Creek" ,297000`,
   though NOTES.md says that spaces around a cell are dropped. Lines that end in CR alone are refused
   too. Both messages give the line.
