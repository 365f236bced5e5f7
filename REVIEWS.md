# Reviews

## 2027-01-07, at 6f79f3f
No bug was found.

### Tried
- **A new model** in exact fractions, on 2,950 generated months of up to 20,000 assets. Each was run with SIMD and with `--plain`, in cents or with `--whole`, from a file or a pipe. They had every change, ties, last months, the largest amounts and lives, odd names, quotes, mixed line endings and blank lines. Every figure in the three files agreed.
- **Mistakes:** 120 among 20,000 rows with line breaks in their cells, each refused with the right line. Also a month closed twice or skipped, a register joined to itself, and the wrong file as an input.
- **Names:** 30,940 made of quotes, separators and formula signs. Each is the same in the totals and the journal, and no two became one.
- **Files:** links, slow pipes, an `--out` that exists or appears during the run, two runs at once, a kill, a failed write, and a register that's replaced or shortened while it's read.
- **Size:** ten million assets (0.8 s with `--whole`), three million departments (8 s), twelve million changes (9 s, 1 GB), millions of repeated ids, 16,000 columns and cells of 40 MB.

### For the owner to decide
No rule forbids these, but each could hurt. Every run below exits with 0 and gives no warning.
1. **Should a file have to end with a line ending?** One that was cut short before the run is taken as whole if its last row still reads. `sell,T,,,,,,,,45000.00` cut to `sell,T,,,,,,,,450` books proceeds of 450.00, and a loss of 35,550.00 where there was a gain of 9,000.00. A register that's cut between two rows loses the later assets, which a line ending wouldn't show. NOTES.md names only that case, and only for a pipe.
2. **Should the changes say which month they're for?** Last month's file is booked again if it has only improvements, write-downs or part sales that still fit. With `improve,T,,5000,,,,,,` given in January and again in February, a cost of 48,000 becomes 58,000.00.
3. **Should a mistyped year be caught?** Whatever is overdue is charged at once, as NOTES.md says. So a van that's bought for 30,000 over 60 months with a `start` of `2017-01-20`, for 2027, is charged 30,000.00 in its first month. A first register with no charges also takes `--month 2072-01`, and is charged in full.
4. **May the formula mark go inside a name?** NOTES.md says that it goes before one. It also goes after a comma, semicolon, tab or line break that a formula's sign follows. The department `Sales,+EMEA` is `Sales,'+EMEA` in the totals and the journal, so a lookup by the register's name misses it.
5. **NOTES.md's open question still stands.** With `--whole`, 1,000.40 over three months ends with a charge of 333.40, so a report in whole units can still be out by cents.
