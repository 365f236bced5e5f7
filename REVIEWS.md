# Reviews
The owner has since decided the questions below. NOTES.md and README.md say what holds today.

## 2027-01-07, at 6f79f3f
No bug was found.

### Tried
- **A new model** in exact fractions, on 2,950 generated months of up to 20,000 assets. Each was run with SIMD and with `--plain`, in cents or with `--whole`, from a file or a pipe. They had every change, ties, last months, the largest amounts and lives, odd names, quotes, mixed line endings and blank lines. Every figure in the three files agreed.
- **Mistakes:** 120 among 20,000 rows with line breaks in their cells, each refused with the right line. Also a month closed twice or skipped, a register joined to itself, and the wrong file as an input.
- **Names:** 30,940 made of quotes, separators and formula signs. Each is the same in the totals and the journal, and no two became one.
- **Files:** links, slow pipes, an `--out` that exists or appears during the run, two runs at once, a kill, a failed write, and a register that's replaced or shortened while it's read.
- **Size:** ten million assets (0.8 s with `--whole`), three million departments (8 s), twelve million changes (9 s, 1 GB), millions of repeated ids, 16,000 columns and cells of 40 MB.

### For the owner to decide
No rule forbids these, but each could hurt. Every run below exits with 0 and gives no warning.
1. **Should a file have to end with a line ending?** One that was cut short before the run is taken as whole if its last row still reads. `sell,T,,,,,,,,45000.00` cut to `sell,T,,,,,,,,450` books proceeds of 450.00, and a loss of 35,550.00 where there was a gain of 9,000.00. A register that's cut between two rows loses the later assets, which a line ending wouldn't show. NOTES.md names only that case, and only for a pipe.
2. **Should the changes say which month they're for?** Last month's file is booked again if it has only improvements, write-downs or part sales that still fit. With `improve,T,,5000,,,,,,` given in January and again in February, a cost of 48,000 becomes 58,000.00.
3. **Should a mistyped year be caught?** Whatever is overdue is charged at once, as NOTES.md says. So a van that's bought for 30,000 over 60 months with a `start` of `2017-01-20`, for 2027, is charged 30,000.00 in its first month. A first register with no charges also takes `--month 2072-01`, and is charged in full.
4. **May the formula mark go inside a name?** NOTES.md says that it goes before one. It also goes after a comma, semicolon, tab or line break that a formula's sign follows. The department `Sales,+EMEA` is `Sales,'+EMEA` in the totals and the journal, so a lookup by the register's name misses it.
5. **NOTES.md's open question still stands.** With `--whole`, 1,000.40 over three months ends with a charge of 333.40, so a report in whole units can still be out by cents.

## 2027-01-07, at f8daa8f
No bug was found. This review looked where the one above didn't.

### Tried
- **Damaged files:** 68,670 small registers and changes with bytes added, changed or cut, against a separately written reader and exact model. Both refused the same ones, with no panic and nothing left behind. The 4,725 that were still valid gave the same figures in all three files.
- **Month after month:** 146 runs of up to 14 months in a row, on 1 to 32 cores, with NULs, byte-order marks and other control characters in names. 65 of them ran under Valgrind, which has no AVX-512. All agreed with the model.
- **A failing system:** 263 runs in which one read, write, sync, rename, open or thread start was made to fail. The folder was always whole or absent. If the very last sync fails, the exit code is 3 although the folder is there. Also few file descriptors, closed standard streams, a terminal and a non-blocking pipe as input, and a run that's stopped and resumed.
- **The command line:** options in any order and form, the first and last months, odd names for `--out`, and up to 256 cores.
- **Slow shapes:** a million moves with ids that differ only at their start, middle or end (about 5 s, or 16 s with ids of 400 bytes), 50 million blank lines, a cell of 268 MB before five million rows, and 261 MB after a quote that never closes (under 3 s each).

### For the owner to decide
These are new, and the five above still stand. No rule forbids them, and every run exits with 0 and gives no warning.
1. **Should a cell that holds a whole row be refused?** In a file that's typed by hand, two ditto marks (`"`) in a `note` column make one quoted cell of all that's between them. That's valid CSV, but a row goes unseen. With `sell,B,,,,,,,,900,"` and then `sell,C,,,,,,,,900,"`, C isn't sold. In a register, the second asset is never charged or counted, month after month, though its line is still in the file.
2. **Should a change's extra columns be used, or refused, on anything but a purchase?** They're dropped. If both files have a `site` column, `move,A,Sales,,,,,,,,York` moves A to Sales and leaves its site as `Leeds`.
3. **Should a rate below 1 be questioned?** A spreadsheet may export 40% as `0.4`, which is read as 0.4%. A truck of 48,000, with 6,000 left over after 60 months, is then charged 700.00 instead of 1,600.00. Its row becomes `switched`, so correcting only the rate doesn't bring the declining charges back.
4. **Should spaces around an id or a department count?** NOTES.md says that they do. So buying `A ` for `Ops ` passes the check for a repeat when `A` is in `Ops` already. The asset is then charged twice, in two departments that look the same.
5. **Should the register be guarded against formulas too?** NOTES.md says that its cells are never marked. A purchase with the id `=1+1` is `'=1+1` in the journal but `=1+1` in register.csv, where a spreadsheet would run it.
6. **Should the totals and the journal have a byte-order mark when the register does?** They never get one. The csv library's page says that Excel then shows a name such as `Büro` wrongly. I saw the bytes, and had no Excel to try.
7. **Should the results be as private as the register?** They follow the umask, so a register that only its owner can read (0600) gives three files that everyone can (0644).
