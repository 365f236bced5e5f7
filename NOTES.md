# Notes

## Rules that must always hold
1. An asset never drops below its leftover value, by a charge or by a change.
2. At the end of an asset's life, the charges and write-downs on what's still held total exactly its cost minus its leftover value, however it was changed. What's sold early stops being charged, and its charges, its write-downs and its book value at the sale total its cost.
3. A declining-share asset switches to equal amounts in the first month that they're larger.
4. SIMD and plain charges match to the cent, with `--whole` or without.
5. No asset is charged twice for a month, and none is skipped or lost. An asset that has any charges is only charged for the month after the one that its row says was closed.
6. Every journal entry balances, and reaches journal.csv whole and once, however many there are.
7. A run writes all of its results or none, and never overwrites earlier ones.
8. The journal, the totals and the register agree. In every department, the journal's Equipment and Accumulated depreciation lines explain exactly how the register's cost and `accumulated` changed, and the totals lead from opening to closing.
9. A move alone changes no asset's charge, and no total for the whole company except moves in and out, which are equal.

## Other rules
These are the ones that neither SPEC.md nor README.md gives.

### Charges
- An asset is charged in full for the month that it starts in. Whatever is sold isn't charged for that month at all.
- A change or a late purchase doesn't restate the past. What's left to charge is spread over the months that are left, or is charged at once if none are.
- An amount is rounded once, from its exact value, and a half goes up, except in the `salvage` that a sold part takes, where it goes down. A declining asset compares its two rounded amounts, each stopped at the leftover value, and a tie doesn't switch, even in a last month whose charge then has cents.
- A switched asset never switches back, even if its life is extended.
- A fully charged asset stays in the register until it's sold. To scrap one, sell it for 0.

### Changes
- A purchase is booked in the month whose changes list it, even if it starts later. A row that's added straight to the register counts as opening value, and gets no purchase entry.
- A second purchase of an asset is refused as a repeated id. A sold asset's id is only free from the next month.
- A change is judged even if the asset is then sold. A revision may set `salvage` to zero.
- A `cost` or `salvage` that a change sets is written with two decimals, and a part sale sets both. A new department is written as the changes file has it, with any quotes.

### Files
- Ids and departments are compared exactly, so case and inner spaces count. Only U+0020 is refused at either end. Departments are listed in the order of their bytes.
- The register keeps its header's line ending, and loses any blank lines.
- Entries are dated the month's last day. Purchases and improvements are credited to accounts payable, write-downs are debited to impairment loss, and proceeds are debited to accounts receivable. Lines for 0.00 are left out, and so is an entry that has no others.

### Failures
- An option with a value is refused if it's given twice, so a month's changes have to be in one file. Repeating `--whole` or `--plain` does nothing.
- A row of the changes is refused for the first of these that it has: an unknown action, a stray space, a cell that its action doesn't use, a repeated action, and a wrong value. For ditto marks, the message names the line where their row starts.
- A change that its asset can't have, or whose id no asset has, is only reported if both files can be read and no id is repeated. Of several such assets, the one that the changes mention first is reported.
- An input that's found to have changed during the run counts as a file that can't be read.
- A quote that never closes is only refused once the rest of the file has been read into memory. So is a file whose lines all end in a carriage return alone.
- With exit code 3, the message says "can't save", and has `--out` as it was given, with any control characters escaped. It also names a leftover that has to be removed by hand.
- A run that's killed or interrupted leaves a hidden folder, `.partial-tree-of-NAME`, beside `--out`. The next run with the same `--out` removes it.
