# Notes

## Rules that must always hold
1. An asset never drops below its leftover value, by a charge or by a change.
2. At the end of an asset's life, the charges and write-downs on what's still held total exactly its cost minus its leftover value, however it was changed. What's sold early stops being charged, and its charges, its write-downs and its book value at the sale total its cost.
3. A declining-share asset switches to equal amounts in the first month that they're larger.
4. SIMD and plain charges match to the cent, with `--whole` or without.
5. No asset is charged twice for a month, and none is skipped or lost. An asset that has any charges is only charged for the month after the one that its row says was closed.
6. Every journal entry balances, and the journal, the department totals and the register agree. Every entry reaches journal.csv whole and once, however many there are.
7. A run writes all of its results or none, and never overwrites earlier ones.
8. In every department, the journal's Equipment and Accumulated depreciation lines explain exactly how the register's cost and `accumulated` changed, and the totals lead from opening to closing.
9. A move alone changes no asset's charge, and no total for the whole company except moves in and out, which are equal.

## Other rules
- An asset is charged in full for the month that it starts in, and not at all for the month that it's sold in. Nor is a part that's sold. A moved asset's whole charge goes to its new department.
- A change or a late purchase doesn't restate the past. What's left to charge is spread over the months that are left. If none are, it's all charged at once.
- A purchase is refused if its life, as its own row gives it, ended before the month being closed, whatever other changes it has. A row of the register may have any life.
- Each charge is rounded once, from its exact amount, to the nearest cent, or with `--whole` to the nearest whole unit. A half goes up. `--whole` rounds nothing else, and holds for that run alone.
- Rules 1 and 2 outrank whole charges. So a charge is all that's left, cents included, if the rounded amount would be more than that, or if it's the last month of the life or later. A declining share is rounded first, and then stopped at the leftover value.
- The switch compares the two amounts after rounding, so with `--whole` in whole units. A tie doesn't switch, even in a last month whose charge then has cents.
- A switched asset never switches back, even if its life is extended.
- A row with a blank `closed` and any charges is refused even if it's fully charged, or sold that month.
- An amount has no sign and at most two decimals, and fits in 64 bits as cents. Totals may be larger.
- In both files, a rate is from 1% to 1200% a year, which is everything in one month.
- An option with a value is refused if it's given twice, so a month's changes have to be in one file. Repeating `--whole` or `--plain` does nothing.
- One mistake refuses the whole run. The message names the line, or for a repeated id, the id.
- If an input's size or modification time changes while it's being read, the run fails as it does for a file that can't be read. Parts of the register may be read again afterward, to compare ids, and it fails in the same way if those have changed.
- A pipe that ends between two rows is taken as whole, so check the exit code of whatever fills it.
- A quote that never closes is only refused once the rest of the file has been read into memory. So is a file whose lines all end in a carriage return alone.
- A run that's killed or interrupted leaves a hidden folder, `.partial-tree-of-NAME`, beside `--out`. The next run with the same `--out` removes it.
- With exit code 3, the message says "can't save", names `--out` as it was given, with any control characters escaped, and gives the reason. It also names a leftover that has to be removed by hand.
- If the very last sync fails, the exit code is 3 although the folder is there and whole.
- In both files, an id or a department may not begin or end with a space (U+0020), quoted or not. Otherwise they're compared exactly, so case and other spaces count. Departments are listed in the order of their bytes.
- A fully charged asset stays in the register until it's sold. To scrap one, sell it for 0.
- A purchase is booked in the month whose changes list it, even if it starts later. A row that's added straight to the register counts as opening value, and gets no purchase entry.
- In one month an asset may be bought, moved, improved, revised, written down and sold, each at most once, and they apply in that order. A second purchase is refused as a repeated id. A sold asset's id is free from the next month.
- Each change is judged on the asset as the earlier steps left it, even if it's then sold. It's refused for a move to the department that it's in, a cost that no longer fits in an amount, a book value below the leftover value, or a part above the cost.
- Those mistakes, and an id that no asset has, are only reported if both files can be read and no id is repeated. Of several such assets, the one that the changes mention first is reported.
- A zero in the `cost` of an improvement, a write-down or a sale is refused, even for an asset that cost nothing. A revision may set `salvage` to zero, and is refused if it gives neither that nor `life`.
- A part takes its share of `accumulated` and of `salvage`, to the nearest cent. Half a cent goes up in the part's `accumulated`, and down in its `salvage`.
- A `cost` or `salvage` that a change sets is written with two decimals, and a part sale sets both. A new department is written as the changes file has it, with any quotes.
- A change is refused if it names no asset, or fills in a column up to `proceeds` that its action doesn't use. Only a purchase uses the extra columns.
- Entries are dated the month's last day. Purchases and improvements are credited to accounts payable, write-downs are debited to impairment loss, and proceeds are debited to accounts receivable. Lines for 0.00 are left out, and so is an entry that has no others.
- The register keeps its header's byte-order mark and line ending, and loses any blank lines. The totals and the journal get no byte-order mark.
- The results' permissions follow the umask, whatever the register's are.
- In the register and the changes, a carriage return outside quotes is refused unless a line feed comes directly after it. That includes one in a header, or as the file's last byte. Inside quotes it's data.
- In both files, a row is refused if it has a quoted cell that holds a line feed and ends with a comma, as two ditto marks make. The header counts as a row. The message names the line where the row starts.
- In the totals and the journal, a name that a spreadsheet would run as a formula gets a `'` before it. The mark may also go inside a name, as in `Sales,'+EMEA`. The register's cells are never marked.
