# Notes

## Open questions
- **What do a sold asset's charges total?** SPEC.md says that lifetime charges total cost minus leftover value. An asset that's sold early stops being charged, so here its charges plus its book value at the sale total its cost, and the sale books a gain or a loss.
- **Are part months charged?** No. An asset is charged in full for the month that it starts in, and not at all for the month that it's sold in.
- **Does a revised lifetime restate the past?** No. What's left to charge is spread over the months that are left. If none are, it's all charged at once. The same goes for a purchase that's entered late.
- **Can a declining-share asset switch back?** No, not even if its life is extended afterward.

## Rules that must always hold
1. An asset never drops below its leftover value.
2. An asset that's kept to the end of its life has been charged exactly its cost minus its leftover value, however that life was revised.
3. A declining-share asset switches to equal amounts in the first month that they're larger.
4. SIMD and plain charges match to the cent.
5. No asset is charged twice for a month, and none is skipped or lost.
6. Every journal entry balances, and the journal, the department totals and the register agree.
7. A run writes all of its results or none, and never overwrites earlier ones.

## Other rules
- Each charge is rounded to the nearest cent, and half a cent goes up.
- The switch compares the two charges after rounding. A tie doesn't switch.
