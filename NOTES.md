# Notes

## Rules that must always hold
1. No published count of reports is above zero and below the minimum crowd size. That goes for cells, totals, mismatched reports and the note on what was withheld.
2. No row or column with a published total has exactly one hidden cell.
3. Subtraction doesn't find a small group: however many rows and columns are combined, the published numbers leave room for a crowd in each small cell, even for a reader who knows which pairs of system and device don't exist. And no hidden cell has only one value that fits them. The number of mismatched reports is one of those numbers, and what it leaves of device `other` is such a group. All of that holds whatever the `mismatched reports` line says, even `withheld`.
4. Nobody can ask about a week that's still open, and `SHARE` and `CUTOFF` tell a reader nothing that `WEEKS` and `GET` don't.
5. A closed week's tables never change.
6. The server never counts a datagram twice, since that could make a small group look like a crowd.
7. Nothing is kept about a sender but the report's coarse attributes. When and in what order reports came is erased within an hour, and nothing more is kept about a closed week than its text shows.
8. A week holds the first 100,000 kinds of report to arrive, each any number of times, however the saves fall. Once it's full, it drops only new kinds, and logs that. It then says that it's incomplete, unless everything in it is withheld.
9. Only a limited number of cells is hidden for each small one.
10. The true number of a week's counted reports that fit a selection is never below `SHARE`'s `least` or above its `most`.
11. Requiring the version that `CUTOFF` names never loses more than PERCENT of the counted reports, in any week that it used.
12. A number on the `mismatched reports` line is the true count of that week's counted reports that named a pair that doesn't exist.
13. Nothing that senders or readers do stops the server, within the memory that README.md asks for.

## Other rules
### Collecting
- A report belongs to the week in which it arrives, by the server's clock. If the clock is set back into a closed week, reports are dropped and that's logged.
- Kinds of report are told apart as they were sent, so two that both count as device `other` may still be different.
- Reports are saved every five seconds, 10,000 kinds at a time, so a crash loses the last few, or part of a flood. If the disk refuses them they're tried again, and the week waits. If it's unclear whether they were saved, they aren't tried again.
- Reports that are lost to a crash, a failing disk or a wrong clock don't make a week say that it's incomplete.
- The files are rewritten every half hour, even if no report has come since, so that their dates don't show when the last one did.

### Publishing
- A week is published with the minimum crowd that's set when it closes.
- An attribute lists at most its 50 largest values and 50 largest families. The rest are merged as rare ones are.
- If `other` would be a small group, the smallest category that can join it does. So every total is published.
- Zero is published. An empty cell is hidden as cover only if no rectangle that would do has fewer empty cells.
- The note on a table counts its hidden cells. That's a number of cells and not of people, so it may be below the minimum crowd.
- A hidden cell that the table already shows can't be a crowd has no room to lose, so that alone doesn't make a count of zero mismatched reports `withheld`. The same goes for the rest of device `other`.

### The protocols
- A datagram may have 512 bytes, and a reader's line 256 before its line feed.
- A reader who sends nothing for 60 seconds is disconnected without a word.
- A range may begin or end at `W53` of a year that has only 52 weeks, since `GET` takes that spelling. It doesn't count toward the 53 calendar weeks.
