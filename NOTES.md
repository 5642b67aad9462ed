# Notes

## Open questions
- Should a save that was in doubt long before a stop still make that stop exit with 1? It does today, and the server doesn't check later whether those reports were saved. Reports that it dropped, and logged as dropped, don't change the exit code.

## Rules that must always hold
1. No published count of reports is above zero and below the minimum crowd size. That goes for cells, totals, mismatched reports and the note on what was withheld.
2. No row or column with a published total has exactly one hidden cell.
3. Subtraction doesn't find a small group: however many rows and columns are combined, the published numbers leave room for a crowd in each small cell, even for a reader who knows which pairs of system and device don't exist. And no hidden cell has only one value that fits them. The number of mismatched reports is one of those numbers, and what it leaves of device `other` is such a group. All of that holds whatever the `mismatched reports` line says, even `withheld`.
4. Nobody can ask about a week that's still open.
5. A closed week's tables never change.
6. The server never counts a datagram twice, since that could make a small group look like a crowd.
7. Nothing is kept about a sender but the report's coarse attributes, and those are erased when the week closes. When and in what order reports came is erased within an hour.
8. A week that dropped reports because it was full says so, unless everything in it is withheld.
9. Only a limited number of cells is hidden for each small one.
10. The true number of a week's counted reports that fit a selection is never below `SHARE`'s `least` or above its `most`.
11. Requiring the version that `CUTOFF` names never loses more than PERCENT of the counted reports, in any week that it used.
12. `SHARE` and `CUTOFF` tell a reader nothing that `WEEKS` and `GET` don't, and nothing more is kept about a closed week than its text shows.
13. A number on the `mismatched reports` line is the true count of that week's counted reports that named a pair that doesn't exist.
14. A full week drops only new kinds.
15. Nothing that senders or readers do stops the server, within the memory that README.md asks for.

## Other rules
- A report belongs to the week in which it arrives, by the server's clock. If the clock is set back into a closed week, reports are dropped and that's logged.
- A week is published with the minimum crowd that's set when it closes. One that ended while the server was off closes at the next start.
- Reports are saved every five seconds and at shutdown, so a crash loses the last few. If the disk refuses them they're tried again, and the week waits. If it's unclear whether they were saved, they aren't tried again. A flood is saved 10,000 kinds at a time, so a crash or a fault may lose just part of it.
- If a crash or the disk stops a closed week's reports from being erased, that's tried again every five seconds, and at each start.
- The files are rewritten every half hour, even if no report has come since, so that their dates don't show when the last one did.
- A week holds the first 100,000 different reports to arrive, each any number of times, however the saves fall. After that, new kinds are dropped and that's logged. Reports are told apart as they were sent, so two that both count as device `other` may still be different.
- Reports that are lost to a crash, a failing disk, too little memory or a wrong clock don't make a week say that it's incomplete.
- An attribute lists at most its 50 largest values and 50 largest families. The rest are merged as rare ones are.
- If `other` would be a small group, the smallest category that can join it does. So every total is published.
- Zero is published. An empty cell is hidden as cover only if no rectangle that would do has fewer empty cells.
- The note on a table counts its hidden cells. That's a number of cells and not of people, so it may be below the minimum crowd.
- A datagram may have 512 bytes, and a reader's line 256.
- A range may begin or end at `W53` of a year that has only 52 weeks, since `GET` takes that spelling. It doesn't count toward the 53 calendar weeks.
- A week that an earlier version closed counts as complete in `SHARE` and `CUTOFF`, unless it says otherwise.
- The tables never change to make room for the number of mismatched reports. Where it can't stand beside them, the number is what's withheld.
- A hidden cell that the table already shows can't be a crowd has no room to lose, so that alone doesn't make a zero `withheld`. The same goes for the rest of device `other`.
