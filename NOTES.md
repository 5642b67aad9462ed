# Notes

## Open questions
- **Should hiding allow for what everyone knows?** An empty cell can be the cover for a small one. With 50 Android phones, 20 Linux desktops and 1 Linux phone, all four cells are hidden, but a reader who knows that no desktop runs Android gets the 1 by subtraction. Stopping that takes a list of impossible pairs, and merging or withholding totals where there's no other cover. This is the likeliest leak in real use.
- **Should hiding allow for a reader who knows the method?** The cheapest cover is always chosen, so a reader can try each table that fits and see which would be hidden this way. In made-up tables with four hidden cells, that left just one in about 0.3% of them with a minimum crowd of 10, 3% with 3, and half with 2. Choosing cover at random would blunt it, and hide more.
- **How large is the minimum crowd?** The spec doesn't say. It's 10 unless the operator chooses another size, which may be as low as 2.
- **Should forged reports be resisted?** With no identifier, a forged or repeated report looks like a real one. So someone who sends nine reports can lift one real user's group into a crowd of ten, and subtract their own. Stopping that takes anonymous tokens or added noise, and the spec has neither. Every well-formed report counts. And 100,000 made-up kinds, which take two seconds to send, fill a week: after that a real report is dropped unless its kind has come before, and the tables don't say so.
- **Which attributes?** The spec names versions and devices. A report has the app's version, the operating system's version, and the kind of device.
- **Should an empty week look like a small one?** A week with too few reports is listed as withheld, and one with none isn't listed. So readers learn that somebody reported, and with a minimum crowd of 2, that it was one person. Publishing every week would hide that.
- **Should a jump in the clock close a week?** It does, for good, even if the clock is then put right. The alternative is to wait for the operator after a large jump, which would also delay closing after an outage.

## Rules that must always hold
1. No published count of reports is above zero and below the minimum crowd size. That goes for cells, totals and the note on what was withheld.
2. No row or column with a published total has exactly one hidden cell.
3. Subtraction doesn't find a small group: however many rows and columns are combined, the published numbers leave room for a crowd in each small cell. And no hidden cell has only one value that fits them.
4. Nobody can ask about a week that's still open.
5. A closed week's tables never change.
6. The server never counts a datagram twice, since that could make a small group look like a crowd.
7. Nothing is kept about a sender but the report's coarse attributes, and those are erased when the week closes.

## Other rules
- A report belongs to the week in which it arrives, by the server's clock. If the clock is set back into a closed week, reports are dropped and that's logged.
- A week is published with the minimum crowd that's set when it closes. One that ended while the server was off closes at the next start.
- Reports are saved every five seconds and at shutdown, so a crash loses the last few. If the disk refuses them they're tried again, and the week waits. If it's unclear whether they were saved, they aren't tried again.
- If a crash or the disk stops a closed week's reports from being erased, that's tried again every five seconds, and at each start.
- A week holds 100,000 different reports, each any number of times. After that, new kinds are dropped and that's logged.
- An attribute lists at most its 50 largest values and 50 largest families. The rest are merged as rare ones are.
- If `other` would be a small group, the smallest category that can join it does. So every total is published.
- Zero is published. An empty cell is hidden as cover only if no rectangle that would do has fewer empty cells.
- The note on a table counts its hidden cells. That's a number of cells and not of people, so it may be below the minimum crowd.
- A datagram may have 512 bytes, and a reader's line 256.
