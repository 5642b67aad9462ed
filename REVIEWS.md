# Reviews

## 2027-01-07, of c442413
**No bug found.** The known gaps below were seen, and are for the owner to decide.

### What was tried
All of it was on the built server. Past weeks were saved for it to close as it started.
- 39,000 drawn weeks, with minimum crowds of 2, 3 and 10. A separate reader checked the cells, the totals and the mismatched count against the reports, and rules 1 to 3 in NOTES.md by maximum flow. About 900 of them also had `SHARE` and `CUTOFF` compared with the truth.
- Lifelike weeks of up to a million reports, with crowds of up to 1,000. Each closed in under a second.
- Empty, binary, doubled and oversized datagrams. Requests at and over the line limit, odd years and percentages, ranges that begin at `W53`, and requests sent together before a half-close.
- Floods of millions of datagrams, also beside 256 stalled readers, with a limit of 128 MB. It used at most 86 MB, and stopped cleanly.
- `kill -9` at eight moments around closing a large week. The text was always the same, and a rare report was gone from the files.
- A restart with another crowd, a second server on the same folder or port, a linked folder, and each data file cut short, emptied, changed or removed. It either refused to start or gave the same text.

Not tried: a week that ends or a clock that jumps while the server runs, and a full disk. The project's own tests simulate those.

### For the owner to decide
The minimum crowd is 10 and the app is 7.3, unless it says otherwise.

1. **`mismatched reports: withheld` can show that a hidden cell is small.** Send 3 of `android.14 desktop.x64`, 7 of `android.14 phone.arm64`, 7 of `linux.6 other` and 3 of `linux.6 phone.arm64`. All four device cells are hidden, and every total is 10. `withheld` means that an Android is in `other`, so at most 9 Androids are phones. Rule 3 promises room for a crowd there. Of 9,000 weeks that weren't drawn to provoke this, 1,835 said `withheld`, and 13 cells lost their room. In no drawn week did it fix a small cell's value. With a crowd of 2, it can give an exact count: if `other` has 2, then `withheld` means 1. This is the open question in NOTES.md.
2. **One rare device can withhold a large mismatched count.** 5,000 of `android.14 phone.arm64`, 4,000 of `android.14 desktop.x64` and 1 of `android.14 tablet.x86` give `withheld`. A release that misreads 4,000 devices then looks like one stray report, which is what the line was meant to tell apart. A rounded figure might serve.
3. **One stray report can take away what volunteers came for.** With 5,000 of `android.14` and 3,000 of `android.9`, `CUTOFF android 5` says `android.9`. Add one report from `linux.6`, and all of `android.9` joins `other`, so it says `none`. Likewise, one Windows tablet beside 2,000 Windows desktops, in a week that was otherwise Android and iOS, sent 3,101 of 11,101 reports to device `other`, among them all 300 of `phone.arm32`.
4. **A fair guess can expose one person.** In a week whose Macs and Linux reports are 700 of `macos.15 desktop.arm64`, 900 of `linux.6 desktop.x64` and 1 of `macos.15 desktop.x64`, one of the four hidden cells is Linux on arm64, which is empty. A reader who guesses that gets exactly one Intel Mac.
5. **With a crowd of 2, hiding often hides nothing.** Two apps on two systems, with one report each way, give four stars and totals of 2. Only four 1s give that text. Of 125 such small tables with stars, 33 could have come from only one set of counts. The server accepts `--min-crowd 2` without a warning.
6. **Anyone who can reach the ports can spoil a week.** Ten forged reports beside one real one show as 11. A flood filled the week in five seconds. And with 128 MB, 256 idle readers left a newcomer with `ERR busy`.
7. **A backup keeps an open week's true counts, and can publish that week again.** The log suggests backups at each start, and README.md doesn't mention them. A copy of the folder from before the last report closed the same week with `reports: 100`, where the original said 101. A reader who had both could subtract them.
