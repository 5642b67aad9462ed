# Reviews

## 2027-01-07, of c442413
**No bug found.** The known gaps below were seen, and are for the owner to decide.

### What was tried
All of it was on the built server. Past weeks were saved for it to close as it started.
- 39,000 drawn weeks, with minimum crowds of 2, 3 and 10. A separate reader checked the cells, the totals and the mismatched count against the reports, and rules 1 to 3 in NOTES.md by maximum flow. About 900 of them also had `SHARE` and `CUTOFF` compared with the truth.
- Lifelike weeks of up to a million reports, with crowds of up to 1,000. Each closed in under a second.
- Empty, binary, doubled and oversized datagrams. Requests at and over the line limit, odd years and percentages, ranges that begin at `W53`, and requests sent together before a half-close.
- Floods of millions of datagrams, also beside 256 stalled readers, with a limit of 128 MB. It used at most 86 MB, and stopped cleanly.
- `kill -9` at eight moments around closing a large week. The text was always the same, and a rare report was gone from the files.
- A restart with another crowd, a second server on the same folder or port, a linked folder, and each data file cut short, emptied, changed or removed. It either refused to start or gave the same text.

Not tried: a week that ends or a clock that jumps while the server runs, and a full disk. The project's own tests simulate those.

### For the owner to decide
The minimum crowd is 10 and the app is 7.3, unless it says otherwise.

1. **`mismatched reports: withheld` can show that a hidden cell is small.** Send 3 of `android.14 desktop.x64`, 7 of `android.14 phone.arm64`, 7 of `linux.6 other` and 3 of `linux.6 phone.arm64`. All four device cells are hidden, and every total is 10. `withheld` means that an Android is in `other`, so at most 9 Androids are phones. Rule 3 promises room for a crowd there. Of 9,000 weeks that weren't drawn to provoke this, 1,835 said `withheld`, and 13 cells lost their room. In no drawn week did it fix a small cell's value. With a crowd of 2, it can give an exact count: if `other` has 2, then `withheld` means 1. This is the open question in NOTES.md.
2. **One rare device can withhold a large mismatched count.** 5,000 of `android.14 phone.arm64`, 4,000 of `android.14 desktop.x64` and 1 of `android.14 tablet.x86` give `withheld`. A release that misreads 4,000 devices then looks like one stray report, which is what the line was meant to tell apart. A rounded figure might serve.
3. **One stray report can take away what volunteers came for.** With 5,000 of `android.14` and 3,000 of `android.9`, `CUTOFF android 5` says `android.9`. Add one report from `linux.6`, and all of `android.9` joins `other`, so it says `none`. Likewise, one Windows tablet beside 2,000 Windows desktops, in a week that was otherwise Android and iOS, sent 3,101 of 11,101 reports to device `other`, among them all 300 of `phone.arm32`.
4. **A fair guess can expose one person.** In a week whose Macs and Linux reports are 700 of `macos.15 desktop.arm64`, 900 of `linux.6 desktop.x64` and 1 of `macos.15 desktop.x64`, one of the four hidden cells is Linux on arm64, which is empty. A reader who guesses that gets exactly one Intel Mac.
5. **With a crowd of 2, hiding often hides nothing.** Two apps on two systems, with one report each way, give four stars and totals of 2. Only four 1s give that text. Of 125 such small tables with stars, 33 could have come from only one set of counts. The server accepts `--min-crowd 2` without a warning.
6. **Anyone who can reach the ports can spoil a week.** Ten forged reports beside one real one show as 11. A flood filled the week in five seconds. And with 128 MB, 256 idle readers left a newcomer with `ERR busy`.
7. **A backup keeps an open week's true counts, and can publish that week again.** The log suggests backups at each start, and README.md doesn't mention them. A copy of the folder from before the last report closed the same week with `reports: 100`, where the original said 101. A reader who had both could subtract them.

## 2027-01-07, of ac3fdaf
**Two bugs found.** Both take a week that's full, or nearly so.

### What was tried
This looked where the review above didn't. Reports went over UDP to the built server, whose clock was shifted as it ran, by patching `clock_gettime` in that one process. Disk faults came from `strace -e inject`.
- Midnight on Monday under steady traffic, and the clock set back, to 1970 and to 2099. The ticket's cases 1, 3, 4 and 5, with seven weeks saved in one batch.
- Full, read-only, failing and slow disks, each while saving, closing and stopping. Nothing was counted twice, and closed reports were always erased in the end.
- The data folder removed or replaced while in use, and SIGINT, SIGHUP and SIGQUIT.
- Ten years of weeks with a restart in each, and full weeks that meet each other, stalled readers or a full disk, within 128 MB.

Merging, hiding, `SHARE` and `CUTOFF` were read, but not tried on drawn weeks again.

### Bugs
"The flood" is one `android.14 phone.arm64` report for each app version from 100.0 to 199.999, sent in about half a second, with none lost at the socket. "iPhones" are `7.3 ios.18 phone.arm64`.

1. **With the 128 MB that README.md asks for, a flood across the end of a week kills the server.**
   - **Input:** start with `STET_MEMORY=128M` and an empty folder, at 2027-01-10 23:59:57 UTC. Send 500 iPhones and the flood. Just after midnight, send both again. There are no readers, and the disk is sound.
   - **Right:** it keeps running, and publishes 2027-W01 as incomplete. README.md says that 128 MB is enough, and that a full week just drops new kinds. No sender should be able to stop the server.
   - **Seen:** it logs `task stopped: Memory`, and exits with 101. After a restart, neither week is ever published. A flood repeated from 12 to 14 seconds before midnight killed it three times out of three, though what it had saved by then survived. It lived with 90,000 kinds on each side, or with no limit.
   - **Also with a full disk:** make writes fail with ENOSPC, and fill two weeks in a row. It exits with 101 in the second, and every waiting report is lost. README.md says that they wait in memory, and only stop fitting at three full weeks.
   - **Also within one week:** with 520 large closed weeks (28 MB on disk), one more closed since the start, and 250 readers who each send 200 `GET`s and read nothing, filling a week makes it exit with 101. In another run, with 90,000 kinds, it lived but ran out of memory at each try to close the week. Without the readers, or without the old weeks, all went well.
2. **A flood makes a week drop reports of a kind that it already holds.**
   - **Input:** send 20 iPhones, and wait until they're saved. Then, between one save and the next, send the flood and 500 more iPhones. Let the week close.
   - **Right:** `reports: 100519`, with 520 on iOS. NOTES.md says that a week holds its reports "each any number of times", and both it and README.md say that it's new kinds that are dropped.
   - **Seen:** `reports: 100019`, with 20 on iOS, and `dropped 501 reports` in the log. With six seconds' pause before the 500, the same datagrams give the right answer. The week does say that it's incomplete.

### For the owner to decide
1. **A stalled disk loses reports, and nothing says so.** At 100 reports a second, one sync that took a minute lost 3,027 of 7,000. The log warned of the disk, but not of the loss. At 1,000 a second, syncs of three seconds lost 1,044 of 20,000, with nothing logged. Only a full week is marked incomplete.
2. **Stopping while the disk refuses reports discards them, and exits with 0.** The last line in the log is `couldn't save reports, and will try again`. That lost 20 reports here, but it would be all since the disk began to fail. If the data folder was replaced, the log even suggests a restart.
3. **The weeks on either side can expose one person.** Three weeks each have about 500 of `7.3 android.14` and 300 of `7.2 ios.18`, and the middle one also has one `7.3 ios.18`. The other two show `0` for 7.2 on Android. With that, the middle week's totals of 503 and 502 give exactly one early tester. This is gap 4 above, but the server's own tables supply the guess.
4. **The open week's files show roughly when each report came.** With one report a second for 40 seconds, a rare one could be seen in the fourth of eight saved batches. So someone with the folder or a backup can place it within about five seconds, and match that to a record of network traffic. Rule 7 says that only the attributes are kept.
5. **A report that came while the clock was far ahead stays in the files.** One that was saved in 2099 was still there after the clock was put right and another week had closed. It won't be published or erased until then.
