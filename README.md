# Small Crowd Statistics Guard
This server tells the volunteers behind a privacy messenger which versions and devices they must still support, without publishing anything about a small group of users.

Consenting apps send it one anonymous UDP report a week, with their version, operating system and kind of device. When the week closes, it merges rare values into broader categories, hides small cells, and hides further cells so that the totals don't give those away. Readers then fetch the fixed tables over TCP, or ask which version they can afford to require.

A *crowd* is a group of at least the minimum size, which is 10 unless you change it. A *small* group has some reports, but fewer than that. Identical reports are of one *kind*.

## Try it
A week is only published once it's over, so this example uses made-up reports from four weeks of 2026. In bash, from the top of the project, build the server, save those reports and start it:

    stet build
    stet run sample/weeks.stet
    tmp/main --reports 127.0.0.1:7400 --readers 127.0.0.1:7401 --data tmp/sample &
    sleep 2

It logs a notice about backups, and that it has closed the four weeks. Now define a helper that sends a request and prints the reply:

    ask() (
      exec 3<>/dev/tcp/127.0.0.1/7401
      echo "$1" >&3
      read -r status n <&3
      echo "$status $n"
      if [ "$status" = OK ]; then head -n "$n" <&3; fi
    )

Ask for a week's tables. Here and below, the reply follows the command.

    ask 'GET 2026-W49'
    OK 19
    week: 2026-W49
    minimum crowd: 10
    reports: 324
    merged reports: 11 by app, 0 by os, 0 by device
    mismatched reports: 0

    app/os   android.9  android.14  ios.18  total
    6.other         11           0       0     11
    7.2              *          25       *     68
    7.3              *         135       *    245
    total           44         160     120    324
    hidden: 153 reports, in 4 of 9 cells

    device/os     android.9  android.14  ios.18  total
    phone.arm32          44           0       0     44
    phone.arm64           0         145      80    225
    tablet.arm64          0          15      40     55
    total                44         160     120    324
    hidden: 0 reports, in 0 of 9 cells

Only three reports came from 7.2 on Android 9, so that cell is hidden, along with three others that would give it away. Next, ask for the newest Android that can be required without losing more than 8% of any later week's reports:

    ask 'CUTOFF android 8 2026-W50 2026-W53'
    OK 1
    android.9

This is how an app sends a report. It won't show in any reply until this week closes.

    echo 'crowd1 app=7.3 os=android.14 device=phone.arm64' > /dev/udp/127.0.0.1/7400

When you've finished, stop the server with `kill %1`.

## Running it
    tmp/main --reports 127.0.0.1:7400 --readers 127.0.0.1:7401 --min-crowd 10 --data data

`--min-crowd` and `--data` are optional, and those are their defaults. A week closes a few seconds after Monday 00:00 UTC. One that ended while the server was off closes at the next start.

Keep the data folder private, since it has the open week's true counts. Its files are rewritten after each start, at a clean stop, when a week closes, and at least once an hour. They then show each kind's count in its week, and not when or in what order reports came. The last hour's order can still show. If the disk prevents a rewrite, that's logged, and tried again every five seconds while the server runs.

### Notices at the first start
Stet's storage library logs these, and neither is an error.
- **The data folder has no store.** That's expected the first time, and the server creates an empty one. From then on, set `DATA_THERE=1` in its environment. A mistyped path or an unmounted disk then stops it from starting, where it would otherwise begin again with no weeks.
- **The server doesn't know of any backup.** This comes at every start until you set `BACKUP_SENT`, either to `none` or to the folder where Stet's backup tool leaves its receipts. A backup has risks of its own here, so first read "What it doesn't protect against".

### Stopping, and exit codes
SIGTERM or Ctrl-C saves the waiting reports and stops the server.

| Code | Meaning |
|-|-|
| 0 | It stopped cleanly. Reports that it logged as dropped don't change that. |
| 1 | It stopped with reports that it couldn't save, or a save was in doubt at any time in the run. The log says how many reports that was. This is also the code for any other failure, such as a port that's in use or a socket that fails. |
| 2 | An option or a setting is wrong, or `DATA_THERE` is set and the folder has no store. |
| 3 | Another server is using the data folder. |
| 4 | The saved data is damaged. |

A code above 100 comes from Stet's runtime, after a crash or a write that the stop cut short.

### Memory
Set its limit with `STET_MEMORY`, as in `STET_MEMORY=128M`, or by its container's. Add these up:

| For | Allow |
|-|-|
| Floods of reports, stalled readers, and two full weeks that wait for a disk | 128 MB |
| Each closed week, since they're all kept in memory | Four times its text. So 533 weeks of 64 KB bring the total to 262 MB |
| Each further full week that has to wait for a disk | 24 MB |

With less, it keeps running, but saving and closing wait until there's room, and the log says so. Once more than two weeks are waiting and memory is short, it drops the reports that come, and logs how many. Their week doesn't say that it's incomplete.

## Reports
A report is one datagram like the one above, with its fields in that order. It gets no reply, and anything else is ignored.

| Field | Before the dot | After the dot |
|-|-|-|
| `app` | 0 to 999 | 0 to 999 |
| `os` | `android`, `ios`, `linux`, `macos`, `windows` | 0 to 999 |
| `device` | `phone`, `tablet`, `desktop` | `arm32`, `arm64`, `x86`, `x64` |

Numbers have no leading zeros. To give less detail, send `other` after the dot, as in `os=linux.other`, or as the whole value.

These pairs don't exist, whatever follows the dot. A report with one still counts, as if its device were `other`. A value that is just `other` goes with anything.

| System | Doesn't run on a |
|-|-|
| `android`, `ios` | `desktop` |
| `windows` | `phone` |
| `macos` | `phone` or `tablet` |

## Reading
Anyone who can connect may read. A request is a line, and its reply is `OK n` followed by n lines, or `ERR word`.

| Request | Reply |
|-|-|
| `WEEKS` | The closed weeks, oldest first |
| `GET 2026-W49` | That ISO week's tables, or `ERR unpublished` if it's still open or had no reports |
| `SHARE SELECTION FIRST LAST` | For each week, the least and the most reports that could fit the selection |
| `CUTOFF WHAT PERCENT FIRST LAST` | The newest version that can be required without losing more than PERCENT of any week's reports |

The server closes the connection after `ERR bad-request`, and after `ERR busy` if it has too many.

In a table such as the one under "Try it", `6.other` is every 6.x that isn't listed, and `other` is everything that isn't listed. So a version with no row may still have users. A `*` is a hidden cell, which may be small, large or empty. A week with less than a crowd says only that everything was withheld.

The cell for a pair that doesn't exist always shows `0`, so it's never cover for a small one. Where no cover is found without those cells, the smallest device category that can join `other` does, until there is some. `merged reports` counts those too.

`mismatched reports` is how many of the week's counted reports named a pair that doesn't exist. It goes by what the app sent, however that's merged, so `os=ios.other` with `device=desktop.other` is mismatched, and a value that is just `other` never is. They're all in device `other`. So if that grows and this number grows with it, a release may be misreading its device.

It says `mismatched reports: withheld` if there were some, and their number would give away a small group:
- It's less than a crowd.
- Subtracting it from device `other` would leave a small group, as 12 of 15 would. Columns that can't have a mismatched report, such as Linux's, are left out of that first.
- It would show that a small hidden cell can't be a crowd, or leave a hidden cell with only one value.

A week with none says `withheld` too, if knowing of at least one would leave a hidden cell with only one value, or take away the room for a crowd in a hidden cell or in the rest of device `other`. That goes by the published table alone. So beside just 10 Androids in `other`, `withheld` means 0 to 9. Any other week with none says `0`, including where the table shows that there can be none.

A week holds the first 100,000 kinds of report to arrive, and counts every report of those kinds. Then it drops new kinds. One that's full when it closes has this line after `mismatched reports`, unless it's withheld:

    incomplete: this week was full, so some reports may not have been counted

A closed week never changes, so it keeps the protection that it was closed with. One that an earlier version closed may have no `mismatched reports` line, mean at least one by `withheld`, use a pair that doesn't exist as cover, or be full without saying so. `SHARE` and `CUTOFF` take it as complete unless it says otherwise.

## Deciding what to support
This goes on from "Try it". Can we require Android 10, if we could bear to lose 8% of reports? First ask how many come from anything older:

    ask 'SHARE os<android.10 2026-W50 2026-W53'
    OK 4
    week,reports,least,most,least_percent,most_percent,note
    2026-W50,300,26,50,8.6,16.7,
    2026-W51,,,,,,withheld
    2026-W53,400,20,20,5.0,5.0,

2026-W50 lists 26 reports as `android.9`. It also has 12 in `android.other` and 12 in `other`, and any of those could be older too. So we'd have lost between 8.6% and 16.7% that week, which is too many. Ask what we can require instead:

    ask 'CUTOFF android 8 2026-W50 2026-W53'
    OK 1
    android.9

So we require Android 9 for now, and ask again when more weeks have closed.

These are shares of the reports from consenting apps, and not of all users. Those who don't report may have quite different versions.

Both requests cover the closed weeks from FIRST to LAST inclusive, at most 53 calendar weeks, and leave out open and empty ones alike. They use only the totals that `GET` shows. They're answered one at a time, so in a flood of them each waits its turn, while reports, `WEEKS` and `GET` go ahead.

### SHARE
| A selection is | For example |
|-|-|
| a value | `app=7.3`, `os=android.14`, `device=phone.arm32` |
| a family | `app=7`, `os=android`, `device=tablet` |
| a processor on any device | `device=arm32` |
| the versions older than a value | `app<7.10`, which includes 7.9 and 6.1, or `os<android.10`, which means only Android |

It can't have `other` in it. `least` adds the categories in which every value fits, and `most` those in which any could. Apps may send less detail, so `android.other` could be any Android version, even a listed one. Plain `other` always counts in `most`, and never in `least`. Percentages are of all the week's reports, with the least rounded down and the most up. The note is empty, `incomplete` or `withheld`.

### CUTOFF
WHAT is `app` or a system, such as `android`. PERCENT is from 0 to 100, with one decimal at most, and no sign or leading zeros. It's a share of all reports, and not just that system's.

Withheld weeks are skipped. The candidates are the exact versions that any remaining week lists. One passes if, in every remaining week, `most_percent` for the versions older than it is at most PERCENT. The answer is the first of these that applies:
- `unknown: no figures`, if no week remains
- `unknown: incomplete`, if any says that it's incomplete, since dropped reports could be anything
- the newest candidate that passes
- `none`

A large `other` can make it say `none`, since all of those reports could be from older versions. Above, `other` and `android.other` are 8% of 2026-W50, so the answer for 7.9% is `none`.

## How sure it is
`stet prove --thorough` checks the proofs, and `stet test --thorough --scripts` runs the tests. NOTES.md lists the rules that must always hold.

### Proved
Of each week that this version closes:
- Its figures add up to its own saved reports, each counted once. With less than a crowd it shows none, and otherwise it says that it's incomplete just if it was full.
- Every published count of reports is zero or a crowd, and no row or column has exactly one hidden cell.
- Adding and subtracting a table's rows and columns never fixes a hidden cell's count, or shows that a cell is small. That holds for a reader who knows which pairs don't exist.
- A number on the `mismatched reports` line is the true count. One above zero is checked every time, before it's given, to leave room for a crowd in each small cell, and in a small rest of device `other`.
- Nothing in a table is hidden unless a cell is small, and then only a limited number of cells. Merging and hiding always finish.

Of replies:
- An open week's reports change no reply. `GET` sends a closed week's saved text, and `SHARE` and `CUTOFF` use nothing else.
- Given the totals in that text, the true number of reports that fit is always between `SHARE`'s `least` and `most`. Requiring the version that `CUTOFF` names never loses more than PERCENT of the counted reports, in any week that it used.

Of the saved data:
- A datagram adds at most its own report, and a save counts each report at most once. A save is only tried again if its error says that it had no effect.
- A week that's full never drops a kind that it holds for want of room.
- A week closes only once the server's clock is in a later one. Its reports are then removed, and its text never changes.

### Only tested
- Parsing reports and requests, finding a moment's week, passing on the minimum crowd, listing `WEEKS`, lining up tables, reading their totals back and writing `SHARE`'s lines.
- Which families are listed, which category joins `other`, the order of rows and columns, and that devices are merged one at a time until there's cover.
- That the search for room for a crowd finds it wherever there is some. What it finds is checked on every call, so a slip could only withhold more.
- The rest of the `mismatched reports` line: which columns could have such a report, when it says `withheld`, that the word gives nothing harmful away, and that a number fixes no hidden cell. Small weeks are compared with trying every table.
- The loop that receives, saves and closes: that crashes and disk faults count nothing twice, that refused reports are tried again, and that a week's tally of kinds stays right across a save, so that it drops new ones only when it's full.
- That a stop only exits with 0 if the disk lost none of the waiting reports, and that those are saved even if the socket has failed.
- That a closed week's reports are erased from the files, even after a crash, and so is the order of an open week's.
- That floods of reports or requests, and readers who stall, don't stop the server, change a count or cut off other readers, within the memory above.
- That data and closed weeks from earlier versions still open.

### Where the proofs stop
- They're about a reader who goes by the published numbers and the pairs. One who also reasons from how cells are chosen can sometimes tell that a cell is small.
- They don't say that the least possible is hidden or merged. The limit on hidden cells can be more than a table has. Hiding only tries rectangles with a corner at the cell to be covered, so it can miss other cover, and merge devices instead.
- They don't rule out a panic. Each count is checked again as it's written out, each change to the saved data as it's made, and totals as they're read back. If closing a week panicked or ran out of memory, it and later weeks would stay unpublished, and the log would say so.
- They say nothing of time. The largest week closes in about two seconds, but with a minimum crowd of 1,000, a forged one can take a minute. Readers wait meanwhile, and reports may be lost.
- They assume that memory doesn't run out, that no count overflows, and that the store and the other libraries work as documented. That includes the runtime's word on whether a save that it stopped had any effect.

## What it doesn't protect against
- Forged reports. Someone who sends some can subtract them again, and so see a small group. They can also fill a week with made-up kinds, so that real reports are dropped. The week then says that it's incomplete, but not what's missing.
- Outside knowledge other than the pairs above. A reader who can guess a hidden cell, such as that no x86 phone runs iOS or that `other` is all desktops, may work out others exactly, down to one person. The zeros in the weeks on either side can supply that guess.
- Estimates. The totals put bounds on a hidden cell, and knowing how cells and merges are chosen narrows them, since that's never random. That can leave just one value, rarely with a minimum crowd of 10, and often with 2, which the server accepts without a warning.
- Knowing that a week was small. One that's withheld had at least one report, since an empty week isn't published.
- Knowing that some reports were mismatched. Beside a table where a week with none would say `0`, `withheld` means at least one, and that the number would have given away a small group.
- A wrong clock. If it jumps ahead, the open week is published early and the rest of its reports are dropped. A report that's saved meanwhile stays in the files, unpublished, until that date really comes.
- A stalled or slow disk. Reports that come while a save or a long rewrite waits for it can overflow the socket, and neither the log nor the week says so.
- Backups. A copy of the data folder keeps the open week's true counts, even after that week closes, and perhaps the order of its last hour. A server that's started on the copy publishes that week again, and a reader who has both versions can subtract them. Nor does a rewrite wipe the disk blocks that the files no longer use.
- One stray report costing a lot of detail. One from a rare system can pull a large version into `other`, and so turn `CUTOFF`'s answer into `none`. One from a rare device can do the same to devices, or withhold a mismatched count of thousands.
- Readers who take every slot. In 128 MB there are 256, and newcomers then get `ERR busy`.
- The network. Reports aren't encrypted, and those who carry them can see who sent them.
