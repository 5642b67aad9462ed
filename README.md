# Small Crowd Statistics Guard
Apps send one anonymous UDP report a week, with their version, operating system and kind of device. When the week closes, this server merges rare values into broader categories, hides small cells, and hides further cells so that the totals don't give those away. Readers fetch the fixed tables over TCP, or ask what they mean for the versions that must still be supported.

## Running it
    stet build
    tmp/main --reports 127.0.0.1:7400 --readers 127.0.0.1:7401 --min-crowd 10 --data data

`--min-crowd` and `--data` are optional, and those are their defaults. Then, in bash:

    echo 'crowd1 app=7.3 os=android.14 device=phone.arm64' > /dev/udp/127.0.0.1/7400
    exec 3<>/dev/tcp/127.0.0.1/7401; echo WEEKS >&3; head -1 <&3

That prints `OK 0` until the first week closes, a few seconds after Monday 00:00 UTC. A week that ended while the server was off closes at the next start.

Keep the data folder private, since it has the open week's true counts. Its files are rewritten after each start, at a clean stop, when a week closes, and at least once an hour. They then show each kind's count in its week, and not when or in what order reports came. The last hour's order can still show. If the disk prevents a rewrite, that's logged, and tried again every five seconds while the server runs.

SIGTERM or Ctrl-C saves the waiting reports and stops the server. If it stops with reports that it couldn't save, or can't be sure that it saved, it logs how many and exits with 1. A save that was in doubt at any time in the run counts for that, and reports that were logged as dropped don't.

### Memory
Set its limit with `STET_MEMORY`, as in `STET_MEMORY=128M`, or by its container's. Add these up:

| For | Allow |
|-|-|
| Floods of reports, stalled readers, and two full weeks that wait for a disk | 128 MB |
| Each closed week, since they're all kept in memory | Four times its text. So 533 weeks of 64 KB bring the total to 262 MB |
| Each further full week that has to wait for a disk | 24 MB |

With less, it keeps running, but saving and closing wait until there's room, and the log says so. Once more than two weeks are waiting and memory is short, it drops the reports that come, and logs how many. Their week doesn't say that it's incomplete.

## Reports
A report is one datagram like the one above, with its fields in that order. It gets no reply, and anything else is ignored.

| Field | Before the dot | After the dot |
|-|-|-|
| `app` | 0 to 999 | 0 to 999 |
| `os` | `android`, `ios`, `linux`, `macos`, `windows` | 0 to 999 |
| `device` | `phone`, `tablet`, `desktop` | `arm32`, `arm64`, `x86`, `x64` |

Numbers have no leading zeros. To give less detail, send `other` after the dot, as in `os=linux.other`, or as the whole value.

These pairs don't exist, whatever follows the dot. A report with one still counts, as if its device were `other`. A value that is just `other` goes with anything.

| System | Doesn't run on a |
|-|-|
| `android`, `ios` | `desktop` |
| `windows` | `phone` |
| `macos` | `phone` or `tablet` |

## Reading
Anyone who can connect may read. A request is a line, and its reply is `OK n` followed by n lines, or `ERR word`.

| Request | Reply |
|-|-|
| `WEEKS` | The closed weeks, oldest first |
| `GET 2027-W01` | That ISO week's tables, or `ERR unpublished` if it's still open or had no reports |
| `SHARE SELECTION FIRST LAST` | For each week, the least and the most reports that could fit the selection |
| `CUTOFF WHAT PERCENT FIRST LAST` | The newest version that can be required without losing more than PERCENT of any week's reports |

The server closes the connection after `ERR bad-request`, and after `ERR busy` if it has too many. A week looks like this:

    week: 2027-W01
    minimum crowd: 10
    reports: 324
    merged reports: 11 by app, 0 by os, 0 by device
    mismatched reports: 0

    app/os   android.9  android.14  ios.18  total
    6.other         11           0       0     11
    7.2              *          25       *     68
    7.3              *         135       *    245
    total           44         160     120    324
    hidden: 153 reports, in 4 of 9 cells

    device/os     android.9  android.14  ios.18  total
    phone.arm32          44           0       0     44
    phone.arm64           0         145      80    225
    tablet.arm64          0          15      40     55
    total                44         160     120    324
    hidden: 0 reports, in 0 of 9 cells

`6.other` is every 6.x that isn't listed, and `other` is everything that isn't listed. So a version with no row may still have users. A `*` is a hidden cell, which may be small, large or empty. A week with less than a crowd says only that everything was withheld.

The cell for a pair that doesn't exist always shows `0`, so it's never cover for a small one. Where no cover is found without those cells, the smallest device category that can join `other` does, until there is some. `merged reports` counts those too.

`mismatched reports` is how many of the week's counted reports named a pair that doesn't exist. It goes by what the app sent, however that's merged, so `os=ios.other` with `device=desktop.other` is mismatched, and a value that is just `other` never is. They're all in device `other`. So if that grows and this number grows with it, a release may be misreading its device.

It says `mismatched reports: withheld` if there were some, and their number would give away a small group:
- It's less than a crowd.
- Subtracting it from device `other` would leave a small group, as 12 of 15 would. Columns that can't have a mismatched report, such as Linux's, are left out of that first.
- It would show that a small hidden cell can't be a crowd, or leave a hidden cell with only one value.

A week with none says `withheld` too, if knowing of at least one would leave a hidden cell with only one value, or take away the room for a crowd in a hidden cell or in the rest of device `other`. That goes by the published table alone. So beside just 10 Androids in `other`, `withheld` means 0 to 9. Any other week with none says `0`, including where the table shows that there can be none.

A week holds the first 100,000 different reports to arrive, and counts every one of those. Then it drops new kinds. One that's full when it closes has this line after `mismatched reports`, unless it's withheld:

    incomplete: this week was full, so some reports may not have been counted

A closed week never changes, so it keeps the protection that it was closed with. One that an earlier version closed may have no `mismatched reports` line, mean at least one by `withheld`, use a pair that doesn't exist as cover, or be full without saying so. `SHARE` and `CUTOFF` take it as complete unless it says otherwise.

## Deciding what to support
Can we require Android 10, if we could bear to lose 8% of reports? First ask how many come from anything older:

    exec 3<>/dev/tcp/127.0.0.1/7401
    ask() { echo "$1" >&3; read -r status n <&3; echo "$status $n"; [ "$status" = OK ] && head -n "$n" <&3; }

    ask 'SHARE os<android.10 2026-W50 2026-W53'
    OK 4
    week,reports,least,most,least_percent,most_percent,note
    2026-W50,300,26,50,8.6,16.7,
    2026-W51,,,,,,withheld
    2026-W53,400,20,20,5.0,5.0,

2026-W50 lists 26 reports as `android.9`. It also has 12 in `android.other` and 12 in `other`, and any of those could be older too. So we'd have lost between 8.6% and 16.7% that week, which is too many. Ask what we can require instead:

    ask 'CUTOFF android 8 2026-W50 2026-W53'
    OK 1
    android.9

So we require Android 9 for now, and ask again when more weeks have closed.

These are shares of the reports from consenting apps, and not of all users. Those who don't report may have quite different versions.

Both requests cover the closed weeks from FIRST to LAST inclusive, at most 53 calendar weeks, and leave out open and empty ones alike. They use only the totals that `GET` shows. They're answered one at a time, so in a flood of them each waits its turn, while reports, `WEEKS` and `GET` go ahead.

### SHARE
| A selection is | For example |
|-|-|
| a value | `app=7.3`, `os=android.14`, `device=phone.arm32` |
| a family | `app=7`, `os=android`, `device=tablet` |
| a processor on any device | `device=arm32` |
| the versions older than a value | `app<7.10`, which includes 7.9 and 6.1, or `os<android.10`, which means only Android |

It can't have `other` in it. `least` adds the categories in which every value fits, and `most` those in which any could. Apps may send less detail, so `android.other` could be any Android version, even a listed one. Plain `other` always counts in `most`, and never in `least`. Percentages are of all the week's reports, with the least rounded down and the most up. The note is empty, `incomplete` or `withheld`.

### CUTOFF
WHAT is `app` or a system, such as `android`. PERCENT is from 0 to 100, with one decimal at most, and no sign or leading zeros. It's a share of all reports, and not just that system's.

Withheld weeks are skipped. The candidates are the exact versions that any remaining week lists. One passes if, in every remaining week, `most_percent` for the versions older than it is at most PERCENT. The answer is the first of these that applies:
- `unknown: no figures`, if no week remains
- `unknown: incomplete`, if any says that it's incomplete, since dropped reports could be anything
- the newest candidate that passes
- `none`

A large `other` can make it say `none`, since all of those reports could be from older versions. Above, `other` and `android.other` are 8% of 2026-W50, so the answer for 7.9% is `none`.

## How sure it is
### Proved
**Of every week that this version closes:**
- Its text is made from its own saved reports, each counted once. It has the heading, the summary and the two tables, and nothing else. With less than a crowd, it says only that everything was withheld.
- Otherwise it has the `incomplete` line if it was full, and only then.
- Each cell that's shown, each total, and the `reports` and `merged reports` lines are those reports added up, with the device of a pair that doesn't exist counted as `other`. The `hidden` line agrees with the table above it.
- Every count of reports is zero or a crowd, including the totals and the notes.
- No row or column has exactly one hidden cell, and its total less the cells that are shown is zero or a crowd.
- The totals never fix a hidden cell's count. Cells are hidden four at a time, at the corners of a rectangle, where other counts would give the same totals.
- Each small cell has room for a crowd: some table with a crowd there has the same totals and shows the same cells. So no adding and subtracting of a table's rows and columns shows that a cell, or a group of cells, is small.
- The cell for a pair that doesn't exist shows `0`. So all of that holds for a reader who knows the pairs.
- Merging and hiding never give up or go on for ever. At worst, every device is merged into `other`.

**Of the `mismatched reports` line:**
- A number there is the true count, and is zero or a crowd. Which weeks with none say `withheld` is only tested.
- A number above zero is checked against the device table every time, before it's given. Each small cell must still have room for a crowd, and each hidden cell that's empty must have room for a report.
- The same check covers the rest of device `other`, once the number is subtracted: if that's small, it must have room for a crowd. Only the columns that could have a mismatched report count toward that rest. Picking those columns is only tested.
- If the device table hides nothing, a number above zero is given unless it, or that rest, is a small group.

**Of how much is withheld:**
- Nothing in a table is hidden unless one of its cells is small.
- Hiding first covers each small cell, and each row or column whose hidden cells add up to a small group. After that, it only adds a rectangle for a small cell in which its search finds no room for a crowd.
- Each rectangle is the cheapest that will do for its cell: the fewest empty cells, then the fewest cells lost, then the fewest reports. To cover a row or a column, it starts from the smallest cell that has reports and can still be hidden.
- A table has at most four hidden cells for each of these:
  - a small cell
  - a report that a small cell lacks to be a crowd
  - a row or a column with several cells below a crowd, which add up to a small group
- Of an attribute's values that are crowds, at most one is merged, unless there are more than 50. Only devices are merged beyond that, and only if hiding found no cover.

**Of replies:**
- Counting reports in an open week changes no reply to any request.
- `GET` sends a closed week's saved text as it is, and `ERR unpublished` for any other week.

**Of `SHARE` and `CUTOFF`,** given the totals that are read back from a week's text. Reading them is only tested.
- They use just the closed weeks in the range, oldest first, and nothing of those but the text that `GET` sends.
- `least` and `most` add exactly the categories described above, and their percentages are rounded down and up, by less than a tenth.
- Whatever the apps in each category really had, the number of reports that fit a selection is never below `least` or above `most`.
- `CUTOFF` gives the first answer in its list that applies. Requiring the version that it names never loses more than PERCENT of the counted reports, in any week that it used.

**Of counting:**
- A datagram adds at most its own report to the batch that's waiting to be saved.
- Saving a batch counts each of its reports at most once, and only leaves one out if its week is closed or full.
- A kind that a week holds, whether saved or waiting, is never dropped for want of room in the week. A new kind is only dropped for that if those two make 100,000, given a right tally of them. That the tally stays right across a save is only tested.
- Counting more reports never stops a week from being full.
- Reports are kept for another try only if their save failed with an error that says it had no effect. A save that runs out of memory says so if the runtime does, which isn't proved.

**Of every change to the saved data,** and checked again as it's made:
- A closed week is never changed or removed.
- A week is closed only once the server's clock is in a later one.
- A closed week's reports are removed. That they're also erased from the files is only tested, and a backup keeps them.

### Where the proofs stop
- What they say of hidden cells is for a reader who goes by the published numbers and the pairs. That `mismatched reports: withheld` adds nothing harmful is only tested. A reader who also reasons from how cells are chosen can sometimes tell that a cell is small. See "What it doesn't protect against".
- They don't rule out a panic while a week closes. "Checked as it runs" says what would happen then.
- They reach the words on each line of a table. Lining those up is a library's job, and is only tested.
- They start from a parsed report or request, the week that a moment is in, and the minimum crowd that's passed in. Working those out is only tested.
- They don't say that the fewest possible cells are hidden. In a table with many small cells, the limit on their number can be more than it has.
- They don't say that devices are merged only if no cover exists. Hiding only tries rectangles that have the cell to be covered as a corner, so it can miss a longer way round.
- They say nothing of how long a reply takes. The largest week closes in about two seconds. With a minimum crowd of 1,000, a forged one can take a minute. Readers wait meanwhile, and reports may be lost.
- They assume that the store and the other libraries work as documented, that memory doesn't run out, and that no count overflows.

### Checked as it runs
Each count of reports is tested once more as it's written out, though that's proved never to fail. If it did, or closing a week panicked or ran out of memory, that week and later ones would stay unpublished, and the log would say so.

### Only tested
- Which families are listed, which category joins `other`, and the order of rows and columns.
- That devices join `other` one category at a time, and stop as soon as there's cover.
- That the search for room for a crowd finds it wherever there is some. What it finds is checked on every call, so a wrong answer could only hide or merge more.
- That the number of mismatched reports leaves no hidden crowd with only one value, and that beside hidden cells it's withheld only where it has to be. Both are compared with trying every table, in small weeks.
- That `withheld` leaves each small group its room for a crowd, and no hidden cell with only one value, and that a zero is withheld just where that takes it. Those are compared with trying every table too.
- That data from the version before that line opens, with its closed weeks unchanged.
- That `WEEKS` lists every closed week.
- Reading totals back from a week's text, including one that the first version closed, and writing out `SHARE`'s lines. That the totals add up to the week's reports is checked on every call.
- That a flood of `SHARE` and `CUTOFF`, from 2,000 readers over 53 of the largest weeks, loses no reports and cuts off nobody.
- The loop that receives reports, saves them and closes weeks, including that refused reports are tried again, and that crashes and disk faults count nothing twice.
- That a stop only exits with 0 if the disk lost none of the waiting reports.
- That floods don't stop the server or change a count, within the memory above, beside a full disk, stalled readers and ten years of weeks.
- That a closed week's reports are erased from the files, even after a crash, and that the order of an open week's is.
- That readers who stall or flood the server don't cut off others, or keep them waiting. They can still take every slot, and then newcomers get `ERR busy`.

## What it doesn't protect against
- Forged reports. Someone who sends some can subtract them again, and so see a small group. They can also fill a week with made-up kinds, so that real reports are dropped. The week then says that it's incomplete, but not what's missing.
- Outside knowledge other than the pairs above. A reader who can guess a hidden cell, such as that no x86 phone runs iOS or that `other` is all desktops, may work out others exactly, down to one person. The zeros in the weeks on either side can supply that guess.
- Estimates. The totals put bounds on a hidden cell, and knowing how cells and merges are chosen narrows them, since that's never random. That can leave just one value, rarely with a minimum crowd of 10, and often with 2, which the server accepts without a warning.
- Knowing that a week was small. One that's withheld had at least one report, since an empty week isn't published.
- Knowing that some reports were mismatched. Beside a table where a week with none would say `0`, `withheld` means at least one, and that the number would have given away a small group.
- A wrong clock. If it jumps ahead, the open week is published early and the rest of its reports are dropped. A report that's saved meanwhile stays in the files, unpublished, until that date really comes.
- A stalled or slow disk. Reports that come while a save or a long rewrite waits for it can overflow the socket, and neither the log nor the week says so.
- Backups. A copy of the data folder keeps the open week's true counts, and perhaps the order of its last hour. A server that's started on the copy publishes that week again, and a reader who has both versions can subtract them. Nor does a rewrite wipe the disk blocks that the files no longer use.
- One stray report costing a lot of detail. One from a rare system can pull a large version into `other`, and so turn `CUTOFF`'s answer into `none`. One from a rare device can do the same to devices, or withhold a mismatched count of thousands.
- The network. Reports aren't encrypted, and those who carry them can see who sent them.
