# Small Crowd Statistics Guard
Apps send one anonymous UDP report a week, with their version, operating system and kind of device. When the week closes, this server merges rare values into broader categories, hides small cells, and hides further cells so that the totals don't give those away. Readers fetch the fixed tables over TCP.

## Running it
    stet build
    tmp/main --reports 127.0.0.1:7400 --readers 127.0.0.1:7401 --min-crowd 10 --data data

`--min-crowd` and `--data` are optional, and those are their defaults. Then, in bash:

    echo 'crowd1 app=7.3 os=android.14 device=phone.arm64' > /dev/udp/127.0.0.1/7400
    exec 3<>/dev/tcp/127.0.0.1/7401; echo WEEKS >&3; head -1 <&3

That prints `OK 0` until the first week closes, a few seconds after Monday 00:00 UTC. Keep the data folder private, since it has the open week's true counts.

## Reports
A report is one datagram like the one above, with its fields in that order. It gets no reply, and anything else is ignored.

| Field | Before the dot | After the dot |
|-|-|-|
| `app` | 0 to 999 | 0 to 999 |
| `os` | `android`, `ios`, `linux`, `macos`, `windows` | 0 to 999 |
| `device` | `phone`, `tablet`, `desktop` | `arm32`, `arm64`, `x86`, `x64` |

Numbers have no leading zeros. To give less detail, send `other` after the dot, as in `os=linux.other`, or as the whole value.

## Reading
Anyone who can connect may read. A request is a line, and its reply is `OK n` followed by n lines, or `ERR word`.

| Request | Reply |
|-|-|
| `WEEKS` | The closed weeks, oldest first |
| `GET 2027-W01` | That ISO week's tables, or `ERR unpublished` if it's still open or had no reports |

The server closes the connection after `ERR bad-request`, and after `ERR busy` if it has too many. A week looks like this:

    week: 2027-W01
    minimum crowd: 10
    reports: 324
    merged reports: 11 by app, 0 by os, 0 by device

    app/os   android.9  android.14  ios.18  total
    6.other         11           0       0     11
    7.2              *          25       *     68
    7.3              *         135       *    245
    total           44         160     120    324
    hidden: 153 reports, in 4 of 9 cells

    device/os     android.9  android.14  ios.18  total
    phone.arm32          44           0       0     44
    phone.arm64           0         145      80    225
    tablet.arm64          0          15      40     55
    total                44         160     120    324
    hidden: 0 reports, in 0 of 9 cells

`6.other` is every 6.x that isn't listed, and `other` is everything that isn't listed. So a version with no row may still have users. A `*` is a hidden cell, which may be small, large or empty. A week with less than a crowd says only that everything was withheld.

## How sure it is
**Proved,** of any table that comes out of the hiding step:
- A cell that's shown has its true count, which is zero or a crowd.
- No row or column has exactly one hidden cell.
- A row's or a column's total, less the cells that are shown, is zero or a crowd.
- Each hidden cell is a corner of a hidden rectangle with reports at both ends of a diagonal, so other counts would give the same totals.
- Nothing is hidden unless some cell is small.

**Proved,** of every change to the saved data, and checked again as it's made:
- A closed week is never changed or removed.
- A week is closed only once the server's clock is in a later one. Finding a moment's week is only tested.
- The stored tables hold no raw counts for a closed week. Erasing them from the files is only tested.

**Checked as it runs:** each count of reports, including the totals and the notes, is zero or a crowd as it's written out. If one weren't, that week and later ones would stay unpublished, and the log would say so.

**Only tested:** parsing, merging, adding reports up into tables, that hiding always finds its cells, laying out the text, that readers get nothing but closed weeks, and that crashes and disk faults count nothing twice. The largest possible week closes in about two seconds, and readers wait meanwhile.

## What it doesn't protect against
- Forged reports. Someone who sends some can subtract them again, and so see a small group.
- Outside knowledge. A reader who can guess a hidden cell, such as that no phone runs Windows, or who compares similar weeks, may work out others.
- Estimates. The totals put bounds on a hidden cell, and knowing how cells are chosen narrows them. With a very small minimum crowd, that can leave just one value.
- The network. Reports aren't encrypted, and those who carry them can see who sent them.
