# Reviews

## 2027-01-07, after REDATE (46e8bf5)
Two bugs were found. Both need a picture with thousands of acknowledged uses, and many rights of 50 territories each. No wrong clearance, overlapping exclusive, partial commit or leak between customers was found.

**Tried on the built server, and right:**
- 1,440 random steps against a separate plain model of notices, with 900 uses. They had 439 REDATEs, 50 of which cancelled over 200 acknowledgements, and 114 kills.
- 6,000 commits racing 2,000 REDATEs, for a day that every period kept. All were refused.
- Dates from 0000 to 9999, malformed periods and numbers, and tags and captions in several scripts.
- Strangers, and customers who send staff's commands or ask about another's use.
- A line that's cut off or overlong, a half-closed connection, and a second server on the same data through a link.

A full disk wasn't tried.

Below, `day`, `scattered` and `fill_store` are those in test/harness.py. Each case starts on a fresh server whose world is divided into `t0` to `t1998`. To answer is to send NOTICE and then ACK.

### Bug 1: with the store full, a REDATE drops the connection and doesn't move the embargo
Start the server with `STET_MEMORY=67108864`, the 64 MB that README.md asks for.
1. Send `PICTURE n news Leak`, `GRANT n world all 2027-01-01..` and `EMBARGO n {scattered(0)} all 2026-01-01`, which is number 2.
2. Three customers each commit 1,000 uses, `world web {day(i)}..2035-12-31` for i from 0 to 999.
3. Send `REDATE n 2 2031-02-01`, and have all 3,000 uses answered.
4. For i from 0 to 197, send `GRANT n {scattered(39 * (i % 40))} all {day(2 * i)}..` and `EMBARGO n {scattered(39 * (i % 40))} print {day(2 * i + 1)}..`.
5. Fill the store, as `fill_store` does.
6. Send `REDATE n 2 2031-01-01..2031-03-31`.

**The right answer** is `OK 2 overlaps 3,000 uses`, with the embargo moved and the uses pulled. The ticket says that REDATE works when the store is full. NOTES.md's rule 13 says that no number of acknowledgements stops it, and README.md that 64 MB is enough for the largest.

**The program** reset the connection with no reply, and logged `task stopped: Memory`. It did so on four tries, and again after a restart. `RIGHTS n` still showed `2031-02-01..2031-02-01`, so the added days weren't embargoed. With 1,000 answered uses, the same REDATE works.

It also failed in these cases, though those marked * worked after a restart:

| Memory | Answered uses | Pairs in step 4 | New period |
|-|-|-|-|
| 64 MB | 10,000 | 60 | `2031-01-01..2031-03-31` |
| 64 MB * | 10,000 | 60 | `2031-02-01..2031-03-31` |
| 128 MB | 25,000 | 198 | `2031-01-01..2031-03-31` |
| 256 MB * | 25,000 | 198 | `2031-01-01..2031-03-31` |

### Bug 2: after one REDATE, staff's NOTICES keeps running out of time
This needs no limit on memory. P is a picture whose name is 64 `p`s.
1. Add P, and send `GRANT P world all 2026-01-01..` and `EMBARGO P world all 2025-01-01`, which is number 2.
2. Six customers each commit 1,000 uses, `world all 2027-01-01..{day(400 + i)}` for i from 0 to 999. Then four more each commit 1,000, `t0 web 2026-12-31..{day(i)}`.
3. For i from 0 to 195, send `EMBARGO P {scattered(2 * i)} all {day(2 * i + 1)}`. Then send `EMBARGO P world print,web 2027-01-01..` and `EMBARGO P world social,broadcast,outdoor 2027-01-01..`.
4. Have all 10,000 uses answered, which takes some minutes. Staff's `NOTICES` now gets `OK end` in 0.05 s.
5. Send `REDATE P 2 2026-12-31..`, and then `NOTICES`.

**The right answer** is the first 100 of the 4,000 uses that are pulled again, and `OK more`, within a second or two. That's how staff see who hasn't answered. README.md gives at most 1.6 s for a page among 100,000 uses, and only warns that the REDATE itself is slow.

**The program** took 68 s over the REDATE. Staff's `NOTICES` then got `ERR busy` after 30 s on every try, including after a restart and after `REVOKE P 2`. One customer's own `NOTICES`, with no rows, went from under 0.01 s to 12 s.

### For the owner to decide
These were all seen, and could hurt a user. README.md or NOTES.md names most of them.
- **A slow REDATE holds up every write.** With 2,000 answered uses like bug 2's, it took 21 s, and an EMBARGO of another picture waited all that time. With 199 embargoes of one or two territories each, 5,000 uses took 0.3 s.
- **A full store's reserve runs out.** At 64 MB, EMBARGO got `ERR full` after 550 to 1,100 embargoes of 50 territories. In one run it got that straight after a large REDATE and three dropped reads, but four more runs didn't repeat it. Any customer can fill the store.
- **With the store full, a read can drop the connection,** and so lose the selection. Neither file says so. At 64 MB, CHECK and SEARCH did for a picture with 3,000 uses. NOTICE did for a picture with just one use and the rights of bug 1, so its customer couldn't see what was barred.
- **A journal that's cut short can lose a confirmed embargo.** The server started without it, only logged the cut, and gave its number to the next GRANT.
- **Revoking a pulled use before it's answered** gets a plain `OK`, and its customer is never told.
- **A notice whose barred rows are cut short can't be acknowledged,** so it stays on staff's list.
- **A misspelled WANT leaves the earlier terms,** and the next PICK and COMMIT record those. So does a WANT with an unseen byte order mark before it. A no-break space just after the word leaves them too.
- **An EMBARGO that's sent twice is stored twice,** so a REDATE of one leaves the other on the old days.
- **Any customer can take a picture exclusively, with no end,** without approval.
