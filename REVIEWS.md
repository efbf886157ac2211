# Reviews

## 2027-01-07, after REDATE (46e8bf5)
Two bugs were found. Both need a picture with thousands of acknowledged uses, and many rights of 50 territories each. No wrong clearance, overlapping exclusive, partial commit or leak between customers was found.

**Tried on the built server, and right:**
- 1,440 random steps against a separate plain model of notices, with 900 uses. They had 439 REDATEs, 50 of which cancelled over 200 acknowledgements, and 114 kills.
- 6,000 commits racing 2,000 REDATEs, for a day that every period kept. All were refused.
- Dates from 0000 to 9999, malformed periods and numbers, and tags and captions in several scripts.
- Strangers, and customers who send staff's commands or ask about another's use.
- A line that's cut off or overlong, a half-closed connection, and a second server on the same data through a link.

A full disk wasn't tried.

Below, `day`, `scattered` and `fill_store` are those in test/harness.py. Each case starts on a fresh server whose world is divided into `t0` to `t1998`. To answer is to send NOTICE and then ACK.

### Bug 1: with the store full, a REDATE drops the connection and doesn't move the embargo
Start the server with `STET_MEMORY=67108864`, the 64 MB that README.md asks for.
1. Send `PICTURE n news Leak`, `GRANT n world all 2027-01-01..` and `EMBARGO n {scattered(0)} all 2026-01-01`, which is number 2.
2. Three customers each commit 1,000 uses, `world web {day(i)}..2035-12-31` for i from 0 to 999.
3. Send `REDATE n 2 2031-02-01`, and have all 3,000 uses answered.
4. For i from 0 to 197, send `GRANT n {scattered(39 * (i % 40))} all {day(2 * i)}..` and `EMBARGO n {scattered(39 * (i % 40))} print {day(2 * i + 1)}..`.
5. Fill the store, as `fill_store` does.
6. Send `REDATE n 2 2031-01-01..2031-03-31`.

**The right answer** is `OK 2 overlaps 3,000 uses`, with the embargo moved and the uses pulled. The ticket says that REDATE works when the store is full. NOTES.md's rule 13 says that no number of acknowledgements stops it, and README.md that 64 MB is enough for the largest.

**The program** reset the connection with no reply, and logged `task stopped: Memory`. It did so on four tries, and again after a restart. `RIGHTS n` still showed `2031-02-01..2031-02-01`, so the added days weren't embargoed. With 1,000 answered uses, the same REDATE works.

It also failed in these cases, though those marked * worked after a restart:

| Memory | Answered uses | Pairs in step 4 | New period |
|-|-|-|-|
| 64 MB | 10,000 | 60 | `2031-01-01..2031-03-31` |
| 64 MB * | 10,000 | 60 | `2031-02-01..2031-03-31` |
| 128 MB | 25,000 | 198 | `2031-01-01..2031-03-31` |
| 256 MB * | 25,000 | 198 | `2031-01-01..2031-03-31` |

### Bug 2: after one REDATE, staff's NOTICES keeps running out of time
This needs no limit on memory. P is a picture whose name is 64 `p`s.
1. Add P, and send `GRANT P world all 2026-01-01..` and `EMBARGO P world all 2025-01-01`, which is number 2.
2. Six customers each commit 1,000 uses, `world all 2027-01-01..{day(400 + i)}` for i from 0 to 999. Then four more each commit 1,000, `t0 web 2026-12-31..{day(i)}`.
3. For i from 0 to 195, send `EMBARGO P {scattered(2 * i)} all {day(2 * i + 1)}`. Then send `EMBARGO P world print,web 2027-01-01..` and `EMBARGO P world social,broadcast,outdoor 2027-01-01..`.
4. Have all 10,000 uses answered, which takes some minutes. Staff's `NOTICES` now gets `OK end` in 0.05 s.
5. Send `REDATE P 2 2026-12-31..`, and then `NOTICES`.

**The right answer** is the first 100 of the 4,000 uses that are pulled again, and `OK more`, within a second or two. That's how staff see who hasn't answered. README.md gives at most 1.6 s for a page among 100,000 uses, and only warns that the REDATE itself is slow.

**The program** took 68 s over the REDATE. Staff's `NOTICES` then got `ERR busy` after 30 s on every try, including after a restart and after `REVOKE P 2`. One customer's own `NOTICES`, with no rows, went from under 0.01 s to 12 s.

### For the owner to decide
These were all seen, and could hurt a user. README.md or NOTES.md names most of them.
- **A slow REDATE holds up every write.** With 2,000 answered uses like bug 2's, it took 21 s, and an EMBARGO of another picture waited all that time. With 199 embargoes of one or two territories each, 5,000 uses took 0.3 s.
- **A full store's reserve runs out.** At 64 MB, EMBARGO got `ERR full` after 550 to 1,100 embargoes of 50 territories. In one run it got that straight after a large REDATE and three dropped reads, but four more runs didn't repeat it. Any customer can fill the store.
- **With the store full, a read can drop the connection,** and so lose the selection. Neither file says so. At 64 MB, CHECK and SEARCH did for a picture with 3,000 uses. NOTICE did for a picture with just one use and the rights of bug 1, so its customer couldn't see what was barred.
- **A journal that's cut short can lose a confirmed embargo.** The server started without it, only logged the cut, and gave its number to the next GRANT.
- **Revoking a pulled use before it's answered** gets a plain `OK`, and its customer is never told.
- **A notice whose barred rows are cut short can't be acknowledged,** so it stays on staff's list.
- **A misspelled WANT leaves the earlier terms,** and the next PICK and COMMIT record those. So does a WANT with an unseen byte order mark before it. A no-break space just after the word leaves them too.
- **An EMBARGO that's sent twice is stored twice,** so a REDATE of one leaves the other on the old days.
- **Any customer can take a picture exclusively, with no end,** without approval.

## 2027-01-07, a second look at the same code (4449adb)
Two more bugs were found. Both need a small limit on memory, and a picture with thousands of uses. Bugs 1 and 2 haven't been fixed. Again, no wrong clearance, overlapping exclusive, partial commit or lost write was found.

**Tried on the built server, and right:**
- 6,000 random steps of adding, retagging, granting and paging through searches, against a plain model, with captions such as `OK end`.
- 12 shutdowns while 20 customers raced for exclusives on two pictures. All 3,572 confirmed orders were there whole, in the pages of RIGHTS, and no others.
- 1,000 connections checking, searching and committing at once.
- Writes that the disk refused, by a limit on file size, and recovery once it was lifted. A disk that's really full still wasn't tried.
- The data's folder or files removed or replaced while in use. Writes got `ERR down`.
- 160,000 REDATEs of an unused picture with the store full, through restarts and two rewrites of the journal.
- The longest line, the deepest division, the largest number, a token taken away, and a customer with the same name as one of the staff.

The names and the starting point below are those of the first review. Both cases start the server with `STET_MEMORY=67108864`, the 64 MB that README.md asks for.

### Bug 3: after a REDATE that worked, the picture can't be embargoed once the store is full
This isn't bug 1. The REDATE is sent while there's room, and it's EMBARGO and REVOKE that fail. P is a picture whose name is 64 `p`s.
1. Add P, and send `GRANT P world all 2027-01-01..` and `EMBARGO P world all 2026-01-01`, which are numbers 1 and 2.
2. Seven customers each commit 1,000 uses, `world web 2027-01-01..{day(400 + i)}` for i from 0 to 999.
3. For i from 0 to 24, send `EMBARGO P {scattered(2 * i)} web {day(i)}..`. Have all 7,000 uses answered, which takes four minutes.
4. Send `GRANT P {scattered(i)} all {day(i)}..` for i from 0 to 198, and `EMBARGO P {scattered(i)} print {day(i)}..` for i from 0 to 159.
5. Send `REDATE P 2 2027-01-01..2027-12-31`, which gets `OK 2 overlaps 7,000 uses`.
6. Fill the store, as `fill_store` does.
7. Send `EMBARGO P world all 2027-01-01..`, and then `REVOKE P 1`.

**The right answers** are `OK 7387 overlaps 7,000 uses` and `OK`, as they are if step 5 or step 6 is left out. P has only 186 embargoes. NOTES.md's rules 9 and 13 say that no number of rights or acknowledgements stops either command, even when the store is full.

**The program** reset the connection for each, with no reply, and logged `task stopped: Memory`. Nothing was embargoed, and with the limit lifted, CHECK still called P cleared for `t1 social 2031-01-05`. A retry, a restart and `REVOKE P 2` didn't help, and an embargo of one territory for one day failed too. So did `RIGHTS P 6900`, and the last customer's `NOTICES` and `ORDER`, so that customer couldn't learn that their uses were pulled. Another picture could still be embargoed. At 128 and 256 MB, step 7 worked.

### Bug 4: with the store mostly empty, a much used picture drops the connection of an editor who wants an exclusive
The first review saw reads dropped only when the store was full. Here the data takes 12 MB of the 64.
1. Add the pictures `aare` and `icon`, each with the tag `news` and a grant for `world all 2027-01-01..`.
2. Ten customers each commit 1,000 uses of `icon`, `{scattered(i)} all {day(i)}` for i from 0 to 999.
3. Another sends `WANT world all 2027-01-01.. exclusive` and `PICK icon`, and then `SEARCH news`, `SELECTION`, `CHECK icon` or `COMMIT x`. Or staff send `DEAL icon paper99 world all 2027-01-01..`.

**The right answer** to the search is both pictures and `OK end`, and to the commit `ERR blocked` with its rows, as at 256 MB. SPEC.md says that a commit is recorded or explained, and NOTES.md that a refused one keeps its selection. All of this is within the quotas. NOTES.md only warns that many uses can make a search run out of time, which keeps the connection.

**The program** reset the connection for each of the five, with no reply, so the editor's selection was lost. It did so on a server that had just been restarted. Shared terms, or one territory, were searched and checked rightly, and other clients' writes went on working.

| Uses | 64 MB | 128 MB | 256 MB |
|-|-|-|-|
| 4,000 | none fails | none fails | none fails |
| 6,000 | CHECK, COMMIT and DEAL fail | none fails | none fails |
| 10,000 or 14,000 | all five fail | CHECK, COMMIT and DEAL fail | none fails |

### For the owner to decide
These were all seen, and aren't in the first review's list.
- **Retrying a commit as README.md advises can lead to a second license.** If the retry gets `ERR exists`, its picks stay selected. An editor who then picks another picture and commits under a new name records them again, even exclusive ones. README.md doesn't say to DROP them first.
- **A commit of a much used picture holds up every write.** With bug 4's data and no limit on memory, 100 picks of `icon` kept a REDATE of another picture waiting for 2.3 s. README.md names this.
- **If the data's folder is missing, the server starts empty,** and only logs it. `DATA_THERE=1` is there to prevent that, but README.md doesn't mention it.
- **Revoking a grant gets a plain `OK`,** though it pulls uses. Staff only find out from NOTICES.
- **A customer whose token is taken away can't answer,** so their pulled uses stay on staff's list.
- **An order may be named `acknowledged`.** The row of its cleared use then ends with that word, which README.md gives as the sign of a use that isn't cleared.
- **SHOW gives tags as they're compared, and not as they were typed,** so `Straße` is `strasse` and `ΟΔΟΣ` is `οδοσ`. The limit of 64 bytes applies to that form, so 32 `İ`s are refused.
