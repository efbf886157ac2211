# Photo Rights Clearance Search

A picture search server for a news agency. It works out where, when and how each photograph may be used, and records a customer's whole selection in one transaction, or says which territories, media and days are blocked. If a licensed picture is pulled, its customers get notices to acknowledge. It speaks lines of text over TCP, and keeps captions and rights, not the image files.

    stet build
    export STAFF_TOKENS=desk:desk-token-0123456789
    export CUSTOMER_TOKENS=herald:herald-token-0123456789,globe:globe-token-0123456789
    tmp/main --listen 127.0.0.1:7400 --data data

For real use:
- Use tokens of at least 16 bytes. Make each with `openssl rand -hex 16`.
- The protocol isn't encrypted, so put a TLS tunnel in front of it before other machines connect.
- Keep backups of the data (`stet doc BACKUPS`). If the journal is cut short, the server starts without the later commits, and only logs it. Take one before you upgrade, since earlier releases may refuse the data afterwards. The first start converts their acknowledgements before it listens.
- Give it at least 64 MB of memory. "Memory" below says what that's enough for.

## An example
Connect with `nc 127.0.0.1 7400`, and type what follows each `>`. Staff load the territories, pictures and rights:

    > LOGIN desk-token-0123456789
    OK staff desk
    > DIVIDE world europe,us,elsewhere
    OK
    > DIVIDE europe fr,de,uk,rest-of-europe
    OK
    > PICTURE seine flood,paris The Seine bursts its banks
    OK
    > PICTURE ouse flood,york Sandbags on the Ouse
    OK
    > GRANT seine fr all 2027-01-01..
    OK 1
    > GRANT seine de,uk print,web 2027-01-01..2027-12-31
    OK 2
    > GRANT ouse world all 2027-01-01..
    OK 3
    > DEAL ouse globe uk print 2027-02-15..2027-03-07
    OK 4
    > QUIT
    OK bye

An editor then searches, picks and commits:

    > LOGIN herald-token-0123456789
    OK customer herald
    > WANT fr,uk print 2027-03-01..2027-03-31
    OK fr,uk print 2027-03-01..2027-03-31 shared
    > SEARCH flood
    * ouse partial Sandbags on the Ouse
    * seine cleared The Seine bursts its banks
    OK end
    > PICK seine
    OK 1
    > PICK ouse
    OK 2
    > COMMIT march-issue
    * ouse exclusive uk print 2027-03-01..2027-03-07
    ERR blocked nothing was recorded
    > CHECK ouse
    * ouse exclusive uk print 2027-03-01..2027-03-07
    * ouse open fr print 2027-03-01..2027-03-31
    * ouse open uk print 2027-03-08..2027-03-31
    OK partial
    > DROP ouse
    OK 1
    > WANT fr,uk print 2027-03-08..2027-03-31 exclusive
    OK fr,uk print 2027-03-08..2027-03-31 exclusive
    > PICK ouse
    OK 2
    > COMMIT march-issue
    * 5 seine fr,uk print 2027-03-01..2027-03-31 shared-use herald march-issue
    * 6 ouse fr,uk print 2027-03-08..2027-03-31 exclusive-use herald march-issue
    OK 2
    > QUIT
    OK bye

## A kill, from start to end
Later, staff have to pull that picture in France. They see who hasn't answered:

    > LOGIN desk-token-0123456789
    OK staff desk
    > EMBARGO seine fr all 2027-03-10..
    OK 7 overlaps 1 use
    > NOTICES
    * 5 seine fr,uk print 2027-03-01..2027-03-31 shared-use herald march-issue pulled
    OK end

The server sends nothing unasked, so a customer should ask for their notices regularly. The editor reads this one, and acknowledges it:

    > LOGIN herald-token-0123456789
    OK customer herald
    > NOTICES
    * 5 seine fr,uk print 2027-03-01..2027-03-31 shared-use herald march-issue pulled
    OK end
    > NOTICE seine 5
    * seine embargo fr print 2027-03-10..2027-03-31
    * seine open fr print 2027-03-01..2027-03-09
    * seine open uk print 2027-03-01..2027-03-31
    OK pulled
    > ACK seine 5
    OK

Staff now have no one left to wait for, and may revoke the use:

    > LOGIN desk-token-0123456789
    OK staff desk
    > NOTICES
    OK end
    > RIGHTS seine 2
    * 5 seine fr,uk print 2027-03-01..2027-03-31 shared-use herald march-issue acknowledged
    * 7 seine fr print,web,social,broadcast,outdoor 2027-03-10.. embargo
    OK end
    > REVOKE seine 5
    OK

**Wait for the acknowledgement before you revoke a use.** A revoked use is gone, with its notice, so its customer would never be told.

## The protocol
A request is one line, and the first is `LOGIN token`. A reply is any number of rows that begin with `* `, and then `OK …` or `ERR code message`. src/rejection.stet explains the codes.

A **scope** is three words: territories, media and a period. Lists have commas and no spaces. The media are `print`, `web`, `social`, `broadcast` and `outdoor`, or `all`. A period is `first..last` with both days included, one day, or `first..` with no end.

| Staff | |
|-|-|
| `DIVIDE territory parts` | Divides a territory, starting from `world`. The parts must make up all of it, so include one such as `rest-of-europe`, which can be divided later. |
| `PICTURE picture tags caption` | Adds a picture. `CAPTION`, with the same arguments, corrects one. |
| `GRANT picture scope` | Permits use. This and the next two reply with the right's number. |
| `EMBARGO picture scope` | Forbids use, and says how many recorded uses it overlaps, if any. |
| `REDATE picture number period` | Gives that embargo a new period, and replies as `EMBARGO` does. It keeps its number, territories and media. |
| `DEAL picture customer scope` | Shuts out every other customer. It's refused if one has a use or deal there. |
| `RIGHTS picture [after]` | Lists 100 of its grants, embargoes, deals and uses, after that number. |
| `REVOKE picture number` | Removes any one of those. |

| Customers | |
|-|-|
| `WANT scope [shared\|exclusive]` | Sets the terms for searches, checks and picks from now on. If it's refused, there are none. |
| `SEARCH tags [cleared]` | Lists 20 pictures that have all the tags and are `cleared` or `partial`, or only the cleared ones. After `OK more`, `NEXT` turns the page. |
| `CHECK picture` | Lists what's `open` and what's blocked: `no-grant`, `embargo`, `exclusive` (to someone else) or `in-use` (by someone else, if you want it exclusively). |
| `PICK picture` | Adds it to the selection on the current terms. `DROP picture` removes its picks, and `SELECTION` shows how each pick stands. |
| `COMMIT order` | Records the selection under a name of your choice, or lists what blocks it. |
| `ORDER order` | Lists an order's uses. |
| `ACK picture number` | Acknowledges a pulled use, after its `NOTICE`. It permits nothing. |

| Staff for any use, and customers for their own | |
|-|-|
| `NOTICES [after]` | Lists 100 pulled uses, in order of number across all pictures, after that number. It ends with `OK more` or `OK end`. |
| `NOTICE picture number` | Gives the rows that `CHECK` would on the use's own terms, and then how it stands. |

Anyone who has signed in may send `SHOW picture`, `TERRITORIES` and `QUIT`.

A place, medium and day of a recorded use is **barred** while it's embargoed or no grant covers it. A use with nothing barred is `cleared`. Any other is `pulled`, or `acknowledged` while its customer's acknowledgement stands. In `ORDER`, `RIGHTS` and `NOTICES`, the row of a use that isn't cleared ends with that word. Each later `EMBARGO` that overlaps the use, and each `REVOKE` of a grant that does, cancels its acknowledgement, so the customer is told again.

A `REDATE` leaves an acknowledgement standing, unless it bars a part of the use that wasn't barred just before. Then the use is `pulled` again. It works at the picture's quota of embargoes and when the store is full, and gets `ERR missing` for a number that isn't an embargo of that picture.

`NOTICE` and `ACK` get `ERR missing` for a number that isn't a use of that picture, or is another customer's. Otherwise an `ACK` gets the first of these that fits:
- `ERR missing` if the use is cleared.
- `OK` if it's acknowledged already, so an `ACK` can be sent again after a lost reply.
- `ERR first` unless this connection's last successful `NOTICE` was for this use, and showed as barred all that's barred now. So a notice whose barred rows are cut short, leaving some barred part unshown, can't be acknowledged. One that only lost `open` rows can.
- `OK`, once the acknowledgement is saved.

A `GRANT` for just the same places, media and days as a grant that the picture has now, however they're spelled, stores nothing and replies `OK 7 already granted` with that grant's number, even at the picture's quota. If an earlier release saved it several times, those all stay, and the reply names the lowest. A grant that only overlaps another, or lies inside it, is a right of its own, and so is one that's sent again after it was revoked.

Any refused line whose first word is `WANT`, in any case, leaves the session with no terms. `PICK`, `CHECK`, `SEARCH` and `NEXT` then get `ERR first` until a `WANT` succeeds, after which `NEXT` goes on from the last page shown. Earlier picks keep their terms, and can still be committed. No other mistake cancels the terms. A misspelled first word, such as `WNAT`, doesn't, so a `PICK` that's sent with it is made on the earlier terms.

After `ERR unsure` or a lost reply, a write may or may not have been saved. For a commit, make the same picks and commit again under the same name. If that gets `ERR exists`, `ORDER` shows what was saved, and each pick that the order holds as a use has left the selection. It has to match in picture, places, media, days and exclusivity, however they were spelled, and the use may be pulled. The other picks stay, in order, including one whose use was revoked. Don't go by `ORDER` alone, since it says `ERR missing` while a commit is still under way. For a grant or a `REDATE`, send it again. For an embargo or a deal, look at `RIGHTS`, since one that's sent again is stored again.

## What's proved
The proofs are about the code that works out a parsed request's reply and its change to the data. They assume that the store's tables work as documented. All the rules below share two gaps:
- They say nothing of a request that panics, runs out of time or memory, or can't be saved. So a command that's called accepted here can still be refused when memory is short or the store is full.
- That the server runs that code for each request, saves the change and sends the reply is only tested. For COMMIT and ACK alone, it's also proved that `OK` is never given before the change is saved.

**Clearance**
- CHECK, SELECTION and a search call a picture cleared exactly when every place, medium and day that's wanted is granted, by one grant or several, and nothing restricts it. It's blocked exactly when none is usable.
- A search page has the next pictures that have all the tags and are cleared, or partly cleared if those were asked for. They're in order of name, none is skipped, and it ends with `more` exactly when another is left.
- Checks and pages use the session's current terms, and a pick keeps the terms that it was made on.
- The terms come from the last WANT. One that's refused, for any reason, leaves none, and keeps the selection and the search. No other line changes them. Telling that a line's first word is WANT is only tested.

**Commits**
- COMMIT's reply is `OK` exactly when the order is new, isn't empty, is within the quotas and has every pick cleared. It then adds one use for each pick, on the terms that were picked, and changes no other right or order. One that's refused records nothing.
- A COMMIT under a name that the customer has used gets `ERR exists`, and just the picks that the order holds as uses leave the selection. The rest stay, in order. Any other refusal keeps them all, and `OK` leaves none.
- No command records a use that wasn't cleared, or makes an exclusive use or deal overlap another customer's use or deal.
- No command forgets an order, adds a use to an old one or gives out a right's number again. None alters a right, apart from an embargo's period.

**Explanations**
- All that CHECK or a refused COMMIT reports really is blocked for that reason, or really is open. Nothing is left out unless the reply ends with `more`, and that only happens at the limits in NOTES.md. This is proved of the places, media and days that go into the rows.
- The obstacles to a deal are worked out exactly. That they're what a refused DEAL shows is only tested.

**Notices**
- A use is called cleared exactly when none of it is embargoed and all of it is granted. Any other is called acknowledged if its acknowledgement stands, and otherwise pulled.
- A page of NOTICES has the next pulled uses that the client may see. They're in order of number, none is skipped, and it ends with `more` exactly when another is left.
- NOTICE explains a use as truly and fully as CHECK would on the use's terms. That the two are split into just the same rows is only tested.
- An ACK gets the reply that's listed under "The protocol", going by what the session's last successful NOTICE reported as barred. It acknowledges only that use, only for its own customer, and changes no right or order. No other command acknowledges anything.
- An acknowledgement is cancelled by a new embargo that overlaps the use, by revoking a grant that does, by moving an embargo onto a part of the use that wasn't barred, and by revoking the use. No command cancels one in any other way.
- No command bars more of a use and leaves it acknowledged.
- No step in converting an earlier release's data changes a right, or which uses are acknowledged. That it converts them all is only tested.
- NOTICES, NOTICE and ACK leave the terms, the search and the selection alone.

**Territories and rights**
- After DIVIDE, the parts are apart and make up the whole. No command changes the places that a territory has, and no two undivided territories share one. A valid division is accepted.
- A list of territories stands for just their places, and the names that are found for some places make up just those. That they're the fewest is only tested.
- No command gives a picture a second grant for just the same places, media and days. A GRANT that would is accepted, even at the quota, and changes nothing.
- A new grant, embargo or deal is stored just as it was asked for, and REVOKE removes just the right that was named.
- A valid GRANT or DEAL is accepted within the picture's quota, unless the deal is blocked. Checking that a deal's customer exists is only tested.
- A valid EMBARGO is accepted exactly when the picture has fewer than 200 embargoes, whatever grants, deals and uses it has.
- A REDATE is accepted exactly when the number is an embargo of that picture, even at its quota of embargoes. In one change, that embargo gets just the new period, and keeps its number, territories and media. No other right or order changes.

**Who may do and see what**
- Only a client who is signed in as staff reaches the commands that change pictures, territories and rights, or list a picture's rights. A customer commits and reads orders only under their own name, and an order lists only their own uses.
- A customer's NOTICES lists only their own uses. Their NOTICE or ACK of someone else's use gets the same reply as if there were none.
- No reply to a customer's WANT, SEARCH, NEXT, CHECK, PICK, SELECTION, COMMIT, ORDER, NOTICES, NOTICE, ACK, SHOW or TERRITORIES depends on which other customer has a use or deal, on what their orders are called, or on what they've acknowledged. That includes refusals. The proof is in src/privacy.stet, and covers just those commands. It says nothing of timing or of a full store, and a customer does learn where and when someone is in their way.

The rules that begin "No command" are proved for every change that the server can save, including those of commands that are added later. They aren't checked again at run time, or on data that's loaded.

## What's only tested
- Parsing a line, turning dates into numbers and back, and the wording of an explanation's rows and of a receipt. src/model.tests compares most of that with a plain model, while territories are being divided.
- Sign-in, which decides who a client is, and that the session remembers where a search has got to.
- Which rights count toward the quotas for grants, deals and uses, adding and correcting pictures, DROP, the pages of RIGHTS, and that it and ORDER show how each use stands.
- The number that staff are told for a new right, a repeated grant or a redated embargo, the count of uses that an embargo overlaps, and that a repeated REDATE writes nothing.
- Clients that act at once, and that a confirmed commit survives a crash or a power failure whole, as does a confirmed acknowledgement or REDATE.
- That a change which fails partway, as DIVIDE can, is discarded.
- The time limits, that a refused commit holds up no write, all that "Memory" says, and that data from earlier releases opens. The scripts in test/ and slow/ try those on the built server, apart from the figures that were measured by hand.

The forms of names, tags and captions, and that no scope is empty, are checked at run time. A test tries every character in a tag and in a caption.

## Memory
`STET_MEMORY` sets the limit, which is otherwise the container's or the machine's. The store is full when the data takes three quarters of it. Writes other than `EMBARGO`, `REDATE` and `REVOKE` then get `ERR full`, and with 64 MB a request has under 1 MB to work in.

64 MB is enough for:
- About 48 MB of data. Measured by hand, that's 20,000 pictures with the longest captions, and 81,000 uses of one territory each took 18 MB.
- `EMBARGO`, `REDATE` and `REVOKE`, even when the store is full, however many uses, acknowledgements and earlier `REDATE`s the picture has. If other clients' reads hold the memory that one needs, it waits for up to a minute, which is longer than a read may take.
- `RIGHTS`, `NOTICES` and `ORDER` when the store is full, on a picture with thousands of uses and nearly 400 rights of 50 territories each. `NOTICE`, `CHECK` and `SEARCH` work there too, unless the explanation is far more tangled than a few hundred rows.
- Judging and explaining an exclusive or a deal on a picture that has 10,000 uses of 50 territories each, while the store is mostly empty.

A full store still takes about 1,000 new embargoes of 50 territories each, and then they get `ERR full`. By hand, it took from 700 to 1,200. `REDATE` and `REVOKE` go on working after that.

A picture can always have more uses. If there's too little memory to work out a read, a `COMMIT`, an `ACK` or a `DEAL`, it gets `ERR busy` and changes nothing. The connection keeps its terms, search and selection, so try again later or on narrower terms. Selections take memory too, so `PICK` gets `ERR busy` if they've used up what a full store leaves.

## Speed
All data is in memory. On a four-core machine, a million pictures with a grant each took about 250 MB, and a search that had to judge every one took 5 s. Other clients are served meanwhile.

A page of notices may have to judge every use that its client can see. With 100,000 uses, and three grants and three embargoes on each picture, that took 0.4 s on one picture and 1 s on 100,000. With 50 territories in every use and embargo, it took 0.5 s and up to 1.6 s. slow/many_notices.py tries the last of those, and 100 pictures. One picture was timed by hand.

Writes take turns. A REDATE judges the acknowledged uses that its added days overlap. With 10,000 of them among 200 tangled embargoes, it takes under 0.1 s. The slowest that was timed by hand took 1.9 s, with 81,000. It leaves no work for later requests.

A commit is judged before it takes its turn, so one that's refused there holds up no write. One that passes is judged again in its turn, which usually takes under a millisecond. The slowest that was tried held the other writes up for 17 s, with 100 picks of a picture that had 20,000 uses in 50 territories each.
