# Photo Rights Clearance Search

This server tells a news agency's customers which photographs they may use, where, in which media and on which days. The agency's staff record each picture's grants, embargoes and exclusive deals. A customer's photo editor then searches by tag, picks some pictures and commits them as one order. The server records the whole order, or says which territories, media and days are blocked. If a picture is pulled later, the customers who use it get notices to acknowledge.

It speaks lines of text over TCP. It keeps captions and rights, and not the image files.

## Clearing a selection
Build the server, and start it with a token for each member of staff and each customer. The example expects that there's no `data` folder yet.

    stet build
    export STAFF_TOKENS=desk:desk-token-0123456789
    export CUSTOMER_TOKENS=herald:herald-token-0123456789,globe:globe-token-0123456789
    tmp/main --listen 127.0.0.1:7400 --data data

Each block below is one connection. In another terminal, open it with `nc 127.0.0.1 7400`, and type what follows each `>`. First, staff load the territories, pictures and rights:

    > LOGIN desk-token-0123456789
    OK staff desk
    > DIVIDE world europe,us,elsewhere
    OK
    > DIVIDE europe fr,de,uk,rest-of-europe
    OK
    > PICTURE seine flood,paris The Seine bursts its banks
    OK
    > PICTURE ouse flood,york Sandbags on the Ouse
    OK
    > GRANT seine fr all 2027-01-01..
    OK 1
    > GRANT seine de,uk print,web 2027-01-01..2027-12-31
    OK 2
    > GRANT ouse world all 2027-01-01..
    OK 3
    > DEAL ouse globe uk print 2027-02-15..2027-03-07
    OK 4
    > QUIT
    OK bye

An editor then searches, picks and commits:

    > LOGIN herald-token-0123456789
    OK customer herald
    > WANT fr,uk print 2027-03-01..2027-03-31
    OK fr,uk print 2027-03-01..2027-03-31 shared
    > SEARCH flood
    * ouse partial Sandbags on the Ouse
    * seine cleared The Seine bursts its banks
    OK end
    > PICK seine
    OK 1
    > PICK ouse
    OK 2
    > COMMIT march-issue
    * ouse exclusive uk print 2027-03-01..2027-03-07
    ERR blocked nothing was recorded
    > CHECK ouse
    * ouse exclusive uk print 2027-03-01..2027-03-07
    * ouse open fr print 2027-03-01..2027-03-31
    * ouse open uk print 2027-03-08..2027-03-31
    OK partial
    > DROP ouse
    OK 1
    > WANT fr,uk print 2027-03-08..2027-03-31 exclusive
    OK fr,uk print 2027-03-08..2027-03-31 exclusive
    > PICK ouse
    OK 2
    > COMMIT march-issue
    * 5 seine fr,uk print 2027-03-01..2027-03-31 shared-use herald march-issue
    * 6 ouse fr,uk print 2027-03-08..2027-03-31 exclusive-use herald march-issue
    OK 2
    > QUIT
    OK bye

## Pulling a picture
Later, staff have to pull that picture in France. They see who hasn't answered:

    > LOGIN desk-token-0123456789
    OK staff desk
    > EMBARGO seine fr all 2027-03-10..
    OK 7 overlaps 1 use
    > NOTICES
    * 5 seine fr,uk print 2027-03-01..2027-03-31 shared-use herald march-issue pulled
    OK end
    > QUIT
    OK bye

The server sends nothing unasked, so a customer should ask for their notices regularly. The editor reads this one, and acknowledges it:

    > LOGIN herald-token-0123456789
    OK customer herald
    > NOTICES
    * 5 seine fr,uk print 2027-03-01..2027-03-31 shared-use herald march-issue pulled
    OK end
    > NOTICE seine 5
    * seine embargo fr print 2027-03-10..2027-03-31
    * seine open fr print 2027-03-01..2027-03-09
    * seine open uk print 2027-03-01..2027-03-31
    OK pulled
    > ACK seine 5
    OK
    > QUIT
    OK bye

Staff now have no one left to wait for, and may revoke the use:

    > LOGIN desk-token-0123456789
    OK staff desk
    > NOTICES
    OK end
    > RIGHTS seine 2
    * 5 seine fr,uk print 2027-03-01..2027-03-31 shared-use herald march-issue acknowledged
    * 7 seine fr print,web,social,broadcast,outdoor 2027-03-10.. embargo
    OK end
    > REVOKE seine 5
    OK
    > QUIT
    OK bye

**Wait for the acknowledgement before you revoke a use.** A revoked use is gone, with its notice, so its customer would never be told.

## What's proved, and what's only tested
These promises are proved of the code that works out each reply and each change to the data:
- A picture is called cleared, and a use of it is recorded, only if every place, medium and day that's wanted is granted, and nothing restricts it.
- An exclusive use or deal never overlaps another customer's use or deal.
- A commit records the whole selection or none of it, and no order is recorded twice.
- What CHECK or a refused COMMIT reports as blocked really is. Nothing is left out unless the reply says so.
- A pulled use is among its customer's notices until they acknowledge it, and it's there again if more of it is barred.
- Only staff change pictures, territories, grants, embargoes and deals, and a customer's replies don't tell them who else uses a picture.

The code around that is only tested. That includes reading a request, signing in, wording the rows, and saving a change so that it survives a crash. So are clients that act at once, the time limits, and all that happens when memory is short. [The proofs in detail](#the-proofs-in-detail) says just where each proof stops.

To check it all, run `stet prove --thorough` and `stet test --thorough --scripts`. The longer scripts in slow/ are run by hand, and each says how.

## The protocol
A request is one line, and the first is `LOGIN token`. A reply is any number of rows that begin with `* `, and then `OK …` or `ERR code message`. src/rejection.stet explains the codes.

A **scope** is three words: territories, media and a period. Lists have commas and no spaces. The media are `print`, `web`, `social`, `broadcast` and `outdoor`, or `all`. A period is `first..last` with both days included, one day, or `first..` with no end.

| Staff | |
|-|-|
| `DIVIDE territory parts` | Divides a territory, starting from `world`. The parts must make up all of it, so include one such as `rest-of-europe`, which can be divided later. |
| `PICTURE picture tags caption` | Adds a picture. `CAPTION`, with the same arguments, corrects one. |
| `GRANT picture scope` | Permits use. This and the next two reply with the right's number. |
| `EMBARGO picture scope` | Forbids use, and says how many recorded uses it overlaps, if any. |
| `REDATE picture number period` | Gives that embargo a new period, and replies as `EMBARGO` does. It keeps its number, territories and media. It works at the picture's quota of embargoes, and gets `ERR missing` for a number that isn't an embargo of that picture. |
| `DEAL picture customer scope` | Shuts out every other customer. It's refused if one has a use or deal there. |
| `RIGHTS picture [after]` | Lists 100 of its grants, embargoes, deals and uses, after that number. |
| `REVOKE picture number` | Removes any one of those. |

| Customers | |
|-|-|
| `WANT scope [shared\|exclusive]` | Sets the terms for searches, checks and picks from now on. If it's refused, there are none. |
| `SEARCH tags [cleared]` | Lists 20 pictures that have all the tags and are `cleared` or `partial`, or only the cleared ones. After `OK more`, `NEXT` turns the page. |
| `CHECK picture` | Lists what's `open` and what's blocked: `no-grant`, `embargo`, `exclusive` (to someone else) or `in-use` (by someone else, if you want it exclusively). |
| `PICK picture` | Adds it to the selection on the current terms. `DROP picture` removes its picks, and `SELECTION` shows whether each pick is cleared. |
| `COMMIT order` | Records the selection under a name of your choice, or lists what blocks it. |
| `ORDER order` | Lists an order's uses. |
| `ACK picture number` | Acknowledges a pulled use, after its `NOTICE`. It permits nothing. |

| Staff for any use, and customers for their own | |
|-|-|
| `NOTICES [after]` | Lists 100 pulled uses, in order of number across all pictures, after that number. It ends with `OK more` or `OK end`. |
| `NOTICE picture number` | Gives the rows that `CHECK` would on the use's own terms, and then how it stands. |

Anyone who has signed in may send `SHOW picture`, `TERRITORIES` and `QUIT`.

### Tags
A tag is one word. Tags ignore case but not accents, so `ÉVRY` finds `Évry`, but `evry` doesn't, and nor does `izmir` find `İzmir`. `SHOW` gives them in the form in which they're compared, so `Straße` and `STRASSE` are both `strasse`. That form may have up to 64 bytes, and can be longer than what was typed: 21 `İ`s fit, and 22 don't.

### Repeating a grant
A `GRANT` for just the same places, media and days as a grant that the picture has now, however they're spelled, stores nothing and replies `OK 7 already granted` with that grant's number, even at the picture's quota. If an earlier release saved it several times, those all stay, and the reply names the lowest. A grant that only overlaps another, or lies inside it, is a right of its own, and so is one that's sent again after it was revoked.

### A refused WANT
Any refused line whose first word is `WANT`, in any case, leaves the session with no terms. `PICK`, `CHECK`, `SEARCH` and `NEXT` then get `ERR first` until a `WANT` succeeds, after which `NEXT` goes on from the last page shown. Earlier picks keep their terms, and can still be committed. No other mistake cancels the terms. A misspelled first word, such as `WNAT`, doesn't, so a `PICK` that's sent with it is made on the earlier terms.

### A lost reply
After `ERR unsure` or a lost reply, a write may or may not have been saved. For a commit, make the same picks and commit again under the same name. If that gets `ERR exists`, `ORDER` shows what was saved, and each pick that the order holds as a use has left the selection. It has to match in picture, places, media, days and exclusivity, however they were spelled, and the use may be pulled. The other picks stay, in order, including one whose use was revoked. Don't go by `ORDER` alone, since it says `ERR missing` while a commit is still under way. For a grant or a `REDATE`, send it again. For an embargo or a deal, look at `RIGHTS`, since one that's sent again is stored again.

### Notices
A place, medium and day of a recorded use is **barred** while it's embargoed or no grant covers it. A use with nothing barred is `cleared`. Any other is `pulled`, or `acknowledged` while its customer's acknowledgement is in force. In `ORDER`, `RIGHTS` and `NOTICES`, the row of a use that isn't cleared has that word after its order's name. An order may itself be named `pulled` or `acknowledged`, so go by the word's position, and not by how the row ends.

Each later `EMBARGO` that overlaps the use, and each `REVOKE` of a grant that does, cancels its acknowledgement, even if no more is barred than before. The customer is then told again. A `REDATE` cancels it only by barring a part of the use that wasn't barred just before, even one that an earlier `REDATE` freed. Nothing else cancels one.

`NOTICES`, `NOTICE` and `ACK` need no `WANT`. `NOTICE` and `ACK` get `ERR missing` for a number that isn't a use of that picture, or is another customer's. Otherwise an `ACK` gets the first of these that fits:
- `ERR missing` if the use is cleared.
- `OK` if it's acknowledged already, so an `ACK` can be sent again after a lost reply.
- `ERR first` unless this connection's last successful `NOTICE` was for this use, and showed as barred all that's barred now. So a notice whose barred rows are cut short, leaving some barred part unshown, can't be acknowledged. One that only lost `open` rows can.
- `OK`, once the acknowledgement is saved.

## Running it for real
- Use tokens of at least 16 bytes. Make each with `openssl rand -hex 16`.
- The protocol isn't encrypted, so put a TLS tunnel in front of it before other machines connect.
- Give it at least 64 MB of memory. [Memory](#memory) says what that's enough for, and where it isn't.
- Once it has data, set `DATA_THERE=1`. If the data folder is missing, the server then exits with code 2 and never listens. Without that setting, it starts empty.
- Keep backups of the data (`stet doc BACKUPS`). If the journal is cut short, the server starts without the later commits, and only logs it.
- Take a backup before you upgrade, since earlier releases may refuse the data afterwards. The first start converts their acknowledgements before it listens.
- To take a customer's token away, restart the server without it. That customer can't answer notices any more, so their pulled uses stay on staff's `NOTICES`. Their uses still stand in other customers' way too. Revoking a use ends both.

## Memory
`STET_MEMORY` sets the limit, which is otherwise the container's or the machine's. The store is full when the data takes three quarters of it. Writes other than `EMBARGO`, `REDATE` and `REVOKE` then get `ERR full`, and with 64 MB a request has under 1 MB to work in.

Apart from the known limits below, 64 MB is enough for:
- About 48 MB of data. Measured by hand, that's 20,000 pictures with the longest captions, and 81,000 uses of one territory each took 18 MB.
- `EMBARGO`, `REDATE` and `REVOKE`, even when the store is full, however many uses, acknowledgements and earlier `REDATE`s the picture has. If other clients' reads hold the memory that one needs, it waits for up to a minute, which is longer than a read may take.
- `RIGHTS`, `NOTICES` and `ORDER` when the store is full, on a picture with thousands of uses and nearly 400 rights of 50 territories each. `NOTICE`, `CHECK` and `SEARCH` work there too, unless the explanation is far more tangled than a few hundred rows.
- Judging and explaining an exclusive or a deal on a picture that has 10,000 uses of 50 territories each, while the store is mostly empty.

A picture can always have more uses. If there's too little memory to work out a read, a `COMMIT`, an `ACK` or a `DEAL`, it gets `ERR busy` and changes nothing. The connection should keep its terms, search and selection, so try again later or on narrower terms. Selections take memory too, so `PICK` gets `ERR busy` if they've used up what a full store leaves.

### Known limits
These were measured by hand, with a full 64 MB store:
- It took from 700 to 1,200 new embargoes of 50 territories each, and then they got `ERR full`. `REDATE` and `REVOKE` went on working.
- Many connections can keep staff from embargoing a picture. Once 150 more editors had connected and searched, every `EMBARGO` got `ERR full`, even 40 seconds after the editors had left. After 75, that happened for a while. `REDATE` and `REVOKE` worked, and after a restart `EMBARGO` did too.
- Many large selections can cost an editor the connection, and the selection with it, though NOTES.md has a rule against that. With 100 editors who each made as many picks of 50 territories as they were allowed, `SEARCH` closed two of their connections. With 180, an `EMBARGO` got `ERR busy`.

## Speed
All data is in memory. On a four-core machine, a million pictures with a grant each took about 250 MB, and a search that had to judge every one took 5 s. Other clients are served meanwhile.

A page of notices may have to judge every use that its client can see. With 100,000 uses, and three grants and three embargoes on each picture, that took 0.4 s on one picture and 1 s on 100,000. With 50 territories in every use and embargo, it took 0.5 s and up to 1.6 s. slow/many_notices.py tries the last of those, and 100 pictures. One picture was timed by hand.

Writes take turns. A REDATE judges the acknowledged uses that its added days overlap. With 10,000 of them among 200 tangled embargoes, it takes under 0.1 s. The slowest that was timed by hand took 1.9 s, with 81,000. It leaves no work for later requests.

A commit is judged before it takes its turn, so one that's refused there holds up no write. One that passes is judged again in its turn, which usually takes under a millisecond. The slowest that was tried held the other writes up for 17 s, with 100 picks of a picture that had 20,000 uses in 50 territories each.

## The proofs in detail
The proofs begin once a request is parsed, and assume that the store's tables work as documented. They all share two gaps:
- They say nothing of a request that panics, runs out of time or memory, or can't be saved. So a command that's called accepted here can still be refused when memory is short or the store is full.
- That the server runs the proved code for each request, saves the change and sends the reply is only tested. For COMMIT and ACK alone, it's also proved that `OK` is never given before the change is saved.

The rules that begin "No command" are proved for every change that the server can save, including those of commands that are added later. They aren't checked again at run time, or on data that's loaded.

### Clearance and terms
CHECK, SELECTION and a search call a picture cleared exactly when every place, medium and day that's wanted is granted, by one grant or several, and nothing restricts it. It's blocked exactly when none is usable. A search page has the next pictures that have all the tags and are cleared, or partly cleared if those were asked for. They're in order of name, none is skipped, and it ends with `more` exactly when another is left.

Checks and pages use the terms of the last WANT, and a pick keeps the terms that it was made on. A WANT that's refused, for any reason, leaves no terms, and keeps the selection and the search. No other line changes the terms. Telling that a line's first word is WANT is only tested.

### Commits
COMMIT's reply is `OK` exactly when the order is new, isn't empty, is within the quotas and has every pick cleared. It then adds one use for each pick, on the terms that were picked, changes no other right or order, and empties the selection. One that's refused records nothing and keeps the selection, in order. But under a name that the customer has used, it gets `ERR exists`, and just the picks that the order holds as uses leave the selection.

No command records a use that wasn't cleared, or makes an exclusive use or deal overlap another customer's use or deal. No command forgets an order, adds a use to an old one, gives out a right's number again, or alters a right, apart from an embargo's period.

### Explanations
All that CHECK or a refused COMMIT reports really is blocked for that reason, or really is open. Nothing is left out unless the reply ends with `more`, and that only happens at the limits in NOTES.md. This is proved of the places, media and days that go into the rows.

NOTICE explains a use as truly and fully as CHECK would on the use's terms, but that the two have just the same rows is only tested. The obstacles to a deal are worked out exactly, but that they're what a refused DEAL shows is only tested.

### Pulled uses
A use is called cleared exactly when none of it is embargoed and all of it is granted. Any other is called acknowledged if its acknowledgement is in force, and otherwise pulled. A page of NOTICES has the next pulled uses that the client may see. They're in order of number, none is skipped, and it ends with `more` exactly when another is left.

An ACK gets the reply that's listed under [Notices](#notices), going by what the session's last successful NOTICE reported as barred. It acknowledges only that use, only for its own customer, and changes no right or order. No other command acknowledges anything. NOTICES, NOTICE and ACK leave the terms, the search and the selection alone.

An acknowledgement is cancelled in just the ways that are listed there, or goes when its use is revoked. No command bars more of a use and leaves it acknowledged. No step in converting an earlier release's data changes a right, or which uses are acknowledged. That it converts them all is only tested.

### Territories and rights
A valid DIVIDE is accepted, and its parts are apart and make up the whole. No command changes the places that a territory has, and no two undivided territories share one. A list of territories stands for just their places, and the names that are found for some places make up just those. That they're the fewest is only tested.

A new grant, embargo or deal is stored just as it was asked for, and REVOKE removes just the right that was named. A valid GRANT or DEAL is accepted within the picture's quota, unless the deal is blocked. Checking that a deal's customer exists is only tested. No command gives a picture a second grant for just the same places, media and days. A GRANT that would is accepted, even at the quota, and changes nothing.

A valid EMBARGO is accepted exactly when the picture has fewer than 200 embargoes, whatever grants, deals and uses it has. A REDATE is accepted exactly when the number is an embargo of that picture, even at that quota. In one change, the embargo gets just the new period, and keeps its number, territories and media. No other right or order changes.

### Who may do and see what
Only a client who is signed in as staff reaches the commands that change pictures, territories and rights, or list a picture's rights. A customer commits and reads orders only under their own name, and their orders and NOTICES list only their own uses. Their NOTICE or ACK of someone else's use gets the same reply as if there were none.

No reply to a customer's WANT, SEARCH, NEXT, CHECK, PICK, SELECTION, COMMIT, ORDER, NOTICES, NOTICE, ACK, SHOW or TERRITORIES depends on which other customer has a use or deal, on what their orders are called, or on what they've acknowledged. That includes refusals. The proof is in src/privacy.stet, and covers just those commands. It says nothing of timing or of a full store, and a customer does learn where and when someone is in their way.

### What else is only tested
- Parsing a line, turning dates into numbers and back, and the wording of an explanation's rows and of a receipt. src/model.tests compares most of that with a plain model, while territories are being divided.
- Sign-in, which decides who a client is, and that the session remembers where a search has got to.
- Which rights count toward the quotas for grants, deals and uses, adding and correcting pictures, DROP, the pages of RIGHTS, and that it and ORDER show how each use stands.
- The number that staff are told for a new right, a repeated grant or a redated embargo, the count of uses that an embargo overlaps, and that a repeated REDATE writes nothing.
- Clients that act at once, and that a confirmed commit survives a crash or a power failure whole, as does a confirmed acknowledgement or REDATE.
- That a change which fails partway, as DIVIDE can, is discarded.
- The time limits, that a refused commit holds up no write, all that [Memory](#memory) says, `DATA_THERE`, and that data from earlier releases opens. The scripts in test/ and slow/ try those on the built server, apart from the figures and limits that were measured by hand.

The forms of names, tags and captions, and that no scope is empty, are checked at run time. A test tries every character in a tag and in a caption.
