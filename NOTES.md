# Notes

## Open questions
None.

## Rules that must always hold
1. A picture is called cleared, and a use of it is recorded, only if every territory, medium and day that I asked for is granted, by one grant or several, and none is embargoed or exclusive to someone else.
2. My exclusive use or deal never overlaps another customer's use or deal.
3. Either my whole selection is recorded or none of it is.
4. When I'm refused, the territories, media and days that I'm shown are exactly the blocked ones.
5. A commit that was confirmed survives a crash, and sending it again never records it twice.
6. Only staff change pictures, territories and rights, and no customer learns who else uses a picture.
7. No pick is made on terms that I set before my last WANT.
8. No GRANT gives a picture a second grant for just the same places, media and days.
9. No number of grants, deals or uses keeps staff from embargoing a picture.
10. While any part of my use is barred, it's among my notices, unless I was shown all of that part and have acknowledged it since it was last pulled.
11. Only I can acknowledge my use. A confirmed acknowledgement survives a crash, and permits nothing.
12. Notices tell me nothing of another customer's uses or acknowledgements.
13. No number of uses, acknowledgements or earlier REDATEs keeps EMBARGO, REDATE or REVOKE from working, even when the store is full.
14. A day that's in both an embargo's old period and its new one is never free of it, even for a moment. A confirmed REDATE survives a crash.
15. REDATE changes no other right, and no command alters a grant, a deal, a use, or an embargo's territories or media.
16. A commit that I send again under the same name leaves none of that order's uses in my selection.
17. A request that's short of memory never costs me my connection or my selection.

## Other rules
- A deal permits nothing. It only shuts other customers out, and its holder still needs a grant.
- An embargo, or the withdrawal of a grant, is accepted even after a use was recorded, and stops new uses. The recorded use stays until staff revoke it. Pulled or acknowledged, it counts toward the quota, and stands in other customers' way.
- An acknowledgement is cancelled by each later EMBARGO that overlaps the use, and each REVOKE of a grant that does, even if no more is barred than before. A REDATE cancels it only by barring a place, medium and day of the use that wasn't barred just before, whether by an embargo or for lack of a grant, and even if an earlier REDATE freed it. Nothing else cancels one.
- A connection remembers its last successful NOTICE, even after an ACK. So if the use is pulled again, and no more is barred than that NOTICE showed, an ACK there is accepted without another.
- NOTICES, NOTICE and ACK need no WANT, and leave the terms, the search and the selection alone.
- An embargo says how many recorded uses it overlaps, but withdrawing a grant doesn't say how many relied on it.
- Grants for all of a territory's parts add up to the territory. So a territory is divided once, into parts that make up all of it, and later detail comes from dividing a part.
- Any customer may ask for exclusivity, for any period, with no approval or price. Staff can revoke a use.
- A use may lie in the past. The server never looks at today's date.
- A customer may learn that others use a picture, and how busy they are, though never who. An explanation shows where and when someone is in the way, and rights are numbered across all pictures, so the gaps between a customer's receipts count everyone else's.
- A pick reserves nothing, and is accepted even if it's blocked. Only a commit decides.
- A selection belongs to one connection. It's emptied by a successful commit, kept after a refused one, apart from the picks that README.md says `ERR exists` removes, and lost when the connection closes, which happens after 30 idle minutes.
- A picture can be picked several times on different terms. The same pick twice counts once.
- Requests that are sent together are answered in order, and each reply is sent before the next request is begun.
- A customer's own uses and deals never block that customer. Recording a use permits nothing further.
- Search pages go in order of the pictures' names, and each page is judged by the terms and rights as they are then. Blocked pictures aren't listed.
- A customer is their name in CUSTOMER_TOKENS, and a deal can only name one who is there. Tokens are read at startup.
- An order's name stays taken even if staff revoke all of its uses. Pictures and territories can't be removed or renamed.
- An explanation that was cut short ends with the word `more`. That happens past 1,000 rows, or past 20,000 pieces for one pick, before they're joined into rows. Its rows are still true, and narrower terms show the rest.
- A search, a check, a review of the selection, a page of notices or the judging of a commit gives up after 30 seconds, with `ERR busy`. Such a commit records nothing, and keeps its selection. After a refused SEARCH or NEXT, NEXT goes on from the last page that was shown.
- A request that there's too little memory to work out gets `ERR busy`, changes nothing, and keeps the terms, the search and the selection. A WANT leaves no terms even then, by rule 7. A PICK gets it if the selection has more than a few picks and there's no room for it to grow. A write that runs short once its saving has begun gets `ERR unsure`.
- When the store is short of room, EMBARGO, REDATE and REVOKE may use its reserve, and other writes get `ERR full`. That includes an ACK, unless the use is acknowledged already.
- A failed LOGIN or an overlong line closes the connection. Any other mistake keeps it open.
- A command's first word and tags ignore case, but media and words such as `exclusive` are in lower case. Names are 1 to 64 of `a-z 0-9 - _ .`, a tag is one word of up to 64 bytes, and a caption has up to 2,000 bytes, with its spaces collapsed.
- Tags don't ignore accents, so `evry` doesn't find `évry`, nor `izmir` `İzmir`.
- A caption may have the direction marks U+200E, U+200F and U+061C, which count toward its bytes and come back as they were sent. A tag may not. Neither may have control characters, line or paragraph separators, U+202A to U+202E, U+2066 to U+2069 or U+10FE80 to U+10FEFF.
- A line has up to 16,384 bytes, a list 50 tags or 50 territories (apart from DIVIDE's), and a selection 100 picks.
- There can be 2,000 territories. Down any one chain of divisions, the numbers of parts multiply to at most 2^62.
- A picture has up to 200 grants and deals together, and up to 200 embargoes besides. `ERR full` says which quota was reached. A customer has up to 1,000 uses of one picture, and a million orders.
- Apart from those quotas, a customer has no limit on connections, work or room in the store, since customers are known, and a restart can take a token away. So one can fill the store, slow everyone's searches and commits from hundreds of connections, or give some pictures so many uses that a worldwide search of their tag runs out of time.
