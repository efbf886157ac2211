# Notes

## Open questions
None.

## Rules that must always hold
1. A picture is called cleared, and a use of it is recorded, only if every territory, medium and day that I asked for is granted, by one grant or several, and none is embargoed or exclusive to someone else.
2. My exclusive use or deal never overlaps another customer's use or deal.
3. Either my whole selection is recorded or none of it is.
4. When I'm refused, the territories, media and days that I'm shown are exactly the blocked ones.
5. A commit that was confirmed survives a crash. Sending it again under the same name never records it twice, and leaves none of that order's uses in my selection.
6. Only staff change pictures, territories and rights. I never learn who else uses a picture, and notices tell me nothing of another customer's uses or acknowledgements.
7. No pick is made on terms that I set before my last WANT.
8. No GRANT gives a picture a second grant for just the same places, media and days.
9. No number of uses, acknowledgements or earlier REDATEs keeps EMBARGO, REDATE or REVOKE from working, even when the store is full, and no number of grants or deals stops an EMBARGO.
10. While any part of my use is barred, it's among my notices, unless I was shown all of that part and have acknowledged it since it was last pulled.
11. Only I can acknowledge my use. A confirmed acknowledgement survives a crash, and permits nothing.
12. A day that's in both an embargo's old period and its new one is never free of it, even for a moment. A confirmed REDATE survives a crash.
13. No command alters a right, apart from an embargo's period.
14. A request that's short of memory never costs me my connection or my selection. **The program falls short here:** with a full 64 MB store and 100 editors' large selections, SEARCH closed two connections. README.md has this among its known limits.

## Other rules
- A deal permits nothing, so its holder still needs a grant.
- An embargo, or the withdrawal of a grant, is accepted even after a use was recorded, and stops new uses. The recorded use stays until staff revoke it. Pulled or acknowledged, it counts toward the quota, and stands in other customers' way.
- A connection remembers its last successful NOTICE, even after an ACK. So if the use is pulled again, and no more is barred than that NOTICE showed, an ACK there is accepted without another.
- Withdrawing a grant doesn't say how many uses relied on it.
- Grants for all of a territory's parts add up to the territory. A territory is divided only once.
- Any customer may ask for exclusivity, for any period, with no approval or price. Staff can revoke a use.
- A use may lie in the past. The server never looks at today's date.
- A customer may learn how busy the others are. Rights are numbered across all pictures, so the gaps between a customer's receipts count everyone else's.
- A pick reserves nothing, and is accepted even if it's blocked. Only a commit decides.
- A selection belongs to one connection, and is lost when that closes, which happens after 30 idle minutes.
- A picture can be picked several times on different terms. The same pick twice counts once.
- Requests that are sent together are answered in order, and each reply is sent before the next request is begun.
- A customer's own uses and deals never block that customer. Recording a use permits nothing further.
- Each page of a search is judged by the rights as they are then.
- A customer is their name in CUSTOMER_TOKENS, and a deal can only name one who is there. Tokens are read at startup.
- An order's name stays taken even if staff revoke all of its uses. Pictures and territories can't be removed or renamed.
- An explanation's rows are joined within a period, but not across periods that touch. It's cut short past 1,000 rows, or past 20,000 pieces for one pick, before they're joined. Narrower terms show the rest.
- A search, a check, a review of the selection, a page of notices or the judging of a commit gives up after 30 seconds, with `ERR busy`. Such a commit records nothing, and keeps its selection. After a refused SEARCH or NEXT, NEXT goes on from the last page that was shown.
- A PICK is refused for lack of memory only if the selection has more than a few picks. A write that runs short once its saving has begun gets `ERR unsure`.
- When the store is full, an ACK gets `ERR full` unless the use is acknowledged already.
- A failed LOGIN or an overlong line closes the connection. Any other mistake keeps it open.
- A command's first word ignores case, but media and words such as `exclusive` are in lower case. Names are 1 to 64 of `a-z 0-9 - _ .`, and a caption has up to 2,000 bytes, with its spaces collapsed.
- A caption may have the direction marks U+200E, U+200F and U+061C, which count toward its bytes and come back as they were sent. A tag may not. Neither may have control characters, line or paragraph separators, U+202A to U+202E, U+2066 to U+2069 or U+10FE80 to U+10FEFF.
- A line has up to 16,384 bytes, a list 50 tags or 50 territories (apart from DIVIDE's), and a selection 100 picks.
- There can be 2,000 territories. Down any one chain of divisions, the numbers of parts multiply to at most 2^62.
- A picture has up to 200 grants and deals together, and up to 200 embargoes besides. `ERR full` says which quota was reached. A customer has up to 1,000 uses of one picture, and a million orders.
- Apart from those quotas, a customer has no limit on connections, work or room in the store, since customers are known, and a restart can take a token away. So one can fill the store, slow everyone's searches and commits from hundreds of connections, or give some pictures so many uses that a worldwide search of their tag runs out of time.
