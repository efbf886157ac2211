# Notes

## Open questions
SPEC.md is a short brief. These are the readings that were chosen, for the owner to confirm.
- **Does an exclusive deal permit anything?** Not here. It only shuts other customers out, and its holder still needs a grant.
- **What about an embargo, or a withdrawn grant, that comes after a use was recorded?** It's accepted, since the agency may have no choice, and it stops new uses. The recorded use stays until staff revoke it.
- **Do grants for all of a territory's parts add up to the territory?** Yes. So a territory is divided once, into parts that make up all of it, and later detail comes from dividing a part.
- **May a use lie in the past?** Yes, since pictures are sometimes licensed after they ran. The server never looks at today's date.

## Rules that must always hold
1. A picture is called cleared, and a use of it is recorded, only if every territory, medium and day that I asked for is granted, by one grant or several, and none is embargoed or exclusive to someone else.
2. My exclusive use or deal never overlaps another customer's use or deal.
3. Either my whole selection is recorded or none of it is.
4. When I'm refused, the territories, media and days that I'm shown are exactly the blocked ones.
5. A commit that was confirmed survives a crash, and sending it again never records it twice.
6. Only staff change pictures, territories and rights, and no customer learns who else uses a picture.
