# Notes

## Open questions
- **Should a closed area outside a pack's coverage stop a scooter?** SPEC.md gives the default speed
  there, so a scooter that leaves its coverage without checking in can enter one at that speed. A
  fleet that can't accept this can set its default speed to 0.
- **May a merge close the cell that a scooter stands on?** With very little memory, two closed areas
  become one rectangle, which closes the street between them. We keep the restrictions and the
  coverage, and show managers the cells that were closed. Lowering `reach` makes that rarer.
- **Do controllers have a clock?** We assume one that's set to the city's time, so a pack carries
  each rectangle's hours. Hours are the same every day.
- **What format do the controllers read?** SPEC.md gives none, so the pack's bytes are our own.
- **Is 65,535 rectangles enough for one pack?** The format counts them in two bytes, but a fleet may
  draw 100,000, all in one coverage. A scooter with over 852 KB would then get merges that it has
  room to do without. We keep the format, and rule 4 states the limit.
- **Should a check-in that's refused change a scooter's status?** Today it doesn't, so a `current`
  scooter that then reports too little memory, or a position off the grid, stays `current`. We could
  save the refusal, and list that scooter as outdated.
- **Can controllers number their check-ins?** We order them by when they arrive, so one that the
  network holds up replaces a newer one, until the scooter next checks in.
- **Should anyone be able to join?** Quotas and turns are for each account, so someone with many
  accounts can fill the server's memory, or slow every fleet's check-ins by seconds. Joining could
  need an invitation.
- **Do several managers share a fleet?** Here one account is one fleet, in one city.

## What must always hold
1. Inside a pack's coverage, I can never ride faster than the zones allow, in any cell at any time.
2. A pack always fits my scooter's memory.
3. Outside the coverage, my scooter gets the fleet's default speed.
4. If my scooter has room for everything that's drawn nearby, and that's at most the 65,535
   rectangles that a pack can hold, it's slowed nowhere else.
5. A scooter is never shown as up to date unless it has reported the pack that it should have now.
6. The extra ground that I'm shown is exactly what the pack restricts beyond my zones.
7. No other fleet sees or changes my zones and scooters, and a scooter can only check itself in.

## Other rules
- Coordinates run from 0 to 65,535, speeds from 0 to 255 km/h, and `reach` from 1 to 64.
- The default speed can't be over the top speed.
- Hours include `from` and not `until`, and may pass midnight. Equal times are refused, and a zone
  with no hours applies all day.
- Where zones overlap, the lowest speed applies. A zone at or over the top speed is kept, but is in
  no pack.
- A check-in with under 34 bytes of memory, too little for one rectangle, gets 400 and isn't saved.
- A pack is outdated by a change to the fleet's speeds, to its coverage, or to the zones inside that
  coverage, even if the merged rectangles come out the same. Renaming a zone doesn't outdate it. A
  release that changes how packs are made outdates them all.
- A reported pack that we don't know, of up to 64 bytes, is replaced like any other old one.
- A rectangle is left out of a pack if one of the 256 largest has all of its ground and hours, at
  its speed or less. One that's only hidden by several together still takes room.
- In choosing merges, closing a cell counts ten times as much as the speed that it takes away.
- A fleet may have 2,000 zones with 100,000 cells and rectangles in all, and 10,000 scooters, and
  gets 409 beyond those. One zone may have 10,000 cells and rectangles, and a name 200 bytes.
- The server works on 16 check-ins, packs or statuses at once. At most 4 are for one fleet's
  scooters, and 4 for its manager.
- A page of scooters ends once 1,000 have been examined, however few matched.
- A scooter's key lasts until it's retired. To replace a key, retire the scooter and register it again.
- Anyone who can reach the service may join. Deleting an account deletes its fleet and its keys.
