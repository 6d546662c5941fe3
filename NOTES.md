# Notes

## What must always hold
1. Inside a pack's coverage, I can never ride faster than the zones allow, in any cell at any time.
2. A pack always fits my scooter's memory, padding included.
3. Outside the coverage, my scooter gets the fleet's default speed.
4. If my scooter has room for everything that's drawn nearby, and that's at most the 65,535
   rectangles that a pack can hold, it's slowed nowhere else. With a page size, its room is the
   whole pages in its memory.
5. A scooter is never shown as `current` unless it has reported the pack that would be chosen for it
   now.
6. The extra ground that I'm shown is exactly what the pack restricts beyond my zones.
7. No other fleet sees or changes my zones and scooters, and a scooter can only check itself in.
8. My scooter is never given a pack that strands it if any candidate wouldn't, nor one over the limit
   if any candidate is good.
9. The reach and fit that I'm shown are true of that pack, at that scooter's position.
10. If my scooter reports a page size, every pack that it's sent is a whole number of those pages.
11. Up to 5,000 strokes in its coverage, a pack has no more extra cells than it would with every
    hidden stroke erased.
12. A pack's id never comes to name other bytes, even in a later release.
13. With a join code set, nobody gets an account without it.
14. A scooter whose latest check-in was refused for lack of room is never `current`.

## Other rules
- Coordinates run from 0 to 65,535, speeds from 0 to 255 km/h, and `reach` from 1 to 64.
- The default speed can't be over the top speed.
- With a top speed of 0, no cell is open, so no pack strands a scooter.
- At the grid's edge, a pack's share is of the cells that are left in its coverage.
- A check-in's `pack` is just what a preview shows, so it repeats the answer's `reach` and `fit`.
- An empty `?fit=` filters nothing, like an empty `?outdated=`.
- Hours include `from` and not `until`, and may pass midnight. Equal times are refused, and a zone
  with no hours applies all day.
- Where zones overlap, the lowest speed applies. A zone at or over the top speed is kept, but is in
  no pack.
- If a check-in is answered after a later one was refused for lack of room, it's saved as
  `last_check_in`, and `refused_at` stays.
- A refusal for lack of room waits for no turn. A refused scooter's `/pack`, and `?fit=`, still go
  by its `last_check_in`.
- An empty `?page_size=` gets 400.
- A pack is outdated by a change to the fleet's speeds, to its coverage, or to the zones inside that
  coverage, even if the merged rectangles come out the same. Renaming a zone doesn't outdate it. A
  release that changes how packs are made outdates them all.
- With `min_reach`, a scooter is outdated by a change to any setting, or to the zones inside any
  candidate's coverage, even if the same pack is chosen.
- A check-in is quick if its position, its room for rectangles, its page size, the settings and
  those zones are as at the last one. Any other makes its candidates, since a move of one cell can
  change the fit.
- A reported pack that we don't know, of up to 64 bytes, is replaced like any other old one.
- If the packs with and without the hidden strokes have as many extra cells and rectangles, the one
  that closes fewer extra cells is used, and then the one without.
- Once strokes have been joined, a rectangle is left out if one of the 256 largest has all of its
  ground and hours, at its speed or less. That goes on beyond 5,000 strokes.
- In choosing merges, closing a cell counts ten times as much as the speed that it takes away.
- A fleet may have 2,000 zones with 100,000 cells and rectangles in all, and 10,000 scooters, and
  gets 409 beyond those. One zone may have 10,000 cells and rectangles, and a name 200 bytes.
- The server works on 16 check-ins, packs or statuses at once. At most 4 are for one fleet's
  scooters, and 4 for its manager. Ten of the turns are given just one to a fleet's scooters or its
  manager, and the other six to whoever asks first, so busy fleets needn't get equal shares.
- A page of scooters ends once 1,000 have been examined, however few matched.
- A scooter's key lasts until it's retired. To replace a key, retire the scooter and register it again.
- The join code is checked before the rest of a join, so a malformed one without it gets 403 too.
- Deleting an account deletes its fleet and its keys.
