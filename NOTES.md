# Notes

README.md explains the words that are used here. There are no open questions.

## What must always hold
1. Inside a pack's coverage, I can never ride faster than the zones allow, in any cell at any time.
   Outside it, my scooter gets the fleet's default speed.
2. A pack always fits my scooter's memory, padding included. If my scooter reports a page size, it's
   a whole number of those pages.
3. If my scooter has room for every stroke in its coverage, and those are at most the 65,535 that a
   pack can hold, it's slowed nowhere else.
4. Up to 5,000 strokes in its coverage, a pack has no more extra cells than it would with every
   hidden stroke erased.
5. My scooter is never given a pack that strands it if any candidate wouldn't, nor one over the limit
   if any candidate is good.
6. The extra ground, reach and fit that I'm shown are exactly those of that pack, at that scooter's
   position.
7. A scooter is never shown as `current` unless it has reported the pack that would be chosen for it
   now, nor if its latest check-in was refused for lack of room.
8. A pack's id never comes to name other bytes, even in a later release.
9. No other fleet sees or changes my zones and scooters, and a scooter can only check itself in.
10. With a join code set, nobody gets an account without it.

## Other rules

### Inputs and quotas
- Coordinates run from 0 to 65,535, speeds from 0 to 255 km/h, and `reach` from 1 to 64. The default
  speed can't be over the top speed.
- A fleet may have 2,000 zones with 100,000 strokes in all, and 10,000 scooters, and gets 409 beyond
  those. A zone has 1 to 10,000 strokes, and a zone's or a scooter's name has 1 to 200 bytes.
- Hours include `from` and not `until`, and may pass midnight. Equal times are refused, and a zone
  with no hours applies all day.
- An empty `?fit=` or `?outdated=` filters nothing, but an empty `?page_size=` gets 400.
- A page of scooters ends once 1,000 have been examined, however few matched.

### Packs
- Where zones overlap, the lowest speed applies. A zone at or over the top speed is kept, but is in
  no pack. So with a top speed of 0, no pack strands a scooter.
- At the grid's edge, a pack's share is of the cells that are left in its coverage.
- If the packs with and without the hidden strokes have as many extra cells and rectangles, the one
  that closes fewer extra cells is used, and then the one without.
- Once strokes have been joined, however many there are, a rectangle is left out if one of the 256
  largest has all of its ground and hours, at its speed or less.
- In choosing merges, closing a cell counts ten times as much as the speed that it takes away.

### Check-ins and statuses
- A check-in's `pack` is just what a preview shows, so it repeats the answer's `reach` and `fit`.
- A reported pack that we don't know, of up to 64 bytes, is replaced like any other old one.
- A check-in is quick if its basis is the same as the last one's, and it reports the pack that it
  was offered. If it reports another, the chosen pack is made again. A new basis makes the
  candidates again, since a move of one cell can change the fit.
- A scooter is outdated by a change to the fleet's speeds, to its coverage, or to the zones inside
  that coverage, even if its rectangles come out the same. With `min_reach`, that goes for every
  setting and every candidate's coverage, until it next checks in. Renaming a zone outdates no
  scooter, and a release that changes how packs are made outdates them all.
- `last_check_in` keeps the reach and fit that it had then, even after `max_extra_percent` changes.
  One that was saved before packs had a fit has neither, and matches no `?fit=`.
- If a check-in is answered after a later one was refused for lack of room, it's saved as
  `last_check_in`, and `refused_at` stays.
- The server works on 16 check-ins, packs or statuses at once. At most 4 are for one fleet's
  scooters, and 4 for its manager. Ten of the turns are given just one to a fleet's scooters or its
  manager, and the other six to whoever asks first, so busy fleets needn't get equal shares. A
  refusal for lack of room waits for no turn.

### Accounts and keys
- The join code is checked before the rest of a join, so a malformed one without it gets 403 too.
- A scooter's key lasts until it's retired. To replace a key, retire the scooter and register it
  again.
- Deleting an account deletes its fleet and its keys.
