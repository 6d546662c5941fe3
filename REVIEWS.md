# Reviews

## 2027-01-07, a second look (d3cc309)

### Bug: a zone that changes no speed can get open ground closed, and a rider stranded
NOTES.md says that a rectangle is left out of a pack if one of the 256 largest has all of its ground
and hours, at its speed or less, and README.md that "a rectangle inside a stricter one takes no
room". Some do take room. Both inputs use the first settings, and zones that apply all day.

**Input A.** Close the rectangles (100, 100)-(109, 109) and (110, 105)-(119, 114). Add two zones of
10 km/h: (105, 106)-(109, 108), which is wholly inside the first, and (110, 106)-(114, 108), which
is wholly inside the second. Preview or check in at (112, 102) with 47 bytes, which hold two
rectangles.
- **The right answer** is the two closed rectangles, `good`, with no extra cells, since each slow
  zone is hidden by a single one of them. That's the answer without the second slow zone, without
  the first, or with the second at 11 km/h.
- **The program** closes (100, 100)-(114, 109) in place of the first. That's 25 open cells, with the
  scooter's among them, so the pack is `stranded`. With 60 bytes, it has a third rectangle,
  (105, 106)-(114, 108) at 10 km/h, which restricts nothing.

**Input B,** where one rectangle does the hiding. Close the rectangle (100, 100)-(104, 105). Close
the ten cells from (105, 105) to (106, 109), drawn as `cells`. Check in at (104, 107) with 47 bytes.
Then close the cell (104, 105), which the first zone closes already, and check in again.
- **The right answer** is the same two rectangles both times, `good`, with no extra cells.
- **The program** gives that the first time. The second pack closes (104, 105)-(106, 109), with 4
  open cells, and is `stranded`.

It's easy to meet where a zone that's drawn as cells touches a stricter one. I generated 1,500 small
cities of that kind whose packs were exact, and added one hidden cell at that edge. 1,044 then had
extra ground. The fit and the extra ground are shown truly, and I saw no restriction lost.

### What else I tried
These were on the built server, and none showed a bug:
- An upgrade from the first release (5265696) after a kill, and going back to it, which is refused.
- 10,000 scooters checking in 60,000 times among 1,999 zones, and then a kill and every page of both
  lists. Retiring and registering scooters at the quota.
- Zones that are repeated under an idempotency key, also by another fleet, and odd keys on a
  check-in. Logging out, and joining again under a deleted account's name.
- Hours from each of the 1,440 minutes, against the bytes and the JSON. Duplicate and misplaced
  fields, odd names, and the largest zone indented by 8.
- 200 callers that hang up as they wait or work, SIGTERM during a pack, data behind a link, and a
  journal that can't grow, which gets 507 and loses nothing.
- Six more kinds of city with 100,000 strokes in one coverage, such as long streets and 2,000 time
  slots, at four memories. The slowest pack took 4 s.

### For the owner to decide
README.md or NOTES.md names each of these gaps. The four in the review below still stand.

1. **A zone that two others hide together can strand a rider.** In input A, draw the slow zones as
   one rectangle, (105, 106)-(114, 108). The same 25 cells are closed, and NOTES.md allows that.
   Should ground that's hidden be left out, however it's drawn?
2. **More memory can give more extra ground,** since merging is greedy. In 60 random cities of 25
   zones, room for one more rectangle gave more extra cells in 5 of 1,500 steps. None of those
   steps stranded the scooter.
3. **Strangers can stop a manager from closing a street.** With `STET_MEMORY=512M`, about 115
   accounts filled the server with zones in a few seconds. Another fleet's new closed cell then got
   507, though its check-ins worked, and a retry 5 s later was saved, after they had stopped. Should
   joining take an invitation?

## 2027-01-07, after padding (7ca4de4)

**No bug found.** I tried these on the built server:
- 4,433 random check-ins among edits, against a separate model that reads the bytes: speeds, size,
  padding, extra ground, fit, choice, status and `?fit=`, also at the grid's corners. Each run began
  on the build from before padding, and kept its packs and statuses through the upgrade and a kill.
- Edge and malformed page sizes, memories, times, names, filters and cursors.
- Strangers, another fleet and a scooter's key on a manager's routes, a retried registration, 3,000
  racing check-ins and edits, racing for the quota, and deleting the largest fleet, with a kill.
- A second server on the same data, which is refused, and a journal cut short, which is logged.
- Seven kinds of city, five of them with 100,000 strokes in one coverage. The slowest pack took 8 s,
  or 12 s with seven candidates, and the slowest page of statuses took 6 s.

### For the owner to decide
README.md or NOTES.md names each of these gaps. I tried them, and they could hurt a user.

1. **A `good` pack can leave out a closed cell that's two cells away.** Close (108, 100) and
   (112, 100), set `min_reach` 1, and preview (110, 100) with 34 bytes. The pack is `good`, with
   reach 1 and no rectangles, so both cells get the default 6 km/h unless the scooter checks in
   again first. Should a low `min_reach` be refused, or come with a warning?
2. **A scooter whose check-ins are refused can stay `current`.** One that's `current` at (110, 101)
   checks in at (1000, 1000) with 40 bytes and pages of 32. It gets 400, though an empty pack of 32
   bytes would fit (the open question in NOTES.md). It stays `current` at its old place, and isn't
   in `?outdated=true`. Should its manager be shown the refusal?
3. **A late check-in can make a scooter `current`.** It checks in at (900, 900), and is `sent`. Then
   an older report from (110, 101) arrives, and it's shown as `current` there, with its old pack.
4. **Two accounts are enough to get another fleet's check-ins refused,** and anyone may join. Each
   had 100,000 strokes in one coverage and seven candidates, and sent 4 check-ins and 4 previews for
   512 KiB. On 4 cores, a third fleet's check-in got 429 after 10 s, and its retry took 9.5 s. Of
   their own 16 requests, 11 got 503 or 504 at 30 s. README.md's limits say only that "many"
   accounts can "slow" others.

### Smaller things
- NOTES.md calls a check-in quick if nothing has changed. It's only quick if it also reports the
  pack that was offered. In the largest city, one that didn't took 7.9 s, and the first took 8.3 s.
- `/preview` ignores a misspelled `pagesize=8`, and shows an unpadded pack. A check-in refuses it.
- A deleted account's scooters are answered until its rows are removed, which took under 0.2 s.
