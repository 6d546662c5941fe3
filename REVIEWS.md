# Reviews

## 2027-01-07, after padding (7ca4de4)

**No bug found.** I tried these on the built server:
- 4,433 random check-ins among edits, against a separate model that reads the bytes: speeds, size,
  padding, extra ground, fit, choice, status and `?fit=`, also at the grid's corners. Each run began
  on the build from before padding, and kept its packs and statuses through the upgrade and a kill.
- Edge and malformed page sizes, memories, times, names, filters and cursors.
- Strangers, another fleet and a scooter's key on a manager's routes, a retried registration, 3,000
  racing check-ins and edits, racing for the quota, and deleting the largest fleet, with a kill.
- A second server on the same data, which is refused, and a journal cut short, which is logged.
- Seven kinds of city, five of them with 100,000 strokes in one coverage. The slowest pack took 8 s,
  or 12 s with seven candidates, and the slowest page of statuses took 6 s.

### For the owner to decide
README.md or NOTES.md names each of these gaps. I tried them, and they could hurt a user.

1. **A `good` pack can leave out a closed cell that's two cells away.** Close (108, 100) and
   (112, 100), set `min_reach` 1, and preview (110, 100) with 34 bytes. The pack is `good`, with
   reach 1 and no rectangles, so both cells get the default 6 km/h unless the scooter checks in
   again first. Should a low `min_reach` be refused, or come with a warning?
2. **A scooter whose check-ins are refused can stay `current`.** One that's `current` at (110, 101)
   checks in at (1000, 1000) with 40 bytes and pages of 32. It gets 400, though an empty pack of 32
   bytes would fit (the open question in NOTES.md). It stays `current` at its old place, and isn't
   in `?outdated=true`. Should its manager be shown the refusal?
3. **A late check-in can make a scooter `current`.** It checks in at (900, 900), and is `sent`. Then
   an older report from (110, 101) arrives, and it's shown as `current` there, with its old pack.
4. **Two accounts are enough to get another fleet's check-ins refused,** and anyone may join. Each
   had 100,000 strokes in one coverage and seven candidates, and sent 4 check-ins and 4 previews for
   512 KiB. On 4 cores, a third fleet's check-in got 429 after 10 s, and its retry took 9.5 s. Of
   their own 16 requests, 11 got 503 or 504 at 30 s. README.md's limits say only that "many"
   accounts can "slow" others.

### Smaller things
- NOTES.md calls a check-in quick if nothing has changed. It's only quick if it also reports the
  pack that was offered. In the largest city, one that didn't took 7.9 s, and the first took 8.3 s.
- `/preview` ignores a misspelled `pagesize=8`, and shows an unpadded pack. A check-in refuses it.
- A deleted account's scooters are answered until its rows are removed, which took under 0.2 s.
