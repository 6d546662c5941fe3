# Scooter Slow Zone Packs

An HTTP service that fits a city's speed zones into each scooter's small memory. Managers draw slow
zones and closed areas on a grid. A scooter checks in and gets a *pack*: the zones around it as
rectangles, merged where its memory requires. A merge takes the ground and hours of both rectangles
at the lower speed, so it can only restrict more, and managers see how much more.

## Running it

    stet build && tmp/main

It serves http://127.0.0.1:8080 and keeps its data in data/. `HOST`, `PORT` and `DATA` change those.
In another shell:

    api=127.0.0.1:8080
    field() { python3 -c "import json, sys; print(json.load(sys.stdin)['$1'])"; }

    token=$(curl -s $api/join --json '{"name": "ann", "password": "a long password"}' | field token)
    manager="Authorization: Bearer $token"
    curl $api/zones -H "$manager" --json '{"name": "School", "speed": 10,
      "hours": {"from": "07:30", "until": "09:00"}, "cells": [{"x": 100, "y": 100}, {"x": 101, "y": 100}]}'
    curl $api/zones -H "$manager" --json '{"name": "Market", "speed": 0,
      "rectangles": [{"min_x": 104, "min_y": 100, "max_x": 105, "max_y": 101}]}'

    key=$(curl -s $api/scooters -H "$manager" --json '{"name": "SN-1"}' | field key)
    curl $api/check-in -H "Authorization: Bearer $key" --json '{"position": {"x": 90, "y": 100}, "memory": 34}'
    curl "$api/scooters?outdated=true" -H "$manager"

34 bytes hold one rectangle, so the two zones become one closed area, with 8 extra cells.

To keep strangers out, start the server with a long random `JOIN_CODE`. `/join` then needs exactly
that text as `code` in its body, or it gets 403. The code is never shown, logged or saved, and
existing accounts don't need it.

## Routes

| Route | What it does |
|-|-|
| `POST /join`, `/login`, `/logout`, `DELETE /me` | A manager's account, which is one fleet |
| `GET`, `PUT /fleet` | `top_speed`, `default_speed` and `reach`, at first 25 km/h, 6 km/h and 32 cells. `min_reach` (1 to `reach`) and `max_extra_percent` (0 to 100) are unset unless the last PUT gave them |
| `GET`, `POST /zones`; `GET`, `PUT`, `DELETE /zones/:id` | A zone is any `cells` and `rectangles`, a `speed` (0 closes it) and optional `hours` |
| `POST /scooters`, `DELETE /scooters/:id` | Registers a scooter and shows its `key` once, or retires it |
| `GET /scooters`, `GET /scooters/:id` | Status, any `refused_at`, last check-in and that pack's extra ground. `?outdated=true` lists all but the `current` ones, and `?fit=` those whose last check-in had that fit |
| `GET /scooters/:id/pack` | The pack that it should have now, with its `reach`, its `fit` and the extra ground of each rectangle |
| `GET /preview?x=&y=&memory=` | The same for any place and memory, and an optional `page_size` |
| `POST /check-in` | For a scooter's key. Takes `position`, `memory` in bytes, the id of its `pack`, if it has one, and an optional `page_size`. Returns `pack_id`, `reach` and `fit`, and `pack` unless it already has that one |

Lists take `limit` and `from`. **A filtered page can be short or empty,** so pass its `next` as
`from` until there's none.

- **Coverage.** The grid is cut into tiles of the pack's `reach` cells a side, and it covers the
  scooter's tile and the eight around it. A scooter should check in again before it leaves those.
- **Fit.** A pack is `stranded` if it closes the scooter's own cell in a minute when the zones leave
  that open. Otherwise it's `over_limit` if its *share*, `extra.cells` over the cells in its
  coverage, is more than `max_extra_percent`, and `good` if not.
- **Choice.** The *candidates* are the packs for the fleet's `reach` and for each half of that, down
  to `min_reach`, so 32 and 5 give 32, 16, 8 and 5. Without `min_reach` there's only the first. The
  pack that's due is the `good` one with the largest reach, or else the `over_limit` one with the
  smallest share, or else the one with the smallest share. Ties go to the larger reach.
- **Hidden strokes.** A *stroke* is one of a zone's cells or rectangles. It's *hidden* if, inside the
  coverage, one other stroke has all of its ground and hours at its speed or less, or others
  together are strictly slower in each of its cells and minutes. Of exact copies, one isn't hidden.
  Each candidate is made both as drawn and with the hidden strokes erased, and is whichever has
  fewer extra cells, or else fewer rectangles.
- **Pages.** A `page_size`, from 1 to 4,096 bytes, has a pack padded to whole pages. It's shown in
  `last_check_in.report` if it was given, and the scooter's `/pack` and status go by it. A check-in
  or a preview gets 400 if the whole pages in its `memory` come to under 34 bytes, even where no
  zone is near.
- **No room.** If a check-in's only fault is that its whole pages come to between 0 and 33 bytes,
  the scooter gains `refused_at`, the time when that arrived. It's then `outdated`, or still
  `never_seen`, and keeps its `last_check_in`. The next check-in that's answered removes
  `refused_at`. Any other refused check-in changes nothing.
- **Retries.** A check-in is always answered afresh, whatever its `idempotency-key`. If two overlap,
  the one that arrived last is kept, so a scooter should ignore an answer once it has asked again.
- **Turns.** Fleets take turns at check-ins, packs and statuses. A request that has waited 10 s gets
  429 `busy` with a `Retry-After`, and isn't saved. While up to four other fleets are busy, there's
  always a turn for a fleet's scooters and one for its manager.
- **Status** is `current` (it reported the pack that's due), `sent` (it hasn't reported that one
  yet), `outdated` or `never_seen`. So a scooter should also check in once it has installed a pack.
  With `min_reach`, a change to the settings, or to the zones in any candidate's coverage, outdates
  a scooter until it next checks in, even if its pack stays the same.
- **`last_check_in`** is a record of that moment, with the `reach` and `fit` as they were then. So
  it and `?fit=` keep the old fit after `max_extra_percent` changes, until the next check-in, while
  `/pack` has the fit as of now. One that was saved before packs had a fit has neither, and matches
  no `?fit=`.
- **Extra ground.** `extra.cells` are slower than their zones ask in at least one minute of the day.
  `extra.closed_cells` are those of them that are closed when their zones don't close them.

## Limits

- A closed area outside a pack's coverage gets the default speed, like any other cell there.
- Controllers need a clock on city time, and have to read the format below. It holds at most 65,535
  rectangles, however much memory they have.
- Hidden strokes are only erased from a coverage that has at most 5,000 strokes under the top speed.
  One with more is packed as drawn, so a hidden stroke can cost it extra ground. Erasing takes up to
  3 s, for 5,000 strokes that each fill the widest coverage.
- Of the packs with and without the hidden strokes, the one with fewer extra cells is used, even if
  it strands a rider and the other wouldn't. That's shown as `stranded`.
- Controllers can't number their check-ins, so one that the network holds up replaces a newer one,
  until the scooter next checks in.
- A check-in that's refused for anything but a lack of room leaves a `current` scooter `current`.
- **It takes five busy accounts to shut others out** of check-ins, packs and statuses, on a server
  with 1 GB of memory or more. Four fleets with the largest cities can use about 450 MB between
  them, and once about half of memory is in use, other packs wait for theirs. With 512 MB, four such
  fleets held up a check-in for as long as 20 s, and two didn't.
- Without `JOIN_CODE`, anyone may join. Quotas and turns are for each account, so someone with many
  accounts can fill the server's memory. Setting a code removes no account that's there already, and
  wrong guesses at it aren't limited.

## A pack's bytes

`pack.bytes` is base64 of what the controller stores. Numbers are big-endian, and an area is
`min_x`, `min_y`, `max_x` and `max_y`, two bytes each, edges included.

| Offset | Size | Holds |
|-|-|-|
| 0 | 1 | The format, 1 |
| 1 | 8 | The pack's id, which JSON has in hex |
| 9 | 8 | The coverage area |
| 17, 18 | 1 each | The top speed and the default speed |
| 19 | 2 | The number of rectangles |
| 21 | 13 each | An area (8), its speed (1), its first minute of the day (2) and how many minutes it lasts (2), which may pass midnight |
| After those | 0 to 4,095 | Padding, if there's a page size |

With a page size, the bytes end with as many of 255 as bring them up to a multiple of it, and with
none if they're one already. `size` counts them. They aren't rectangles, and add no extra ground:
the number in the header tells a controller where to stop reading. A padded pack still has to fit,
so only the whole pages in a memory are room for rectangles. 47 bytes in pages of 8 hold one
rectangle, not two. Each page size has its own ids, so a scooter that changes it is sent its pack
again. Pages of 1 byte are the same as no page size.

Outside the coverage, the limit is the default speed. Inside, it's the lowest of the top speed and
the speeds of the rectangles that have that cell and minute.

## What's proved, and what's tested

### Proved

A pack is judged by the zones and settings that it was made from, so an edit protects nobody until
the scooter next checks in. † and ‡ are explained under "Where the proofs stop".

**Packs,** from the saved zones to the bytes as read above (`City.pack_for` in src/plan.stet):
- Inside its coverage, a pack never allows more speed than the zones do, in any cell or minute. The
  coverage extends at least the pack's own `reach` on each side of the scooter, or to the grid's
  edge.
- A pack is never larger than the memory that the scooter reported, padding included.
- It has just the padding that's described above, and none without a page size.
- Outside its coverage, the limit is exactly the fleet's default speed.
- A pack restricts nothing extra if the memory's whole pages have room for all that's drawn in its
  coverage. That's one rectangle for each stroke, up to 65,535. With less room, that it restricts
  little extra is only tested.
- Up to 5,000 strokes, a pack has no more extra cells than the one for the same coverage and room
  with every hidden stroke erased, and no more rectangles if it has as many extra cells
  (src/proofs/hidden_strokes.stet). That's with the first of exact copies kept, and is only tested
  for another. Nor does any pack have more extra cells than joining and merging all that's drawn
  gives.
- Making a pack and measuring its extra ground always end, without a panic.

**What's shown of a pack** (src/pack_view.stet and src/proofs/extra_ground.stet):
- Its id, coverage, speeds, rectangles, hours and size are those in its `bytes`.
- Its extra ground, and each rectangle's, is exact. `cells` counts the covered cells that the bytes
  ever make slower than the zones do, and `closed_cells` those that they close when the zones don't.
- Its `reach` is the one that it was made for.
- It's `stranded` just when the bytes close the scooter's cell at a time when the zones don't.
  Otherwise it's `over_limit` just when its share is over `max_extra_percent`.

**The choice** (src/choice.stet, `Fleet.reaches` and src/proofs/same_basis.stet):
- The reaches, and the candidate that's chosen, are as described above. So a pack strands its
  scooter only if every candidate does, and it's `good` if any is.
- The same pack is chosen, with the same reach and fit, while a scooter's *basis* stays the same.
  That's a hash of the settings, its position, its room for rectangles, its page size and the
  strokes in the candidates' coverage. †

**Check-ins** (src/check_in.stet and `Viewer.city` in src/access.stet):
- A check-in is answered from the settings of its key's fleet, and from all of that fleet's zones
  and no others. It's sent the pack unless it reported that pack's id.
- A pack that's sent fits the reported memory, and is a whole number of any reported pages.
- Two packs with one id have the same bytes, whatever zones, place, memory and page size each was
  made for. So a scooter that's sent nothing, or is shown as `current`, has the very bytes that
  would be chosen now for the place, memory and page size in its last saved check-in. † ‡
- A retry gets an answer of its own, and never a replay of an earlier response.
- An answered check-in is saved as that scooter's last, unless a later one is saved already. One
  that's dated in the future, as after the clock is set back, doesn't count as later.
- A check-in that can be read as a report with no room, and no other, is saved as `refused_at`,
  unless a later check-in or refusal is saved already, or saving fails. An answered one removes
  `refused_at`, unless a later check-in or refusal is saved already.
- A check-in is answered with the id, reach and fit of the pack that's due. It's saved with those,
  its report, its basis and that pack's extra ground. † ‡

**Status** (src/scooter.stet, `page_of` and src/proofs/following_next.stet):
- A scooter with a `refused_at` is never `current`.
- A scooter that has had a check-in answered is `outdated` just when it has a `refused_at`, when the
  id that it was last offered isn't due now or, with `min_reach`, when its basis has changed.
  Otherwise it's `current` if it reported that id, and `sent` if it didn't. † ‡
- While nothing changes, following `next` through `?outdated=true` ends, and gives each scooter that
  isn't `current` exactly once, and no other.

**Fleets** (src/state.stet, src/main.stet and src/proofs/privacy.stet):
- Only its manager can change a fleet's settings, zones and scooters, except that a scooter's key
  may change that scooter's record. This is also checked on every write.
- Those are only read for that fleet's manager or its scooters' keys.
- A pack or a status waits for its fleet's turn before it reads the zones. That it keeps the turn
  while it works, and that four fleets leave a turn for another, is only tested.
- Other fleets' data makes no difference to the answer to a check-in or a preview, or to a read of
  the settings, one zone, one scooter or its pack. Their work can still delay an answer, or get it
  refused with 429 or a timeout.
- The server library's sign-up is only reached by `/join`, and only if there's no join code or the
  request sent a text with the code's SHA-256 (src/join_code.stet).

### Where the proofs stop
- † An id or a basis is 64 bits of SHA-256, and these assume that two different inputs don't share
  one, which has a chance of 1 in 2^64 for any pair. They only compare packs from one release.
- ‡ A repeated check-in, and a status with `min_reach`, reuse what the last check-in saved. A first
  check-in is proved right, and a later check-in or status is proved right if the last check-in was.
- The proofs take a scooter's word for its position, its memory, its page size and its pack.
- They take the server library's word for its tables, for who is signed in and whose a key is, and
  that a scooter's id isn't empty.
- They start once a request's JSON has been read, and end before the answer's is written.
- They say nothing of how long a pack takes, or of running out of time or memory.

### Checked at run time
- A fleet's quotas of zones, strokes and scooters, and the range of every input.
- That a memory's whole pages hold at least one rectangle.
- That a check-in's change is made for the key that sent it.

### Only tested
- That merges are cheap. The search is greedy, and not always best. Also that cells in a row are
  joined, that a joined rectangle inside a stricter one takes no room, and that an id stays the same
  after a change that doesn't matter, such as a renaming.
- That a candidate has the id and bytes that a fleet with that `reach` gets, and that a basis stays
  the same after an edit outside every candidate's coverage.
- That a status makes no candidates, and nor does a repeated check-in that reports the pack that it
  was offered. Also that `?fit=` picks the right scooters.
- That a check-in reads the zones as they are now, and that it or its refusal is dated by when it
  arrived. Also which bodies count as a report whose only fault is a lack of room.
- That an id names the same pack as in earlier releases, for three pinned packs, and that a
  check-in from before hidden strokes were erased is outdated, and is then sent a new pack.
- That `/preview` and `/pack` use the right place, memory and page size, and that a padded pack has
  the rectangles of an unpadded one for the memory in its whole pages.
- That a zone's hours, such as "07:30", are read rightly, and that a pack's JSON text, with its
  times of day, matches its bytes.
- That the managers' routes save what was sent, and pass the caller and the inputs on to the proved
  functions. Generated runs of the whole server are compared with a plain model of a fleet.
- That the join code is read from `JOIN_CODE`, that the right one is accepted, and that it isn't
  shown, logged or saved.
- That the two lists and the writes give away nothing about other fleets. How long a reply takes
  isn't tested, and nor is what the time at the start of an id shows.
- That the server survives crashes and requests that race. test/run.stet tries the largest fleet,
  the largest pack with and without padding, seven candidates in the largest city, and that neither
  a flood of one fleet's check-ins nor four busy fleets hold up another's.
