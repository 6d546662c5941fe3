# Scooter Slow Zone Packs

Rental scooters have to slow down near schools and stop at closed streets, but an older scooter's
controller has room for only a few map shapes. This HTTP service makes a city's rules fit.

A fleet's manager draws *zones* on a grid of square cells. Each zone has a speed limit, and may have
hours. A speed of 0 closes it. A scooter *checks in* with its position and the size of its memory,
and is sent a *pack*, which has the zones around it as rectangles. If they don't all fit, some are
*merged* into one rectangle that has the ground and hours of both, at the lower speed. So a pack may
restrict more than the zones do, but never less. The manager can see how much more, and which
scooters need a new pack.

## Sending a scooter its pack

Build and start the server:

    stet build && tmp/main

In another shell, make a manager's account and draw two zones:

    api=127.0.0.1:8080
    field() { python3 -c "import json, sys; print(json.load(sys.stdin)['$1'])"; }

    token=$(curl -s $api/join --json '{"name": "ann", "password": "a long password"}' | field token)
    manager="Authorization: Bearer $token"
    curl -s $api/zones -H "$manager" --json '{"name": "School", "speed": 10,
      "hours": {"from": "07:30", "until": "09:00"}, "cells": [{"x": 100, "y": 100}, {"x": 101, "y": 100}]}'
    curl -s $api/zones -H "$manager" --json '{"name": "Market", "speed": 0,
      "rectangles": [{"min_x": 104, "min_y": 100, "max_x": 105, "max_y": 101}]}'

Register a scooter, and check in with the key that it's given:

    key=$(curl -s $api/scooters -H "$manager" --json '{"name": "SN-1"}' | field key)
    scooter="Authorization: Bearer $key"
    report='"position": {"x": 90, "y": 100}, "memory": 34'
    answer=$(curl -s $api/check-in -H "$scooter" --json "{$report}")
    echo "$answer" | python3 -m json.tool

A memory of 34 bytes holds one rectangle, so the two zones become one closed area, from (100, 100)
to (105, 101). The answer shows that this restricts 8 extra cells. Once the scooter has stored
`pack.bytes`, it checks in again with the pack's id, and its manager then sees it as `current`:

    id=$(echo "$answer" | field pack_id)
    curl -s $api/check-in -H "$scooter" --json "{$report, \"pack\": \"$id\"}"
    curl -s $api/scooters -H "$manager"

## Setting up the server

The server reads these environment variables.

| Variable | What it sets |
|-|-|
| `HOST`, `PORT` | The server listens here. The default is 127.0.0.1:8080. |
| `DATA` | The server keeps its data in this folder. The default is data/. |
| `HOSTS` | This lists the server's names, with commas between them. If it's set, a request for any other domain name gets 421. |
| `JOIN_CODE` | If this is set, `/join` gets 403 unless its body has exactly this text as `code`. Make it long and random. It's never shown, logged or saved, and existing accounts don't need it. |

## How a pack is made

**Coverage.** A pack describes only the ground near its scooter, which is its *coverage*. The grid
is cut into square tiles, and a pack covers the scooter's tile and the eight around it. The side of
a tile, in cells, is the pack's *reach*. Inside the coverage, the fleet's `top_speed` applies
wherever no rectangle does. Outside it, the scooter is held to the fleet's cautious `default_speed`,
so it should check in again before it leaves.

**Extra ground.** A pack's `extra.cells` counts the cells that it makes slower than their zones do,
in at least one minute of the day. Its `extra.closed_cells` counts those that it closes when their
zones don't. Its *share* is its extra cells divided by all the cells in its coverage.

**Fit.** A pack's `fit` says how well it suits its scooter. It's `stranded` if it closes the
scooter's own cell in a minute when the zones leave that open. Otherwise it's `over_limit` if its
share is over the fleet's `max_extra_percent`, and `good` if it isn't.

**The choice of reach.** A smaller coverage has fewer zones to merge. So a fleet may set
`min_reach`, and the server then tries the fleet's `reach` and each half of it, down to `min_reach`.
For example, 32 and 5 give 32, 16, 8 and 5. The packs for those reaches are the *candidates*, and
without `min_reach` there's only the first. The one that's chosen is the pack that's *due*. It's the
`good` one with the largest reach, or else the `over_limit` one with the smallest share, or else the
one with the smallest share. A tie goes to the larger reach.

**Hidden strokes.** Each cell or rectangle that a zone is drawn with is a *stroke*. A stroke is
*hidden* if, inside the coverage, one other stroke has all of its ground and hours at its speed or
less, or if others together are strictly slower in each of its cells and minutes. Of exact copies,
one isn't hidden. Each candidate is made both as drawn and with the hidden strokes erased, and the
one with fewer extra cells is used, or else the one with fewer rectangles.

**Pages.** Some controllers write their memory a page at a time. Such a scooter reports a
`page_size`, from 1 to 4,096 bytes, and its pack is padded to whole pages. Only the whole pages in
its memory then count as its *room*. A pack with one rectangle takes 34 bytes, so a check-in with
less room than that gets 400, even where no zone is near.

## Keeping track of scooters

Each scooter has one of four statuses.

| Status | What it means |
|-|-|
| `current` | It has reported the pack that's due. |
| `sent` | It was sent that pack, but hasn't reported it yet. |
| `outdated` | The zones near it or the settings have changed since it checked in, or it was refused for lack of room. |
| `never_seen` | It has never had a check-in answered. |

A scooter's `last_check_in` is its latest check-in that was answered. That has its `report`, with
any page size, and its pack's extra ground, reach and fit.

If a check-in's only fault is that it has between 0 and 33 bytes of room, the scooter gains
`refused_at`, which is the time when that check-in arrived. The scooter is then `outdated`, or still
`never_seen`, and keeps its `last_check_in`. The next check-in that's answered removes `refused_at`.
A check-in that's refused for any other reason changes nothing.

A check-in is always answered afresh, whatever its `idempotency-key`. If two overlap, the one that
arrived last is kept, so a scooter should ignore an answer once it has asked again.

## Routes

| Route | What it does |
|-|-|
| `POST /join`, `/login`, `/logout`; `DELETE /me` | These manage an account. Each account is the manager of one fleet. |
| `GET`, `PUT /fleet` | These show and set `top_speed`, `default_speed` and `reach`, which start at 25 km/h, 6 km/h and 32 cells. `min_reach` (1 to `reach`) and `max_extra_percent` (0 to 100) are unset unless the last PUT gave them. |
| `GET`, `POST /zones`; `GET`, `PUT`, `DELETE /zones/:id` | These manage zones. A zone has a `name`, a `speed`, any `cells` and `rectangles`, and optional `hours`. |
| `POST /scooters`; `DELETE /scooters/:id` | The first registers a scooter and shows its `key` once. The second retires it. |
| `GET /scooters`, `GET /scooters/:id` | These show a scooter's status, its `last_check_in` and any `refused_at`. `?outdated=true` lists all but the `current` ones, and `?fit=` lists those whose `last_check_in` has that fit. |
| `GET /scooters/:id/pack` | This shows the pack that's due now for the report in its `last_check_in`, with the extra ground of each rectangle. It gets 409 if there's no such report. |
| `GET /preview?x=&y=&memory=` | This shows the same for any place and memory, and an optional `page_size`. It gets 400 for too little room. |
| `POST /check-in` | This is the only route for a scooter's key. It takes `position`, `memory`, and optionally `page_size` and the id of the scooter's `pack`. It returns `pack_id`, `reach` and `fit`, and also `pack` unless the scooter has that one. |
| `GET /healthz` | This returns 200 while the server is up, and needs no token or join code. |

The two lists take `limit`, from 1 to 200, and `from`. A filtered list can come back short or empty
before its end, so pass its `next` as `from` until there's none.

Making a pack can take seconds, so fleets take *turns* at check-ins, packs and statuses. While up to
four other fleets are busy, there's always a turn for a fleet's scooters and one for its manager. A
request that has waited 10 s gets 429 `busy` with a `Retry-After`, and isn't saved.

## Limits

- An edit to the zones or settings protects nobody until their scooter next checks in.
- A closed area outside a pack's coverage gets the default speed, like any other cell there.
- Controllers need a clock on city time, and have to read the format below. It holds at most 65,535
  rectangles, however much memory they have.
- Of the packs with and without the hidden strokes, the one with fewer extra cells is used, even if
  it strands a rider and the other wouldn't. That's shown as `stranded`.
- Hidden strokes are only erased from a coverage that has at most 5,000 strokes under the top speed.
  One with more is packed as drawn, so a hidden stroke can cost it extra ground. Erasing takes up to
  3 s, for 5,000 strokes that each fill the widest coverage.
- Controllers can't number their check-ins, so one that the network holds up replaces a newer one,
  until the scooter next checks in.
- A check-in that's refused for anything but a lack of room leaves a `current` scooter `current`.
- It takes five busy accounts to shut others out of check-ins, packs and statuses, on a server with
  1 GB of memory or more. Four fleets with the largest cities can use about 450 MB between them, and
  once about half of memory is in use, other packs wait for theirs. With 512 MB, four such fleets
  held up a check-in for as long as 20 s, and two didn't.
- Without `JOIN_CODE`, anyone may join. Turns and quotas are for each account, so someone with many
  accounts can fill the server's memory. Setting a code removes no account that's there already, and
  wrong guesses at it aren't limited.

## A pack's bytes

`pack.bytes` is what the controller stores, in base64. Numbers are big-endian. An area is `min_x`,
`min_y`, `max_x` and `max_y`, in two bytes each, and includes its edges.

| Offset | Size | Holds |
|-|-|-|
| 0 | 1 | The format, 1 |
| 1 | 8 | The pack's id, which JSON has in hex |
| 9 | 8 | The coverage area |
| 17, 18 | 1 each | The top speed and the default speed |
| 19 | 2 | The number of rectangles |
| 21 | 13 each | An area (8), its speed (1), its first minute of the day (2) and how many minutes it lasts (2), which may pass midnight |
| After those | 0 to 4,095 | Padding, if there's a page size |

Outside the coverage, the limit is the default speed. Inside, it's the lowest of the top speed and
the speeds of the rectangles that have that cell and minute.

The padding is as many bytes of 255 as bring the pack up to a multiple of the page size, which may
be none. `size` counts them. They add no extra ground, since the number of rectangles tells a
controller where to stop reading. A padded pack still has to fit, so 47 bytes in pages of 8 hold one
rectangle, and not two. Each page size has its own ids, so a scooter that changes it is sent its
pack again. Pages of 1 byte are the same as no page size.

## What's proved, and what's only tested

`stet prove` proves the code's claims for every input, and `stet test --scripts` runs the tests.

### Proved

**A pack is safe, and it fits** (src/packing.stet and src/contest.stet).
- Inside its coverage, a pack's bytes never allow more speed than the zones do, in any cell or
  minute. Outside, they allow exactly the default speed. The coverage extends at least the pack's
  reach on each side of the scooter, or to the grid's edge.
- A pack is never larger than the scooter's memory, and has just the padding described above.
- A pack restricts nothing extra if there's room for a rectangle for each stroke in its coverage,
  and those are at most 65,535.
- Up to 5,000 strokes, a pack has no more extra cells than it would with the hidden strokes erased,
  and no more rectangles if it has as many. The proof keeps the first of exact copies. No pack has
  more extra cells than the one that's made as drawn.
- Making a pack and measuring it always end, without a crash.

**What's shown of a pack is true** (src/pack_view.stet and src/choice.stet).
- Its id, coverage, speeds, rectangles, hours and size are those in its bytes, and its reach is the
  one that it was made for.
- Its extra ground, each rectangle's extra ground and its fit are exactly as defined above.
- The reaches that are tried, and the candidate that's chosen, are as described above. So a pack
  strands its scooter only if every candidate does, and it's `good` if any is.

**A check-in is answered and saved correctly** (src/check_in.stet and src/basis.stet).
- It's answered from the settings and all the zones of its key's fleet, and never by replaying an
  earlier response. It's sent the pack unless it reported that pack's id.
- It's answered with the id, reach and fit of the pack that's due, and is saved with those, its
  report and that pack's extra ground.
- It's also saved with its *basis*, which is a hash of the settings, its position, its room for
  rectangles, its page size and the strokes in the candidates' coverage. While the basis stays the
  same, so do the pack that's due, its reach and its fit.
- Two packs with one id have the same bytes. So a scooter that's sent nothing, or is shown as
  `current`, has the very bytes that are due for its last saved report.
- An answered check-in is saved as the scooter's last, unless a later one is saved already. It
  removes `refused_at`, unless a later check-in or refusal is saved already. A saved time that's in
  the future, as after the clock is set back, doesn't count as later.
- A check-in that can be read as a report with no room, and no other, is saved as `refused_at`,
  unless a later check-in or refusal is saved already, or saving fails.

**A scooter's status is right** (src/scooter.stet and src/scooter_routes.stet).
- A scooter with a `refused_at` is never `current`.
- A scooter that has had a check-in answered is `outdated` just when it has a `refused_at`, when the
  id that it was last offered isn't due now or, with `min_reach`, when its basis has changed.
  Otherwise it's `current` if it reported that id, and `sent` if it didn't.
- While nothing changes, following `next` through `?outdated=true` comes to an end, and lists each
  scooter that isn't `current` exactly once, and no other.

**Fleets are kept apart** (src/state.stet, src/main.stet and src/proofs/privacy.stet).
- Only its manager can change a fleet's settings, zones and scooters, except that a scooter's key
  may change that scooter's record. They're only read for that manager and those keys.
- Other fleets' data makes no difference to a check-in or a preview, or to a read of the settings,
  one zone, one scooter or its pack. Their work can still delay an answer, or get it refused with
  429 or a timeout.
- A pack or a status waits for its fleet's turn before it reads the zones.
- Only `/join` reaches the server library's sign-up, and only if there's no join code or the request
  sent a text with the code's SHA-256.

### What the proofs assume

- An id or a basis is 64 bits of SHA-256. The proofs about them assume that two different inputs
  don't share one, which has a chance of 1 in 2^64 for any pair. They only compare packs from one
  release.
- A repeated check-in, and a status with `min_reach`, reuse what the last check-in saved. A first
  check-in is proved right, and a later check-in or status is proved right if the last check-in was.
- The proofs take a scooter's word for its position, its memory, its page size and its pack.
- They take the server library's word for its tables, for who is signed in, for whose a key is, and
  that a scooter's id isn't empty.
- They start once a request's JSON has been read, and end before the answer's is written.
- They say nothing of how long a pack takes, or of running out of time or memory.

### Checked on every request

The server checks the range of every input, that a memory has room for a rectangle, and that a fleet
is within its quotas. On every write, it also checks that the caller may change those records, and
that a check-in is saved for the key that sent it.

### Only tested

- Merging adds little extra ground, though its search is greedy and doesn't always find the least.
  Cells in a row are joined, and a joined rectangle inside a stricter one takes no room. Hidden
  strokes also cost a pack nothing if the last of exact copies is kept.
- An id survives a change that doesn't matter, such as a renaming, and a basis survives an edit
  outside every candidate's coverage. A candidate is the pack that a fleet with that reach gets.
- A few pinned ids, packs and bases are the same as in earlier releases. A check-in from before
  hidden strokes were erased is outdated, and its scooter is then sent a new pack.
- A status makes no candidates, and nor does a repeated check-in that reports the pack that it was
  offered. `?fit=` picks the right scooters.
- A check-in reads the zones as they are now, and it or its refusal is dated by when it arrived. The
  right bodies count as reports whose only fault is a lack of room.
- `/preview` and `/pack` use the right place, memory and page size. A padded pack has the rectangles
  of an unpadded one for the same room.
- Hours such as "07:30" are read correctly, and a pack's JSON text matches its bytes.
- The managers' routes save what was sent, and pass the caller and the inputs on to the proved
  functions. Generated runs of the whole server are compared with a plain model of a fleet.
- The join code is read from `JOIN_CODE`, the right one is accepted, and it isn't shown, logged or
  saved.
- The two lists and the writes give away nothing about other fleets. How long a reply takes isn't
  tested, and nor is what the time at the start of an id shows.
- A request keeps its turn while it works, and four busy fleets leave a turn for another.
- The server survives crashes and requests that race. test/run.stet tries the built server with the
  largest fleet, the largest pack with and without padding, seven candidates and a flood of
  check-ins.

NOTES.md lists the rules that must always hold and the finer ones that this page leaves out.
AGENTS.md says where things are in the code.
