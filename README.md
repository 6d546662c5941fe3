# Scooter Slow Zone Packs

An HTTP service that fits a city's speed zones into each scooter's small memory. Managers draw slow
zones and closed areas on a grid. A scooter checks in and gets a *pack*: the zones around it as
rectangles, merged where its memory requires. A merge takes the ground and hours of both rectangles
at the lower speed, so it can only restrict more, and managers see how much more.

## Running it

    stet build && tmp/main

It serves http://127.0.0.1:8080 and keeps its data in data/. `HOST`, `PORT` and `DATA` change those.
In another shell:

    api=127.0.0.1:8080
    field() { python3 -c "import json, sys; print(json.load(sys.stdin)['$1'])"; }

    token=$(curl -s $api/join --json '{"name": "ann", "password": "a long password"}' | field token)
    manager="Authorization: Bearer $token"
    curl $api/zones -H "$manager" --json '{"name": "School", "speed": 10,
      "hours": {"from": "07:30", "until": "09:00"}, "cells": [{"x": 100, "y": 100}, {"x": 101, "y": 100}]}'
    curl $api/zones -H "$manager" --json '{"name": "Market", "speed": 0,
      "rectangles": [{"min_x": 104, "min_y": 100, "max_x": 105, "max_y": 101}]}'

    key=$(curl -s $api/scooters -H "$manager" --json '{"name": "SN-1"}' | field key)
    curl $api/check-in -H "Authorization: Bearer $key" --json '{"position": {"x": 90, "y": 100}, "memory": 34}'
    curl "$api/scooters?outdated=true" -H "$manager"

34 bytes hold one rectangle, so the two zones become one closed area, with 8 extra cells.

## Routes

| Route | What it does |
|-|-|
| `POST /join`, `/login`, `/logout`, `DELETE /me` | A manager's account, which is one fleet |
| `GET`, `PUT /fleet` | `top_speed`, `default_speed` and `reach`, at first 25 km/h, 6 km/h and 32 cells |
| `GET`, `POST /zones`; `GET`, `PUT`, `DELETE /zones/:id` | A zone is any `cells` and `rectangles`, a `speed` (0 closes it) and optional `hours` |
| `POST /scooters`, `DELETE /scooters/:id` | Registers a scooter and shows its `key` once, or retires it |
| `GET /scooters`, `GET /scooters/:id` | Status, last check-in and that pack's extra ground. `?outdated=true` lists all but the `current` ones |
| `GET /scooters/:id/pack` | The pack that it should have now, with the extra ground of each rectangle |
| `GET /preview?x=&y=&memory=` | The same for any place and memory |
| `POST /check-in` | For a scooter's key. Takes `position`, `memory` in bytes and the id of its `pack`, if it has one. Returns `pack_id`, and `pack` unless it already has that one |

Lists take `limit` and `from`. **A filtered page can be short or empty,** so pass its `next` as
`from` until there's none.

- **Coverage.** The grid is cut into tiles of `reach` cells a side, and a pack covers the scooter's
  tile and the eight around it. A scooter should check in again before it leaves those.
- **Status** is `current` (it reported the pack that's due), `sent` (it hasn't reported that one
  yet), `outdated` or `never_seen`. So a scooter should also check in once it has installed a pack.
- **Extra ground.** `extra.cells` are slower than their zones ask in at least one minute of the day.
  `extra.closed_cells` are those of them that are closed when their zones don't close them.

## A pack's bytes

`pack.bytes` is base64 of what the controller stores. Numbers are big-endian, and an area is
`min_x`, `min_y`, `max_x` and `max_y`, two bytes each, edges included.

| Offset | Size | Holds |
|-|-|-|
| 0 | 1 | The format, 1 |
| 1 | 8 | The pack's id, which JSON has in hex |
| 9 | 8 | The coverage area |
| 17, 18 | 1 each | The top speed and the default speed |
| 19 | 2 | The number of rectangles |
| 21 | 13 each | An area (8), its speed (1), its first minute of the day (2) and how many minutes it lasts (2), which may pass midnight |

Outside the coverage, the limit is the default speed. Inside, it's the lowest of the top speed and
the speeds of the rectangles that have that cell and minute.

## What's proved, and what's tested

Proved for every pack that's made, from the zones as drawn to the bytes as read above
(`City.pack_for` in src/plan.stet):
- Inside its coverage, a pack never allows more speed than the zones do, in any cell or minute. The
  coverage extends at least `reach` cells on each side of the scooter, or to the grid's edge.
- A pack is never larger than the memory that the scooter reported.
- Outside its coverage, the limit is exactly the fleet's default speed.
- With room for a rectangle for every cell and rectangle that's drawn nearby, up to 65,535, a pack
  restricts nothing extra.

It's also proved that a scooter's status is `current` just when it last reported, and was last told
to carry, the id that's due now, and that a fleet's rows are only opened for its manager or its keys.

Checked on every write: only a manager changes a fleet's data, and a scooter only its own row.

Only tested:
- That merging finishes, without a panic, and picks cheap merges. It's greedy, and not always best.
- The counts of extra ground, against a plain count of cells.
- That a pack's id, a 64-bit hash, changes when nearby zones or the settings do.
- The routes: that they load all of a fleet's zones and send the pack unchanged, keep fleets apart,
  and survive crashes and requests that race. test/run.stet tries the largest fleet.
