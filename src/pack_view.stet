// How a pack is shown in JSON.
part proofs/extra_ground

import codec
import json { Json }
import ./city { City }
import ./extra { Extra }
import ./fit { Fit }
import ./fleet { Reach, Speed }
import ./grid { Cell, Rect }
import ./hours { Minute, Window }
import ./pack { byte_at, holds_area, number_at }
import ./packing { Packed }
import ./rule { Ride, Rule, any_forbids, is_zoned }

pub data RectangleView is Json { area: Rect, speed: Speed, hours: Window?, extra: Extra }

spec fn RectangleView.is_stored_at(self, stored: [u8], at: Int) -> Bool {
  holds_area(stored, at, @area) and byte_at(stored, at + 8) == @speed and every minute: Minute {
    hours.is_during(@hours, minute) == pack.stored_hours_have(stored, at + 9, minute)
  }
}

fn rectangle(shown: Rule, its_extra: Extra) -> RectangleView {
  RectangleView {
    area: shown.area,
    speed: shown.speed,
    hours: shown.hours.window(),
    extra: its_extra,
  }
}

// `bytes` is what the controller stores, and the other fields describe it.
pub data PackView is Json {
  id: Text,
  reach: Reach,
  fit: Fit,
  coverage: Rect,
  top_speed: Speed,
  default_speed: Speed,
  rectangles: List<RectangleView>,
  extra: Extra,
  size: Size,
  bytes: List<u8>,
}

// How the pack is shown for a scooter at `position`.
pub fn of(packed: Packed, position: Cell) -> PackView {
  claim terminates
  claim never panics
  claim result.reach == packed.plan.reach
  claim result.extra == extra.measure(packed).total
  claim every i, shown in result.rectangles { extra.measure(packed).by_rule.get(i) == shown.extra }
  claim result.bytes == packed.bytes and result.size == result.bytes.size

  // What a manager reads is what the controller does, at the offsets that README.md gives.
  claim result.size == pack.padded_size(result.rectangles.size, packed.plan.page_size)
  claim every at in 21 + 13 * result.rectangles.size..result.size {
    byte_at(result.bytes, at) == 255
  }

  claim codec.hex_decoded(result.id) == some(result.bytes[1..9])
  claim holds_area(result.bytes, 9, result.coverage)
  claim byte_at(result.bytes, 17) == result.top_speed
    and byte_at(result.bytes, 18) == result.default_speed
  claim number_at(result.bytes, 19) == result.rectangles.size
  claim every i, shown in result.rectangles { shown.is_stored_at(result.bytes, 21 + 13 * i) }

  (rules, measured) = (packed.pack.rules, extra.measure(packed))
  PackView {
    id: pack.id_text(packed.pack.id),
    reach: packed.plan.reach,
    fit: fit.of(packed, measured.total, position),
    coverage: packed.pack.coverage,
    top_speed: packed.pack.top_speed,
    default_speed: packed.pack.default_speed,
    rectangles: List.filled_by(rules.size, at => rectangle(rules[at], measured.by_rule[at])),
    extra: measured.total,
    size: packed.bytes.size,
    bytes: packed.bytes,
  }
}
