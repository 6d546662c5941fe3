// How a pack is shown in JSON.
import json { Json }
import ./extra { Extra }
import ./fleet { Speed }
import ./grid { Rect }
import ./hours { Window }
import ./pack
import ./plan { Packed }
import ./rule { Rule }

pub data RectangleView is Json { area: Rect, speed: Speed, hours: Window?, extra: Extra }

fn rectangle(shown: Rule, its_extra: Extra) -> RectangleView {
  RectangleView {
    area: shown.area,
    speed: shown.speed,
    hours: shown.hours.window(),
    extra: its_extra,
  }
}

// `bytes` is what the controller stores, and the other fields say what's in it.
pub data PackView is Json {
  id: Text,
  coverage: Rect,
  top_speed: Speed,
  default_speed: Speed,
  rectangles: List<RectangleView>,
  extra: Extra,
  size: Size,
  bytes: List<u8>,
}

pub fn of(packed: Packed) -> PackView {
  claim result.bytes == packed.bytes

  (rules, measured) = (packed.pack.rules, extra.measure(packed))
  PackView {
    id: pack.id_text(packed.pack.id),
    coverage: packed.pack.coverage,
    top_speed: packed.pack.top_speed,
    default_speed: packed.pack.default_speed,
    rectangles: List.filled_by(rules.size, at => rectangle(rules[at], measured.by_rule[at])),
    extra: measured.total,
    size: packed.bytes.size,
    bytes: packed.bytes,
  }
}
