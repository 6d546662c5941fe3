// How a pack is shown in JSON.
import json { Json }
import ./fleet { Speed }
import ./grid { Rect }
import ./hours { Window }
import ./pack
import ./plan { Packed }
import ./rule { Rule }

pub data RectangleView is Json { area: Rect, speed: Speed, hours: Window? }

fn rectangle(shown: Rule) -> RectangleView {
  RectangleView { area: shown.area, speed: shown.speed, hours: shown.hours.window() }
}

// `bytes` is what the controller stores, and the other fields say what's in it.
pub data PackView is Json {
  id: Text,
  coverage: Rect,
  top_speed: Speed,
  default_speed: Speed,
  rectangles: List<RectangleView>,
  size: Size,
  bytes: List<u8>,
}

pub fn of(packed: Packed) -> PackView {
  claim result.bytes == packed.bytes

  PackView {
    id: pack.id_text(packed.pack.id),
    coverage: packed.pack.coverage,
    top_speed: packed.pack.top_speed,
    default_speed: packed.pack.default_speed,
    rectangles: packed.pack.rules.map(rectangle),
    size: packed.bytes.size,
    bytes: packed.bytes,
  }
}
