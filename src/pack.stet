// A pack, and the bytes that a controller stores. README.md describes their layout.
import codec
import ./fleet { Speed }
import ./grid { Cell, Rect }
import ./hours { Minute }
import ./rule { Ride, Rule, any_forbids }

pub const header_size = 21
pub const rule_size = 13

const format_version = 1
const padding_byte = 255

// The header counts the rules in two bytes.
pub const max_rules = 65_535

// A controller's room for a pack, in bytes. With no room for a rule, no restriction could be kept.
pub type Memory = Int where it >= header_size + rule_size

// How many bytes a controller writes at a time.
pub type PageSize = Int where 1 <= it <= 4_096

// Any pack is a whole number of these, so it needs no padding.
pub const unpaged = 1

// Where a controller keeps its pack.
pub data Flash { memory: Memory, page_size: PageSize = unpaged } where has_room(memory, page_size)

// A pack is padded to whole pages and still has to fit, so a part of a page is no use.
fn usable_bytes(memory: Int, page_size: PageSize) -> Int { memory - memory % page_size }

pub fn has_room(memory: Int, page_size: PageSize) -> Bool {
  claim result == (padded_size(1, page_size) <= memory)

  usable_bytes(memory, page_size) >= header_size + rule_size
}

// The size of a pack with this many rules, from README.md's description of it.
pub spec fn padded_size(rule_count: Int, page_size: PageSize) -> Int {
  (21 + 13 * rule_count).ceil_div(page_size) * page_size
}

pub type PackId = u64

pub fn id_text(id: PackId) -> Text {
  claim codec.hex_decoded(result) is some(digits) and digits == id.be_bytes()

  codec.hex(id.be_bytes())
}

pub data Pack {
  id: PackId,
  coverage: Rect,
  top_speed: Speed,
  default_speed: Speed,
  rules: List<Rule>,
  page_size: PageSize,
} where rules.size <= max_rules

pub spec fn Pack.allows(self, ride: Ride) -> Bool {
  if @coverage.has(ride.cell) {
    ride.speed <= @top_speed and not any_forbids(@rules, ride)
  } else {
    ride.speed <= @default_speed
  }
}

// What a controller makes of its bytes, from README.md's description of them.
pub spec fn controller_allows(stored: [u8], ride: Ride) -> Bool {
  if not stored_area_has(stored, 9, ride.cell) { return ride.speed <= byte_at(stored, 18) }
  ride.speed <= byte_at(stored, 17)
    and not (any i in 0..number_at(stored, 19) { stored_rule_forbids(stored, 21 + 13 * i, ride) })
}

pub spec fn stored_rule_forbids(stored: [u8], at: Int, ride: Ride) -> Bool {
  stored_area_has(stored, at, ride.cell)
    and stored_hours_have(stored, at + 9, ride.minute)
    and ride.speed > byte_at(stored, at + 8)
}

pub spec fn stored_hours_have(stored: [u8], at: Int, minute: Minute) -> Bool {
  (start, length) = (number_at(stored, at), number_at(stored, at + 2))
  (minute + 1_440 - start) % 1_440 < length
}

spec fn stored_area_has(stored: [u8], at: Int, cell: Cell) -> Bool {
  number_at(stored, at) <= cell.x <= number_at(stored, at + 4)
    and number_at(stored, at + 2) <= cell.y <= number_at(stored, at + 6)
}

pub spec fn byte_at(stored: [u8], at: Int) -> Int { stored.get(at) else 0 }

pub spec fn number_at(stored: [u8], at: Int) -> Int {
  byte_at(stored, at) * 256 + byte_at(stored, at + 1)
}

// How many rules a pack can have and still fit.
pub fn Flash.capacity(self) -> Int {
  claim 1 <= result <= max_rules
  claim every count in 0..=max_rules {
    (count <= result) == (padded_size(count, @page_size) <= @memory)
  }

  min((usable_bytes(@memory, @page_size) - header_size) / rule_size, max_rules)
}

pub fn Pack.encode(self) -> List<u8> {
  claim @is_stored_in(result)
  claim every ride: Ride { controller_allows(result, ride) == @allows(ride) }

  var out: List<u8> = [format_version]
  out.put_be64(@id)
  put_area(edit out, @coverage)
  out.push(u8(@top_speed))
  out.push(u8(@default_speed))
  out.put_be16(u16(@rules.size))
  put_rules(edit out, @rules)
  out.grow_to(out.size.round_up(@page_size), padding_byte)
  out
}

// Whether the bytes have each of this pack's fields at its offset, and then only its padding.
pub spec fn Pack.is_stored_in(self, stored: [u8]) -> Bool {
  stored.size == padded_size(@rules.size, @page_size)
    and stored[0] == 1
    and stored[1..9] == @id.be_bytes()
    and holds_area(stored, 9, @coverage)
    and byte_at(stored, 17) == @top_speed
    and byte_at(stored, 18) == @default_speed
    and number_at(stored, 19) == @rules.size
    and every i, held in @rules { holds_rule(stored, 21 + 13 * i, held) }
    and every at in 21 + 13 * @rules.size..stored.size { byte_at(stored, at) == 255 }
}

pub spec fn holds_area(stored: [u8], at: Int, area: Rect) -> Bool {
  number_at(stored, at) == area.min_x
    and number_at(stored, at + 2) == area.min_y
    and number_at(stored, at + 4) == area.max_x
    and number_at(stored, at + 6) == area.max_y
}

pub spec fn holds_rule(stored: [u8], at: Int, held: Rule) -> Bool {
  holds_area(stored, at, held.area)
    and byte_at(stored, at + 8) == held.speed
    and number_at(stored, at + 9) == held.hours.start
    and number_at(stored, at + 11) == held.hours.length
}

pub fn put_rules(edit out: List<u8>, rules: [Rule]) {
  spec start = (old out).size
  claim out.size == start + rule_size * rules.size and out[..start] == old out
  claim every i, held in rules { holds_rule(out, start + rule_size * i, held) }

  for next in rules { put_rule(edit out, next) }
}

fn put_rule(edit out: List<u8>, next: Rule) {
  claim out.size == (old out).size + rule_size and out[..(old out).size] == old out
  claim holds_rule(out, (old out).size, next)

  put_area(edit out, next.area)
  out.push(u8(next.speed))
  out.put_be16(u16(next.hours.start))
  out.put_be16(u16(next.hours.length))
}

pub fn put_area(edit out: List<u8>, area: Rect) {
  claim out.size == (old out).size + 8 and out[..(old out).size] == old out
  claim holds_area(out, (old out).size, area)

  out.put_be16(u16(area.min_x))
  out.put_be16(u16(area.min_y))
  out.put_be16(u16(area.max_x))
  out.put_be16(u16(area.max_y))
}
