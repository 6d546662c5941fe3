// What a pack's id and a basis have in common. Each is a hash of some source bytes, and outlives a
// release, since scooters keep their ids and check-ins are saved with both.
import sha256
import ./pack { PageSize, number_at, unpaged }

pub type Digest = u64

// This is in the source of both. Add one to it whenever a plan comes to give other bytes, or a
// basis to give another choice, fit or extra ground. Otherwise an old id would name a new pack, or
// a saved check-in would be reused when it's no longer right. Doing so outdates every scooter.
pub const version = 2

pub fn of(source: [u8]) -> Digest {
  sha256.sha256(source).be64(0) else panic("a digest has 32 bytes")
}

// Whether two different sources have hashes that start with the same 64 bits. No proof can rule
// that out, and its chance is 1 in 2^64. The proofs assume only this, so it doesn't call `of`.
pub fn collide(a: [u8], b: [u8]) -> Bool {
  a != b and sha256.sha256(a).be64(0) == sha256.sha256(b).be64(0)
}

// Ends a source. It adds nothing for `unpaged`, because ids and bases were given out before there
// were page sizes, and changing those would have outdated every scooter that has none. Two sources
// still can't be confused, since these two bytes follow rules of 13 bytes each.
pub fn put_page_size(edit out: List<u8>, page_size: PageSize) {
  claim out[..(old out).size] == old out and ends_with_page_size(out, (old out).size, page_size)

  if page_size != unpaged { out.put_be16(u16(page_size)) }
}

pub spec fn ends_with_page_size(source: [u8], at: Int, page_size: PageSize) -> Bool {
  if page_size == unpaged { return source.size == at }
  source.size == at + 2 and number_at(source, at) == page_size
}
