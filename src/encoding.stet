// How an album is laid out in the tree. Each key is its section's prefix, and then:
// - counters: nothing more. Its value is the last ids that were given out.
// - photos and clues: the id. Its value is the record.
// - names: the name, folded so that its spellings are alike. Its value is the photo's id.
// - by_earliest and by_latest: where that end of a range sorts, and the photo's id. Its value is
//   the whole range.
import bytes { Bytes }
import unicode
import ./clues { ClueId, PhotoId }
import ./spans { End, Span }
import ./tree { Damaged, Tree }

pub table Section | prefix: u8 {
  counters        | 0
  photos          | 1
  names           | 2
  clues           | 3
  by_earliest     | 4
  by_latest       | 5
}

pub fn counters_key() -> List<u8> { [Section.counters.prefix] }
pub fn photo_key(id: PhotoId) -> List<u8> { numbered_key(:photos, Int(id)) }
pub fn clue_key(id: ClueId) -> List<u8> { numbered_key(:clues, Int(id)) }

pub fn name_key(name: Str) -> List<u8> { concat([[Section.names.prefix], unicode.name_key(name)]) }

pub fn index_key(end: End, range: Span, id: PhotoId) -> List<u8> {
  concat([[index_of(end).prefix], encode_number(range.position(end)), encode_number(Int(id))])
}

// This sorts just before an index's entries at this position.
pub fn index_start(end: End, position: Int) -> List<u8> { numbered_key(index_of(end), position) }

table index_of(end: End) -> Section {
  :earliest => :by_earliest
  :latest   => :by_latest
}

fn numbered_key(section: Section, number: Int) -> List<u8> {
  concat([[section.prefix], encode_number(number)])
}

// Reads a `photo_key`.
pub fn photo_in(key: [u8]) -> PhotoId { decode_photo_id(key[1..]) }

// These two read an `index_key`.
pub fn position_in(key: [u8]) -> Int { decode_number(key[1..]) }
pub fn indexed_photo_in(key: [u8]) -> PhotoId { decode_photo_id(key[1 + number_bytes..]) }

// Visits each of a section's keys, with its value.
pub fn scan<E>(stored: Tree, section: Section, visit: fn([u8], [u8]) fails E) {
  stored.scan([section.prefix], [section.prefix + 1], visit)
}

pub fn count(edit stored: Tree, section: Section) -> Int {
  stored.count([section.prefix], [section.prefix + 1])
}

pub fn decode<T: Bytes<bytes.Anywhere> + Owned>(saved: [u8]) -> T {
  bytes.try_decode<T>(saved) else fail Damaged { detail: "a record can't be read" }
}

pub fn encode_photo_id(id: PhotoId) -> List<u8> { copy encode_number(Int(id))[..] }
pub fn decode_photo_id(encoded: [u8]) -> PhotoId { PhotoId(decode_number(encoded)) }

const number_bytes = 8

// With its sign bit flipped, a number's bytes sort as the number does.
fn encode_number(number: Int) -> [u8; number_bytes] { (u64.wrap(number) ^ (1 << 63)).be_bytes() }

fn decode_number(encoded: [u8]) -> Int {
  Int.wrap((encoded.be64(0) else fail Damaged { detail: "a number is cut short" }) ^ (1 << 63))
}
