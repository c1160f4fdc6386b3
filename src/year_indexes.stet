// The two saved indexes of the photos, by their earliest and their latest years.
import bytes
import ./clues { PhotoId }
import ./encoding { decode, index_key, index_start }
import ./spans { End, Span }
import ./tree { Update, Damaged, Tree }

// The entries of one end's index whose positions are from `first` to `last`.
pub data Window { end: End, first: Int, last: Int }

pub spec fn Window.has(self, range: Span) -> Bool { @first <= range.position(@end) <= @last }

// A range is none if the photo doesn't exist at that time.
pub fn Window.holds(self, range: Span?) -> Bool {
  range is some(span) and @first <= span.position(@end) <= @last
}

fn Window.keys(self) -> (List<u8>, List<u8>) {
  (index_start(@end, @first), index_start(@end, @last + 1))
}

pub fn Window.count_saved(self, edit stored: Tree) -> Int {
  (from, to) = @keys()
  stored.count(from, to)
}

// Each entry holds both ends of a range, so no photo has to be read.
pub fn Window.each_saved<E>(self, stored: Tree, visit: fn(PhotoId, Span) fails E) {
  (from, to) = @keys()
  stored.scan(from, to, (key, value) => {
    range = decode<Span>(value)
    if encoding.position_in(key) != range.position(@end) {
      fail Damaged { detail: "an index entry is out of place" }
    }

    visit(encoding.indexed_photo_in(key), range)
  })
}

// Moves a photo's entries in both indexes. A range is none if the photo doesn't exist at that time.
pub fn reindex(edit updates: List<Update>, id: PhotoId, was: Span?, now: Span?) {
  if now == was { return }
  for end in End.all {
    if was is some(range) and now?.position(end) != range.position(end) {
      updates.push(Update { key: index_key(end, range, id), value: none })
    }

    if now is some(range) {
      updates.push(Update { key: index_key(end, range, id), value: bytes.encode(range) })
    }
  }
}
