// The album's records, as they're laid out in the tree. Each is read when it's first needed, and
// edits stay in memory until they're asked for as one batch of changes.
import bytes { Bytes }
import io
import unicode
import ./clues { Clue, ClueId, PhotoId, calendar }
import ./spans { End, Span, Years }
import ./tree { Change, Damaged, Tree }

// Each key begins with the prefix of its section.
table Section | prefix: u8 {
  counters    | 0
  photos      | 1
  names       | 2
  clues       | 3
  by_earliest | 4
  by_latest   | 5
}

// Ids aren't used again, so a number that a cousin wrote down never comes to mean something else.
data Counters { last_photo: PhotoId = 0, last_clue: ClueId = 0 }

// Only this module writes the fields, since it has to note each edit.
pub type Photo {
  pub readonly name: Text,
  pub readonly clues: List<ClueId> = [],
  earliest: Bound? = none,
  latest: Bound? = none,

  // Together, the photos' trial years satisfy every link between two photos, though they ignore the
  // calendar. They show that the links agree even where no photo has a date.
  pub readonly trial_year: Years = 0,
}

// One end of a photo's range, and the clue that sets it. That clue's other photo has a bound in its
// turn, and so on back to the calendar.
pub data Bound { year: Years, clue: ClueId }

pub fn Photo.bound(self, end: End) -> Bound? {
  if end is :latest { @latest } else { @earliest }
}

pub fn Photo.range(self) -> Span { Span { low: @earliest?.year, high: @latest?.year } }

Counters is Bytes { is_saved = true }
Photo is Bytes { is_saved = true }

pub type Refusal =
  | no_such_photo(Text)
  | name_taken(Text)
  | no_such_clue(ClueId)
  | still_has_clues(name: Text, clues: List<ClueId>)

// A record that's listed as edited, and isn't in memory, has been removed.
pub type Album {
  tree: Tree,
  counters: Counters,
  photos: Map<PhotoId, Photo> = Map(),
  clues: Map<ClueId, Clue> = Map(),
  edited_photos: Map<PhotoId, Span?> = Map(),  // Each one's saved range, or none if it's new.
  edited_clues: Set<ClueId> = Set(),
  edited_names: Map<List<u8>, PhotoId?> = Map(),
}

pub fn Album.open(take stored: Tree) -> Album {
  var tree = stored
  counters = if tree.get([Section.counters.prefix]) is some(saved) {
    decode<Counters>(saved)
  } else {
    Counters {}
  }

  Album { tree, counters }
}

pub fn Album.find(edit self, name: Str) -> PhotoId {
  @id_of(name) else fail Refusal.no_such_photo(name)
}

pub fn Album.id_of(edit self, name: Str) -> PhotoId? {
  if @edited_names.get(name_key(name)) is some(edited) { return edited }
  PhotoId(decode_number(try @tree.get(name_key(name))))
}

pub fn Album.photo(edit self, id: PhotoId) -> edit Photo fails Damaged | io.Error {
  if not @photos.has(id) {
    saved = @tree.get(key(:photos, Int(id))) else fail Damaged { detail: "a photo is missing" }
    @photos[id] = decode<Photo>(saved)
  }

  @photos.get(id) else panic("it was just read")
}

pub fn Album.next_photo_id(self) -> PhotoId { @counters.last_photo + 1 }

pub fn Album.add_photo(edit self, name: Str) -> PhotoId {
  if @id_of(name) is not none { fail Refusal.name_taken(name) }
  id = @next_photo_id()
  @counters.last_photo = id
  @photos[id] = Photo { name }
  @edited_names[name_key(name)] = id
  @edited_photos[id] = none
  id
}

pub fn Album.remove_photo(edit self, id: PhotoId) {
  Photo { name, clues, .. } = copy @edit_photo(id)
  if not clues.is_empty() { fail Refusal.still_has_clues(name, clues) }
  @edited_names[name_key(name)] = none
  _ = @photos.swap_remove(id)
}

fn Album.edit_photo(edit self, id: PhotoId) -> edit Photo fails Damaged | io.Error {
  if not @edited_photos.has(id) {
    saved_range = @photo(id).range()
    @edited_photos[id] = saved_range
  }

  @photo(id)
}

pub fn Album.range(edit self, id: PhotoId) -> Span {
  if id == calendar { Span.exactly(0) } else { @photo(id).range() }
}

// How far a photo's range extends toward an end. This can be asked while the other end is changing.
pub fn Album.reach(edit self, id: PhotoId, end: End) -> Int? {
  if id == calendar { 0 } else { end.toward((try @photo(id).bound(end)).year) }
}

pub fn Album.set_bound(edit self, id: PhotoId, end: End, bound: Bound?) {
  edit photo = @edit_photo(id)
  if end is :latest { photo.latest = bound } else { photo.earliest = bound }
}

pub fn Album.set_trial_year(edit self, id: PhotoId, year: Years) {
  @edit_photo(id).trial_year = year
}

pub fn Album.clue(edit self, id: ClueId) -> Clue {
  @find_clue(id) else fail Damaged { detail: "clue {id} is missing" }
}

fn Album.find_clue(edit self, id: ClueId) -> Clue? {
  if @clues.get(id) is some(clue) { return clue }
  if @edited_clues.has(id) { return none }
  clue = decode<Clue>(try @tree.get(key(:clues, Int(id))))
  @clues[id] = clue
  clue
}

pub fn Album.clues_about(edit self, id: PhotoId) -> List<Clue> {
  ids = copy @photo(id).clues
  ids.map(clue => @clue(clue))
}

pub fn Album.next_clue_id(self) -> ClueId { @counters.last_clue + 1 }

// Only stores the clue. The module `narrowing` checks it first, and follows it up.
pub fn Album.store_clue(edit self, clue: Clue) {
  require clue.id == @next_clue_id(), clue.photo != clue.anchor

  @counters.last_clue = clue.id
  @clues[clue.id] = clue
  _ = @edited_clues.add(clue.id)
  for id in clue.photos() { @edit_photo(id).clues.push(clue.id) }
}

// Only removes the clue. The module `narrowing` then replaces the bounds that rested on it.
pub fn Album.take_clue(edit self, id: ClueId) -> Clue {
  clue = @find_clue(id) else fail Refusal.no_such_clue(id)
  _ = @clues.swap_remove(id)
  _ = @edited_clues.add(id)
  for photo in clue.photos() { @edit_photo(photo).clues.retain(other => other != id) }
  clue
}

// Visits the photos as they were when the album was opened, in the order that they were added.
pub fn Album.each_saved_photo<E>(self, visit: fn(PhotoId, Photo) fails E) {
  @scan(:photos, (id, saved) => visit(PhotoId(decode_number(id)), decode<Photo>(saved)))
}

pub fn Album.saved_clues(self) -> List<Clue> {
  var all = List<Clue>()
  @scan(:clues, (_, saved) => all.push(decode<Clue>(saved)))
  all
}

pub fn Album.saved_name_count(edit self) -> Int {
  @tree.count([Section.names.prefix], [Section.names.prefix + 1])
}

// The saved photos whose ranges have changed since, with the ranges that they had.
pub fn Album.moved_photos(self) -> List<(PhotoId, Span)> {
  var moved = List<(PhotoId, Span)>()
  for id, saved_range in @edited_photos {
    if saved_range is some(was) and @photos.get(id) is some(photo) and photo.range() != was {
      moved.push((id, was))
    }
  }

  moved.sorted_by(((id, _)) => id)
}

// The entries of one end's index whose positions are from `first` to `last`.
pub data Window { end: End, first: Int, last: Int }

fn Window.keys(self) -> (List<u8>, List<u8>) {
  (key(index_of(@end), @first), key(index_of(@end), @last + 1))
}

pub fn Album.count_indexed(edit self, window: Window) -> Int {
  (from, to) = window.keys()
  @tree.count(from, to)
}

// Visits saved photos with their ranges. An entry holds both ends, so no photo has to be read.
pub fn Album.each_indexed<E>(self, window: Window, visit: fn(PhotoId, Span) fails E) {
  (from, to) = window.keys()
  @tree.scan(from, to, (found, value) => {
    range = decode<Span>(value)
    if decode_number(found[1..]) != range.position(window.end) {
      fail Damaged { detail: "an index entry is out of place" }
    }

    visit(PhotoId(decode_number(found[from.size..])), range)
  })
}

// Visits a section's entries, with the prefix taken off each key.
fn Album.scan<E>(self, section: Section, visit: fn([u8], [u8]) fails E) {
  @tree.scan([section.prefix], [section.prefix + 1], (found, value) => visit(found[1..], value))
}

pub fn Album.changes(self) -> List<Change> {
  var changes: List<Change> = [
    Change { key: [Section.counters.prefix], value: bytes.encode(@counters) },
  ]

  for id, saved_range in @edited_photos {
    value = @photos.get(id).map(photo => bytes.encode(photo))
    changes.push(Change { key: key(:photos, Int(id)), value })
    range = @photos.get(id).map(photo => photo.range())
    if range != saved_range {
      for end in End.all { reindex(edit changes, end, id, saved_range, range) }
    }
  }

  for id in @edited_clues {
    value = @clues.get(id).map(clue => bytes.encode(clue))
    changes.push(Change { key: key(:clues, Int(id)), value })
  }

  for name, id in @edited_names {
    changes.push(Change { key: name, value: id.map(it => copy encode_number(Int(it))[..]) })
  }

  changes.sort_by(change => change.key[..])
  changes
}

// A range is none if the photo doesn't exist at that time.
fn reindex(edit changes: List<Change>, end: End, id: PhotoId, was: Span?, now: Span?) {
  if was is some(range) and now?.position(end) != range.position(end) {
    changes.push(Change { key: index_key(end, range, id), value: none })
  }

  if now is some(range) {
    changes.push(Change { key: index_key(end, range, id), value: bytes.encode(range) })
  }
}

table index_of(end: End) -> Section {
  :earliest => :by_earliest
  :latest   => :by_latest
}

fn index_key(end: End, range: Span, id: PhotoId) -> List<u8> {
  concat([[index_of(end).prefix], encode_number(range.position(end)), encode_number(Int(id))])
}

fn key(section: Section, number: Int) -> List<u8> {
  concat([[section.prefix], encode_number(number)])
}

fn name_key(name: Str) -> List<u8> { concat([[Section.names.prefix], unicode.name_key(name)]) }

// With its sign bit flipped, a number's bytes sort as the number does.
fn encode_number(number: Int) -> [u8; 8] { (u64.wrap(number) ^ (1 << 63)).be_bytes() }

fn decode_number(encoded: [u8]) -> Int {
  Int.wrap((encoded.be64(0) else fail Damaged { detail: "a number is cut short" }) ^ (1 << 63))
}

fn decode<T: Bytes<bytes.Anywhere> + Owned>(saved: [u8]) -> T {
  bytes.try_decode<T>(saved) else fail Damaged { detail: "a record can't be read" }
}
