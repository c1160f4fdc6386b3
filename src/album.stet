// The album's records, as they're laid out in the tree. Each is read when it's first needed, and
// edits stay in memory until they're asked for as one batch of changes.
import bytes { Bytes }
import io
import ./clues { Clue, ClueId, Gist, PhotoId, SourceKey, calendar, has_number, source_key }
import ./contents { Contents, Depth, Saved, contents_of }
import ./credits { Credits }
import ./encoding { clue_key, counters_key, decode, name_key, photo_key }
import ./refusals { Refusal }
import ./repeats { Repeats }
import ./spans { End, Span, Years }
import ./tree { Change, Damaged, Tree }
import ./year_indexes { Window }

// Ids aren't used again, so a number that a cousin wrote down never comes to mean something else.
data Counters { last_photo: PhotoId = 0, last_clue: ClueId = 0 }

// Only this module writes the fields, since it has to note each edit.
pub type Photo {
  pub readonly name: Text,
  pub readonly clues: List<ClueId> = [],
  earliest: Bound? = none,
  latest: Bound? = none,

  // Together, the photos' trial years satisfy every link between two photos, though they ignore the
  // calendar. They show that the links agree even where no photo has a date.
  pub readonly trial_year: Years = 0,
}

// One end of a photo's range, and the clue that sets it. That clue's other photo has a bound in its
// turn, and so on back to the calendar.
pub data Bound { year: Years, clue: ClueId }

pub fn Photo.bound(self, end: End) -> Bound? {
  if end is :latest { @latest } else { @earliest }
}

pub fn Photo.range(self) -> Span { Span { low: @earliest?.year, high: @latest?.year } }

Counters is Bytes { is_saved = true }
Photo is Bytes { is_saved = true }

// A record that's listed as edited, and isn't in memory, has been removed.
//
// The last three fields are only for proofs, which can't know what a file holds. `saved` stands for
// that, and `contents` for the same with the edits made. A claim about them is conditional on
// `reads_agree`, which says that every record that was read from the tree was the one in `saved`.
pub type Album {
  tree: Tree,
  counters: Counters,
  photos: Map<PhotoId, Photo> = Map(),
  clues: Map<ClueId, Clue> = Map(),
  edited_photos: Map<PhotoId, Span?> = Map(),  // Each one's saved range, or none if it's new.
  edited_clues: Set<ClueId> = Set(),
  edited_names: Map<List<u8>, PhotoId?> = Map(),
  credits: Credits = Credits.new(),  // It has the edited clues, and the rest once they're read.
  has_read_credits: Bool = false,
  repeats: Repeats = Repeats.new(),
  saved: ProofOnly<Contents>,
  pub readonly contents: ProofOnly<Contents>,
  pub readonly reads_agree: ProofOnly<Bool>,
}
  claim if @reads_agree {
    @counters.last_photo == @contents.web.last_photo
      and @counters.last_clue == @contents.web.last_clue
  }
  // A record that's in memory is up to date, and so is one in the tree unless it's listed as
  // edited.
  claim if @reads_agree {
    every id: PhotoId {
      (if @photos.has(id) or @edited_photos.has(id) { @contents.has_record(id, @photos.get(id)) })
        and (@edited_photos.has(id) or @contents.has_same_record(@saved, id))
    }
  }
  claim if @reads_agree {
    every id: ClueId {
      (if @clues.has(id) or @edited_clues.has(id) { @contents.web.clues.get(id) == @clues.get(id) })
        and (@edited_clues.has(id) or @contents.web.clues.get(id) == @saved.web.clues.get(id))
    }
  }
  // The credits are exact, for the clues that they cover.
  claim if @reads_agree {
    every source: SourceKey {
      every id: ClueId {
        @credits.has(source, id)
          == (@contents.web.is_from(id, source) and (@has_read_credits or @edited_clues.has(id)))
      }
    }
  }
  // So are the repeats.
  claim if @reads_agree {
    every gist: Gist {
      every id: ClueId {
        @repeats.has(gist, id)
          == (@contents.web.clues.get(id) is some(clue)
            and clue.has_gist(gist)
            and @repeats.covers(clue))
      }
    }
  }

pub spec fn Album.is_sound(self) -> Bool {
  if @reads_agree { @contents.is_sound() }
}

// More may have been read since then, but that's all.
pub spec fn Album.is_unedited(self, since: Album) -> Bool {
  if @reads_agree { since.reads_agree and identical(@contents, since.contents) }
}

// These are clues that the album has, and not withdrawn, refused or made-up ones.
pub spec fn Album.has_clues(self, chain: [Clue]) -> Bool {
  if @reads_agree and @contents.web.is_well_formed() { @contents.web.all_stand(chain) }
}

pub fn new_album() -> ProofOnly<Saved?> { proof_only(none) }

// No code can depend on `saved`. So what's proved for every value of it holds for the one that's
// really in the tree, though no caller can pass that.
pub fn Album.open(take stored: Tree, saved: ProofOnly<Saved?> = new_album()) -> Album {
  claim if succeeds {
    result.is_sound() and identical(result.contents, contents_of(saved))
  }

  var tree = stored
  counters = if tree.get(counters_key()) is some(encoded) {
    decode<Counters>(encoded)
  } else {
    Counters {}
  }

  spec web = contents_of(saved).web
  Album {
    tree,
    counters,
    saved: proof_only(contents_of(saved)),
    contents: proof_only(contents_of(saved)),
    reads_agree: proof_only(
      counters.last_photo == web.last_photo and counters.last_clue == web.last_clue
    ),
  }
}

pub fn Album.find(edit self, name: Str) -> PhotoId {
  @id_of(name) else fail Refusal.no_such_photo(name)
}

pub fn Album.id_of(edit self, name: Str) -> PhotoId? {
  if @edited_names.get(name_key(name)) is some(edited) { return edited }
  encoding.decode_photo_id(try @tree.get(name_key(name)))
}

pub fn Album.photo(edit self, id: PhotoId) -> edit Photo fails Damaged | io.Error {
  if not @photos.has(id) { @read_photo(id) }
  @photos.get(id) else panic("it was just read")
}

fn Album.read_photo(edit self, id: PhotoId) {
  proved require not @photos.has(id)
  claim @is_unedited(old self)

  // The tree still has the record of a photo that was just removed.
  encoded = (if @edited_photos.has(id) { none } else { @tree.get(photo_key(id)) })
    else fail Damaged { detail: "a photo is missing" }
  photo = decode<Photo>(encoded)
  @reads_agree = proof_only(@reads_agree and @saved.has_record(id, photo))
  @photos[id] = photo
}

pub fn Album.next_photo_id(self) -> PhotoId { @counters.last_photo + 1 }

pub fn Album.add_photo(edit self, name: Str) -> PhotoId {
  claim if (old self).is_sound() { @is_sound() }
  claim identical(@contents.web.clues, old @contents.web.clues)

  if @id_of(name) is not none { fail Refusal.name_taken(name) }
  id = @next_photo_id()
  @counters.last_photo = id
  @photos[id] = Photo { name }
  @edited_names[name_key(name)] = id
  @edited_photos[id] = none
  @contents = proof_only(@contents.with_photo(id))
  id
}

pub fn Album.remove_photo(edit self, id: PhotoId) {
  claim if (old self).is_sound() { @is_sound() }
  claim if @reads_agree { identical(@contents.web.clues, old @contents.web.clues) }

  Photo { name, clues, .. } = copy @edit_photo(id)
  if not clues.is_empty() { fail Refusal.still_has_clues(name, clues) }
  @edited_names[name_key(name)] = none
  _ = @photos.swap_remove(id)
  @contents = proof_only(@contents.without_photo(id))
}

fn Album.edit_photo(edit self, id: PhotoId) -> edit Photo fails Damaged | io.Error {
  if not @edited_photos.has(id) {
    saved_range = @photo(id).range()
    @edited_photos[id] = saved_range
  }

  @photo(id)
}

pub fn Album.range(edit self, id: PhotoId) -> Span {
  claim @is_unedited(old self)
  claim if succeeds and @reads_agree { @contents.web.has(id) and @contents.has_range(id, result) }

  if id == calendar { Span.exactly(0) } else { @photo(id).range() }
}

// How far a photo's range extends toward an end. This can be asked while the other end is changing.
pub fn Album.reach(edit self, id: PhotoId, end: End) -> Int? {
  claim @is_unedited(old self)
  claim if succeeds and @reads_agree { result == @contents.bounds(end).reach(id) }

  if id == calendar { 0 } else { end.toward((try @photo(id).bound(end)).year) }
}

fn no_depth() -> ProofOnly<Depth> { proof_only(Depth {}) }

pub fn Album.set_bound(
  edit self,
  id: PhotoId,
  end: End,
  bound: Bound?,
  depth: ProofOnly<Depth> = no_depth(),
) {
  spec was = old @contents
  claim if @reads_agree { old @reads_agree }
  claim if succeeds and @reads_agree {
    identical(@contents, was.with_bounds(end, was.bounds(end).with_bound(id, bound, depth)))
  }

  edit photo = @edit_photo(id)
  if end is :latest { photo.latest = bound } else { photo.earliest = bound }
  @contents =
    proof_only(@contents.with_bounds(end, @contents.bounds(end).with_bound(id, bound, depth)))
}

pub fn Album.set_trial_year(edit self, id: PhotoId, year: Years) {
  claim if @reads_agree { old @reads_agree }
  claim if succeeds and @reads_agree {
    identical(@contents, (old @contents).with_trial_year(id, year))
  }

  @edit_photo(id).trial_year = year
  @contents = proof_only(@contents.with_trial_year(id, year))
}

pub fn Album.clue(edit self, id: ClueId) -> Clue {
  claim @is_unedited(old self)
  claim if succeeds and @reads_agree { @contents.web.clues.get(id) == result }

  @find_clue(id) else fail Damaged { detail: "clue {id} is missing" }
}

// Like `clue`, for a number that was typed.
pub fn Album.standing_clue(edit self, id: ClueId) -> Clue {
  claim @is_unedited(old self)
  claim if succeeds and @reads_agree { @contents.web.clues.get(id) == result }
  claim if fails Refusal and @reads_agree { not @contents.web.clues.has(id) }

  @find_clue(id) else fail Refusal.no_such_clue(id)
}

fn Album.find_clue(edit self, id: ClueId) -> Clue? {
  claim @is_unedited(old self)
  claim if succeeds and @reads_agree { @contents.web.clues.get(id) == result }

  if @clues.get(id) is some(clue) { return clue }
  if @edited_clues.has(id) { return none }
  found = @tree.get(clue_key(id)).map(encoded => decode<Clue>(encoded))
  @reads_agree = proof_only(@reads_agree and @saved.web.clues.get(id) == found)
  @clues[id] = try found
  found
}

pub fn Album.clues_about(edit self, id: PhotoId) -> List<Clue> {
  claim @is_unedited(old self)
  claim if succeeds and @reads_agree and @contents.web.is_well_formed() {
    (every clue in result { @contents.web.stands(clue) and clue.names(id) }) and every clue: Clue {
      if @contents.web.stands(clue) and clue.names(id) { result.has(clue) }
    }
  }

  ids = copy @photo(id).clues
  @clues_numbered(ids)
}

fn Album.clues_numbered(edit self, ids: [ClueId]) -> List<Clue> {
  claim @is_unedited(old self)
  claim if succeeds and @reads_agree {
    result.size == ids.size
      and every at in 0..ids.size { @contents.web.clues.get(ids[at]) == result[at] }
  }

  var found = List<Clue>()
  found.reserve(ids.size)
  for at, clue in ids {
    invariant @is_unedited(old self), found.size == at

    found.push(@clue(clue))
  }

  found
}

// The standing clues of a source, by number. A source with none may be a typo, and is refused.
pub fn Album.clues_from(edit self, source: Str) -> List<Clue> {
  spec web = old @contents.web
  claim @is_unedited(old self)
  claim if succeeds and @reads_agree and web.is_well_formed() {
    web.all_stand(result) and every id: ClueId {
      has_number(result, id) == web.is_from(id, source_key(source))
    }
  }

  claim if succeeds and @reads_agree { web.has_source(source) }
  claim if fails Refusal and @reads_agree { not web.has_source(source) }

  if not @has_read_credits { @read_credits() }
  ids = @credits.clues_from(source_key(source))
  if ids.is_empty() { fail Refusal.no_such_source(source) }
  @clues_numbered(ids)
}

// No index of sources is saved, so this reads every clue.
fn Album.read_credits(edit self) {
  claim @is_unedited(old self)
  claim if succeeds { @has_read_credits }

  all = @saved_clues()
  @reads_agree = proof_only(
    @reads_agree and @saved.web.all_stand(all) and every id: ClueId {
      if @saved.web.clues.has(id) { has_number(all, id) }
    }
  )
  for at, clue in all {
    invariant if @reads_agree {
      every source: SourceKey {
        every id: ClueId {
          @credits.has(source, id)
            == ((old @credits).has(source, id)
              or (not @edited_clues.has(id)
                and has_number(all[..at], id)
                and @saved.web.is_from(id, source)))
        }
      }
    }

    if not @edited_clues.has(clue.id) { @credits.add(clue.id, clue) }
  }

  @has_read_credits = true
}

// Going through this many clues is cheaper than keeping an index of them.
pub const few_clues = 16

// The lowest-numbered standing clue that this one would repeat.
pub fn Album.find_original(edit self, typed: Clue) -> Clue? {
  proved require @is_sound(), typed.photo != typed.anchor
  claim @is_unedited(old self)
  claim if succeeds and @reads_agree { @contents.web.is_original(result, typed) }

  gist = typed.gist()
  photo = @photo_with_fewer_clues(typed)
  if not @repeats.photos.has(photo) {
    about = @clues_about(photo)
    if about.size <= few_clues { return repeats.lowest_among(about, gist) }
    @repeats.cover(photo, about)
  }

  @clue(try @repeats.lowest(gist))
}

fn Album.photo_with_fewer_clues(edit self, clue: Clue) -> PhotoId {
  claim @is_unedited(old self)
  claim if succeeds { clue.names(result) }

  if clue.anchor == calendar { return clue.photo }
  count = @photo(clue.photo).clues.size
  if count <= @photo(clue.anchor).clues.size { clue.photo } else { clue.anchor }
}

pub fn Album.next_clue_id(self) -> ClueId { @counters.last_clue + 1 }

// Only stores the clue. The module `narrowing` checks it first, and follows it up.
pub fn Album.store_clue(edit self, clue: Clue) {
  require clue.id == @next_clue_id(), clue.photo != clue.anchor
  spec was = old @contents
  proved require if @reads_agree { not was.web.clues.has(clue.id) }
  claim if @reads_agree { old @reads_agree }
  claim if succeeds and @reads_agree and was.web.is_well_formed() {
    identical(@contents, Contents { ..was, web: @contents.web })
      and @contents.web.is_well_formed()
      and identical(@contents.web.clues, was.web.clues.with_entry(clue.id, clue))
  }

  @counters.last_clue = clue.id
  @contents = proof_only(@contents.with_clues(@contents.web.clues, clue.id))
  @put_clue(clue.id, clue)
  @list(clue.photo, clue.id)
  if clue.anchor != calendar { @list(clue.anchor, clue.id) }
}

// Sets or replaces a clue's source, and returns the clue as it then is.
pub fn Album.credit(edit self, id: ClueId, source: Str) -> Clue {
  spec was = old @contents
  claim if succeeds and (old self).is_sound() { @is_sound() }

  // Nothing else changes, in that clue or in the album.
  claim if succeeds and @reads_agree {
    was.web.clues.get(id) is some(clue)
      and result == Clue { ..clue, source }
      and identical(
        @contents,
        was.with_clues(was.web.clues.with_entry(id, result), was.web.last_clue),
      )
  }

  claim if fails Refusal and @reads_agree { not was.web.clues.has(id) }

  found = @standing_clue(id)
  clue = Clue { ..found, source }
  proof if @reads_agree and was.is_sound() { was.is_sound_with_source(id, found, clue) }
  @put_clue(id, clue, replaced: found)
  clue
}

// Only removes the clues. The module `narrowing` then replaces the bounds that rested on them. Each
// photo's list is gone through just once, however many of its clues go.
pub fn Album.take_clues(edit self, taken: [Clue]) {
  spec was = old @contents
  proved require if @reads_agree { was.web.is_well_formed() and was.web.all_stand(taken) }
  claim if @reads_agree { old @reads_agree }
  claim if succeeds and @reads_agree {
    identical(@contents, Contents { ..was, web: @contents.web })
      and @contents.web.is_well_formed()
      and every id: ClueId {
        @contents.web.clues.get(id)
          == if has_number(taken, id) { none } else { was.web.clues.get(id) }
      }
  }

  var ids = Set<ClueId>(), named = Set<PhotoId>()
  for at, clue in taken {
    invariant if @reads_agree {
      old @reads_agree
        and identical(@contents, was.with_clues(@contents.web.clues, was.web.last_clue))
    }

    invariant every id: ClueId { ids.has(id) == has_number(taken[..at], id) }
    invariant if @reads_agree {
      every id: ClueId {
        @contents.web.clues.get(id) == if ids.has(id) { none } else { was.web.clues.get(id) }
      }
    }

    invariant if @reads_agree {
      every photo: PhotoId {
        every id: ClueId {
          if ids.has(id) and was.web.is_listed(photo, id) { named.has(photo) }
        }
      }
    }

    @drop_clue(clue.id, clue)
    _ = ids.add(clue.id)
    named.extend(clue.photos())
  }

  spec dropped = self
  for photo in named {
    invariant if @reads_agree {
      dropped.reads_agree and @contents.is_same_but_for_lists(dropped.contents)
    }

    invariant if @reads_agree {
      every other: PhotoId {
        every id: ClueId {
          @contents.web.is_listed(other, id)
            == (was.web.is_listed(other, id) and not (ids.has(id) and not _rest.has(other)))
        }
      }
    }

    @unlist(photo, ids)
  }
}

fn Album.drop_clue(edit self, id: ClueId, clue: Clue) {
  spec was = old @contents
  proved require if @reads_agree and @contents.web.clues.has(id) {
    @contents.web.clues.get(id) == clue
  }

  claim @reads_agree == old @reads_agree
  claim identical(@contents, was.with_clues(was.web.clues.without(id), was.web.last_clue))

  @credits.remove(id, clue)
  @repeats.remove(id, clue)
  _ = @clues.swap_remove(id)
  _ = @edited_clues.add(id)
  @contents =
    proof_only(@contents.with_clues(@contents.web.clues.without(id), @contents.web.last_clue))
}

fn Album.put_clue(edit self, id: ClueId, clue: Clue, replaced: Clue? = none) {
  spec was = old @contents
  proved require if @reads_agree { was.web.clues.get(id) == replaced }
  claim @reads_agree == old @reads_agree
  claim identical(@contents, was.with_clues(was.web.clues.with_entry(id, clue), was.web.last_clue))

  if replaced is some(earlier) {
    @credits.remove(id, earlier)
    @repeats.remove(id, earlier)
  }

  @credits.add(id, clue)
  @repeats.add(id, clue)
  @clues[id] = clue
  _ = @edited_clues.add(id)
  @contents = proof_only(
    @contents.with_clues(@contents.web.clues.with_entry(id, clue), @contents.web.last_clue)
  )
}

// Adds a clue to a photo's list.
fn Album.list(edit self, id: PhotoId, clue: ClueId) {
  spec was = old @contents
  claim if @reads_agree { old @reads_agree }
  claim if succeeds and @reads_agree {
    was.web.lists.has(id)
      and @contents.web.lists.get(id) is some(list)
      and identical(@contents, was.with_list(id, list))
  }

  claim if succeeds and @reads_agree {
    every photo: PhotoId {
      every other: ClueId {
        @contents.web.is_listed(photo, other)
          == (was.web.is_listed(photo, other) or (photo == id and other == clue))
      }
    }
  }

  edit photo = @edit_photo(id)
  photo.clues.push(clue)
  spec list = photo.clues
  @contents = proof_only(@contents.with_list(id, list))
}

// Takes clues off a photo's list.
fn Album.unlist(edit self, id: PhotoId, clues: Set<ClueId>) {
  spec was = old @contents
  claim if @reads_agree { old @reads_agree }
  claim if succeeds and @reads_agree { @contents.is_same_but_for_lists(was) }
  claim if succeeds and @reads_agree {
    every photo: PhotoId {
      every clue: ClueId {
        @contents.web.is_listed(photo, clue)
          == (was.web.is_listed(photo, clue) and not (photo == id and clues.has(clue)))
      }
    }
  }

  edit photo = @edit_photo(id)

  // A batch may withdraw a long list's clues one at a time, and comparing is much quicker than
  // hashing.
  if clues.size == 1 and clues.keys() is [only] {
    photo.clues.retain(clue => clue != only)
  } else {
    photo.clues.retain(clue => not clues.has(clue))
  }

  spec list = photo.clues
  @contents = proof_only(@contents.with_list(id, list))
}

// Visits the photos as they are now, in the order that they were added.
pub fn Album.each_photo<E>(self, visit: fn(PhotoId, Photo) fails E) {
  encoding.scan(@tree, :photos, (key, saved) => {
    id = encoding.photo_in(key)
    if not @edited_photos.has(id) {
      visit(id, decode<Photo>(saved))
    } else if @photos.get(id) is some(photo) {
      visit(id, photo)
    }
  })

  for id, saved_range in @edited_photos {
    if saved_range is none and @photos.get(id) is some(photo) { visit(id, photo) }
  }
}

pub fn Album.saved_clues(self) -> List<Clue> {
  var all = List<Clue>()
  encoding.scan(@tree, :clues, (_, saved) => all.push(decode<Clue>(saved)))
  all
}

pub fn Album.saved_name_count(edit self) -> Int { encoding.count(edit @tree, :names) }

// The saved photos whose ranges have changed since, with the ranges that they had.
pub fn Album.moved_photos(self) -> List<(PhotoId, Span)> {
  var moved = List<(PhotoId, Span)>()
  for id, saved_range in @edited_photos {
    if saved_range is some(was) and @photos.get(id) is some(photo) and photo.range() != was {
      moved.push((id, was))
    }
  }

  moved.sorted_by(((id, _)) => id)
}

// Counts the entries that the window would have if the edits were saved.
pub fn Album.count_indexed(edit self, window: Window) -> Int {
  var count = window.count_saved(edit @tree)
  for id, saved_range in @edited_photos {
    count += Int(window.holds(@photos.get(id)?.range())) - Int(window.holds(saved_range))
  }

  count
}

// Visits those entries, in no set order.
pub fn Album.each_indexed<E>(self, window: Window, visit: fn(PhotoId, Span) fails E) {
  window.each_saved(@tree, (id, range) => {
    if not @edited_photos.has(id) { visit(id, range) }
  })

  for id, _ in @edited_photos {
    if @photos.get(id) is some(photo) and window.holds(photo.range()) { visit(id, photo.range()) }
  }
}

pub fn Album.changes(self) -> List<Change> {
  var changes: List<Change> = [Change { key: counters_key(), value: bytes.encode(@counters) }]

  for id, saved_range in @edited_photos {
    value = @photos.get(id).map(photo => bytes.encode(photo))
    changes.push(Change { key: photo_key(id), value })
    year_indexes.reindex(edit changes, id, saved_range, @photos.get(id)?.range())
  }

  for id in @edited_clues {
    value = @clues.get(id).map(clue => bytes.encode(clue))
    changes.push(Change { key: clue_key(id), value })
  }

  for name, id in @edited_names {
    changes.push(Change { key: name, value: id.map(it => encoding.encode_photo_id(it)) })
  }

  changes.sort_by(change => change.key[..])
  changes
}
