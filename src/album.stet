// An album's records. Each is read when it's first needed, and edits stay in memory until they're
// asked for, all together, to be saved. This file has the photos, and the parts have the rest.
part album_clues, album_edits, album_lookups

import bytes { Bytes }
import io
import ./clues { Clue, ClueId, Gist, PhotoId, SourceKey, calendar, has_number, source_key }
import ./contents { Contents, Depth, Saved, contents_of }
import ./encoding { clue_key, counters_key, decode, name_key, photo_key }
import ./refusals { Refusal }
import ./repeats { Repeats }
import ./source_index { SourceIndex }
import ./spans { End, Span, Years }
import ./tree { Update, Damaged, Tree }
import ./year_indexes { Window }

// Ids aren't used again, so a number that a cousin wrote down never comes to mean something else.
data Counters { last_photo: PhotoId = 0, last_clue: ClueId = 0 }

// Only this module writes the fields, since it has to note each edit.
pub type Photo {
  pub readonly name: Text,
  pub readonly clues: List<ClueId> = [],
  earliest: Bound? = none,
  latest: Bound? = none,

  // Together, the photos' trial years satisfy every link between two photos, though they ignore the
  // calendar. They show that the links agree even where no photo has a date.
  pub readonly trial_year: Years = 0,
}

// One end of a photo's range, and the clue that sets it. That clue's other photo has a bound in its
// turn, and so on back to the calendar.
pub data Bound { year: Years, clue: ClueId }

pub fn Photo.bound(self, end: End) -> Bound? {
  if end is :latest { @latest } else { @earliest }
}

pub fn Photo.range(self) -> Span { Span { low: @earliest?.year, high: @latest?.year } }

Counters is Bytes { is_saved = true }
Photo is Bytes { is_saved = true }

// A record that's listed as edited, and isn't in memory, has been removed.
//
// The last three fields are only for proofs, which can't know what a file holds. `saved` stands for
// that, and `contents` for the same with the edits made. A claim about them is conditional on
// `reads_agree`, which says that every record that was read from the tree was the one in `saved`.
pub type Album {
  tree: Tree,
  counters: Counters,
  photos: Map<PhotoId, Photo> = Map(),
  clues: Map<ClueId, Clue> = Map(),
  edited_photos: Map<PhotoId, Span?> = Map(),  // Each one's saved range, or none if it's new.
  edited_clues: Set<ClueId> = Set(),
  edited_names: Map<List<u8>, PhotoId?> = Map(),
  // It has the edited clues, and the rest once they're read.
  source_index: SourceIndex = SourceIndex.new(),  // It always has the edited clues.
  has_indexed_sources: Bool = false,              // It has the saved ones too.
  repeats: Repeats = Repeats.new(),
  saved: ProofOnly<Contents>,
  pub readonly contents: ProofOnly<Contents>,
  pub readonly reads_agree: ProofOnly<Bool>,
}
  claim if @reads_agree {
    @counters.last_photo == @contents.web.last_photo
      and @counters.last_clue == @contents.web.last_clue
  }
  // A record that's in memory is up to date, and so is one in the tree unless it's listed as
  // edited.
  claim if @reads_agree {
    every id: PhotoId {
      (if @photos.has(id) or @edited_photos.has(id) { @contents.has_record(id, @photos.get(id)) })
        and (@edited_photos.has(id) or @contents.has_same_record(@saved, id))
    }
  }
  claim if @reads_agree {
    every id: ClueId {
      (if @clues.has(id) or @edited_clues.has(id) { @contents.web.clues.get(id) == @clues.get(id) })
        and (@edited_clues.has(id) or @contents.web.clues.get(id) == @saved.web.clues.get(id))
    }
  }
  // The index of sources is exact, for the clues that it covers.
  claim if @reads_agree {
    every source: SourceKey {
      every id: ClueId {
        @source_index.has(source, id)
          == (@contents.web.is_from(id, source) and (@has_indexed_sources or @edited_clues.has(id)))
      }
    }
  }
  // So is the index of repeats.
  claim if @reads_agree {
    every gist: Gist {
      every id: ClueId {
        @repeats.has(gist, id)
          == (@contents.web.clues.get(id) is some(clue)
            and clue.has_gist(gist)
            and @repeats.covers(clue))
      }
    }
  }

pub spec fn Album.is_sound(self) -> Bool {
  if @reads_agree { @contents.is_sound() }
}

// More may have been read since then, but that's all.
pub spec fn Album.is_unedited(self, since: Album) -> Bool {
  if @reads_agree { since.reads_agree and identical(@contents, since.contents) }
}

// These are clues that the album has, and not withdrawn, refused or made-up ones.
pub spec fn Album.has_clues(self, chain: [Clue]) -> Bool {
  if @reads_agree and @contents.web.is_well_formed() { @contents.web.all_stand(chain) }
}

pub fn new_album() -> ProofOnly<Saved?> { proof_only(none) }

// No code can depend on `saved`. So what's proved for every value of it holds for the one that's
// really in the tree, though no caller can pass that.
pub fn Album.open(take stored: Tree, saved: ProofOnly<Saved?> = new_album()) -> Album {
  claim if succeeds {
    result.is_sound() and identical(result.contents, contents_of(saved))
  }

  var tree = stored
  counters = if tree.get(counters_key()) is some(encoded) {
    decode<Counters>(encoded)
  } else {
    Counters {}
  }

  spec web = contents_of(saved).web
  Album {
    tree,
    counters,
    saved: proof_only(contents_of(saved)),
    contents: proof_only(contents_of(saved)),
    reads_agree: proof_only(
      counters.last_photo == web.last_photo and counters.last_clue == web.last_clue
    ),
  }
}

pub fn Album.find(edit self, name: Str) -> PhotoId {
  @id_of(name) else fail Refusal.no_such_photo(name)
}

pub fn Album.id_of(edit self, name: Str) -> PhotoId? {
  if @edited_names.get(name_key(name)) is some(edited) { return edited }
  encoding.decode_photo_id(try @tree.get(name_key(name)))
}

pub fn Album.photo(edit self, id: PhotoId) -> edit Photo fails Damaged | io.Error {
  if not @photos.has(id) { @read_photo(id) }
  @photos.get(id) else panic("it was just read")
}

fn Album.read_photo(edit self, id: PhotoId) {
  proved require not @photos.has(id)
  claim @is_unedited(old self)

  // The tree still has the record of a photo that was just removed.
  encoded = (if @edited_photos.has(id) { none } else { @tree.get(photo_key(id)) })
    else fail Damaged { detail: "a photo is missing" }
  photo = decode<Photo>(encoded)
  @reads_agree = proof_only(@reads_agree and @saved.has_record(id, photo))
  @photos[id] = photo
}

pub fn Album.next_photo_id(self) -> PhotoId { @counters.last_photo + 1 }

pub fn Album.add_photo(edit self, name: Str) -> PhotoId {
  claim if (old self).is_sound() { @is_sound() }
  claim identical(@contents.web.clues, old @contents.web.clues)

  if @id_of(name) is not none { fail Refusal.name_taken(name) }
  id = @next_photo_id()
  @counters.last_photo = id
  @photos[id] = Photo { name }
  @edited_names[name_key(name)] = id
  @edited_photos[id] = none
  @contents = proof_only(@contents.with_photo(id))
  id
}

pub fn Album.remove_photo(edit self, id: PhotoId) {
  claim if (old self).is_sound() { @is_sound() }
  claim if @reads_agree { identical(@contents.web.clues, old @contents.web.clues) }

  Photo { name, clues, .. } = copy @edit_photo(id)
  if not clues.is_empty() { fail Refusal.still_has_clues(name, clues) }
  @edited_names[name_key(name)] = none
  _ = @photos.swap_remove(id)
  @contents = proof_only(@contents.without_photo(id))
}

fn Album.edit_photo(edit self, id: PhotoId) -> edit Photo fails Damaged | io.Error {
  if not @edited_photos.has(id) {
    saved_range = @photo(id).range()
    @edited_photos[id] = saved_range
  }

  @photo(id)
}

pub fn Album.range(edit self, id: PhotoId) -> Span {
  claim @is_unedited(old self)
  claim if succeeds and @reads_agree { @contents.web.has(id) and @contents.has_range(id, result) }

  if id == calendar { Span.exactly(0) } else { @photo(id).range() }
}

// How far a photo's range extends toward an end. This can be asked while the other end is changing.
pub fn Album.reach(edit self, id: PhotoId, end: End) -> Int? {
  claim @is_unedited(old self)
  claim if succeeds and @reads_agree { result == @contents.bounds(end).reach(id) }

  if id == calendar { 0 } else { end.toward((try @photo(id).bound(end)).year) }
}

fn no_depth() -> ProofOnly<Depth> { proof_only(Depth {}) }

pub fn Album.set_bound(
  edit self,
  id: PhotoId,
  end: End,
  bound: Bound?,
  depth: ProofOnly<Depth> = no_depth(),
) {
  spec was = old @contents
  claim if @reads_agree { old @reads_agree }
  claim if succeeds and @reads_agree {
    identical(@contents, was.with_bounds(end, was.bounds(end).with_bound(id, bound, depth)))
  }

  edit photo = @edit_photo(id)
  if end is :latest { photo.latest = bound } else { photo.earliest = bound }
  @contents =
    proof_only(@contents.with_bounds(end, @contents.bounds(end).with_bound(id, bound, depth)))
}

pub fn Album.set_trial_year(edit self, id: PhotoId, year: Years) {
  claim if @reads_agree { old @reads_agree }
  claim if succeeds and @reads_agree {
    identical(@contents, (old @contents).with_trial_year(id, year))
  }

  @edit_photo(id).trial_year = year
  @contents = proof_only(@contents.with_trial_year(id, year))
}
