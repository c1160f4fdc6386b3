// Finds clues by their gist, for the photos that have too many to go through each time. This is
// only kept in memory, for the length of one command.
import ./clues { Clue, ClueId, Gist, PhotoId }

pub type Repeats {
  pub readonly photos: Set<PhotoId> = Set(),  // The photos whose clues it keeps track of.
  by_gist: Map<Gist, Set<ClueId>> = Map(),
}

pub fn Repeats.new() -> Repeats { Repeats {} }

pub fn Repeats.covers(self, clue: Clue) -> Bool {
  @photos.has(clue.photo) or @photos.has(clue.anchor)
}

pub spec fn Repeats.has(self, gist: Gist, id: ClueId) -> Bool {
  @by_gist.get(gist) is some(ids) and ids.has(id)
}

// Begins to keep track of a photo's clues, given all that it has.
pub fn Repeats.cover(edit self, photo: PhotoId, about: [Clue]) {
  claim every other: PhotoId {
    @photos.has(other) == ((old @photos).has(other) or other == photo)
  }

  claim every gist: Gist {
    every id: ClueId {
      @has(gist, id)
        == ((old self).has(gist, id)
          or any clue in about { clue.id == id and clue.has_gist(gist) and @covers(clue) })
    }
  }

  _ = @photos.add(photo)
  for at, clue in about {
    invariant every gist: Gist {
      every id: ClueId {
        @has(gist, id)
          == ((old self).has(gist, id)
            or any done in about[..at] { done.id == id and done.has_gist(gist) and @covers(done) })
      }
    }

    @add(clue.id, clue)
  }
}

pub fn Repeats.add(edit self, id: ClueId, clue: Clue) {
  claim identical(@photos, old @photos)
  claim every gist: Gist {
    every other: ClueId {
      @has(gist, other)
        == ((old self).has(gist, other) or (other == id and clue.has_gist(gist) and @covers(clue)))
    }
  }

  if @covers(clue) { _ = @by_gist.get_or_insert(clue.gist(), Set()).add(id) }
}

pub fn Repeats.remove(edit self, id: ClueId, clue: Clue) {
  claim identical(@photos, old @photos)
  claim every gist: Gist {
    every other: ClueId {
      @has(gist, other)
        == ((old self).has(gist, other)
          and not (other == id and clue.has_gist(gist) and @covers(clue)))
    }
  }

  if not @covers(clue) { return }
  if edit @by_gist.get(clue.gist()) is some(ids) { _ = ids.swap_remove(id) }
}

pub fn Repeats.lowest(self, gist: Gist) -> ClueId? {
  claim if result is some(lowest) { @has(gist, lowest) }
  claim every id: ClueId {
    if @has(gist, id) { result is some(lowest) and lowest <= id }
  }

  (try @by_gist.get(gist)).keys().min()
}

// The same without an index, by going through the clues.
pub fn lowest_among(about: [Clue], gist: Gist) -> Clue? {
  claim if result is some(lowest) { about.has(lowest) and lowest.has_gist(gist) }
  claim every clue in about {
    if clue.has_gist(gist) { result is some(lowest) and lowest.id <= clue.id }
  }

  about.filter(clue => clue.gist() == gist).min_by(clue => clue.id)
}
