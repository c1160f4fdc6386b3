// Reads, stores and removes clues, and keeps each photo's list of those that name it.
part of album

pub fn Album.clue(edit self, id: ClueId) -> Clue {
  claim @is_unedited(old self)
  claim if succeeds and @reads_agree { @contents.web.clues.get(id) == result }

  @find_clue(id) else fail Damaged { detail: "clue {id} is missing" }
}

// Like `clue`, for a number that was typed.
pub fn Album.standing_clue(edit self, id: ClueId) -> Clue {
  claim @is_unedited(old self)
  claim if succeeds and @reads_agree { @contents.web.clues.get(id) == result }
  claim if fails Refusal and @reads_agree { not @contents.web.clues.has(id) }

  @find_clue(id) else fail Refusal.no_such_clue(id)
}

fn Album.find_clue(edit self, id: ClueId) -> Clue? {
  claim @is_unedited(old self)
  claim if succeeds and @reads_agree { @contents.web.clues.get(id) == result }

  if @clues.get(id) is some(clue) { return clue }
  if @edited_clues.has(id) { return none }
  found = @tree.get(clue_key(id)).map(encoded => decode<Clue>(encoded))
  @reads_agree = proof_only(@reads_agree and @saved.web.clues.get(id) == found)
  @clues[id] = try found
  found
}

pub fn Album.clues_about(edit self, id: PhotoId) -> List<Clue> {
  claim @is_unedited(old self)
  claim if succeeds and @reads_agree and @contents.web.is_well_formed() {
    (every clue in result { @contents.web.stands(clue) and clue.names(id) }) and every clue: Clue {
      if @contents.web.stands(clue) and clue.names(id) { result.has(clue) }
    }
  }

  ids = copy @photo(id).clues
  @clues_numbered(ids)
}

fn Album.clues_numbered(edit self, ids: [ClueId]) -> List<Clue> {
  claim @is_unedited(old self)
  claim if succeeds and @reads_agree {
    result.size == ids.size
      and every at in 0..ids.size { @contents.web.clues.get(ids[at]) == result[at] }
  }

  var found = List<Clue>()
  found.reserve(ids.size)
  for at, clue in ids {
    invariant @is_unedited(old self), found.size == at

    found.push(@clue(clue))
  }

  found
}

pub fn Album.next_clue_id(self) -> ClueId { @counters.last_clue + 1 }

// Only stores the clue. The module `narrowing` checks it first, and follows it up.
pub fn Album.store_clue(edit self, clue: Clue) {
  require clue.id == @next_clue_id(), clue.photo != clue.anchor
  spec was = old @contents
  proved require if @reads_agree { not was.web.clues.has(clue.id) }
  claim if @reads_agree { old @reads_agree }
  claim if succeeds and @reads_agree and was.web.is_well_formed() {
    identical(@contents, Contents { ..was, web: @contents.web })
      and @contents.web.is_well_formed()
      and identical(@contents.web.clues, was.web.clues.with_entry(clue.id, clue))
  }

  @counters.last_clue = clue.id
  @contents = proof_only(@contents.with_clues(@contents.web.clues, clue.id))
  @put_clue(clue.id, clue)
  @list(clue.photo, clue.id)
  if clue.anchor != calendar { @list(clue.anchor, clue.id) }
}

// Sets or replaces a clue's source, and returns the clue as it then is.
pub fn Album.credit(edit self, id: ClueId, source: Str) -> Clue {
  spec was = old @contents
  claim if succeeds and (old self).is_sound() { @is_sound() }

  // Nothing else changes, in that clue or in the album.
  claim if succeeds and @reads_agree {
    was.web.clues.get(id) is some(clue)
      and result == Clue { ..clue, source }
      and identical(
        @contents,
        was.with_clues(was.web.clues.with_entry(id, result), was.web.last_clue),
      )
  }

  claim if fails Refusal and @reads_agree { not was.web.clues.has(id) }

  found = @standing_clue(id)
  clue = Clue { ..found, source }
  proof if @reads_agree and was.is_sound() { was.is_sound_with_source(id, found, clue) }
  @put_clue(id, clue, replaced: found)
  clue
}

// Only removes the clues. The module `narrowing` then replaces the bounds that rested on them. Each
// photo's list is gone through just once, however many of its clues go.
pub fn Album.take_clues(edit self, taken: [Clue]) {
  spec was = old @contents
  proved require if @reads_agree { was.web.is_well_formed() and was.web.all_stand(taken) }
  claim if @reads_agree { old @reads_agree }
  claim if succeeds and @reads_agree {
    identical(@contents, Contents { ..was, web: @contents.web })
      and @contents.web.is_well_formed()
      and every id: ClueId {
        @contents.web.clues.get(id)
          == if has_number(taken, id) { none } else { was.web.clues.get(id) }
      }
  }

  var ids = Set<ClueId>(), named = Set<PhotoId>()
  for at, clue in taken {
    invariant if @reads_agree {
      old @reads_agree
        and identical(@contents, was.with_clues(@contents.web.clues, was.web.last_clue))
    }

    invariant every id: ClueId { ids.has(id) == has_number(taken[..at], id) }
    invariant if @reads_agree {
      every id: ClueId {
        @contents.web.clues.get(id) == if ids.has(id) { none } else { was.web.clues.get(id) }
      }
    }

    invariant if @reads_agree {
      every photo: PhotoId {
        every id: ClueId {
          if ids.has(id) and was.web.is_listed(photo, id) { named.has(photo) }
        }
      }
    }

    @drop_clue(clue.id, clue)
    _ = ids.add(clue.id)
    named.extend(clue.photos())
  }

  spec dropped = self
  for photo in named {
    invariant if @reads_agree {
      dropped.reads_agree and @contents.is_same_but_for_lists(dropped.contents)
    }

    invariant if @reads_agree {
      every other: PhotoId {
        every id: ClueId {
          @contents.web.is_listed(other, id)
            == (was.web.is_listed(other, id) and not (ids.has(id) and not _rest.has(other)))
        }
      }
    }

    @unlist(photo, ids)
  }
}

fn Album.drop_clue(edit self, id: ClueId, clue: Clue) {
  spec was = old @contents
  proved require if @reads_agree and @contents.web.clues.has(id) {
    @contents.web.clues.get(id) == clue
  }

  claim @reads_agree == old @reads_agree
  claim identical(@contents, was.with_clues(was.web.clues.without(id), was.web.last_clue))

  @source_index.remove(id, clue)
  @repeats.remove(id, clue)
  _ = @clues.swap_remove(id)
  _ = @edited_clues.add(id)
  @contents =
    proof_only(@contents.with_clues(@contents.web.clues.without(id), @contents.web.last_clue))
}

fn Album.put_clue(edit self, id: ClueId, clue: Clue, replaced: Clue? = none) {
  spec was = old @contents
  proved require if @reads_agree { was.web.clues.get(id) == replaced }
  claim @reads_agree == old @reads_agree
  claim identical(@contents, was.with_clues(was.web.clues.with_entry(id, clue), was.web.last_clue))

  if replaced is some(earlier) {
    @source_index.remove(id, earlier)
    @repeats.remove(id, earlier)
  }

  @source_index.add(id, clue)
  @repeats.add(id, clue)
  @clues[id] = clue
  _ = @edited_clues.add(id)
  @contents = proof_only(
    @contents.with_clues(@contents.web.clues.with_entry(id, clue), @contents.web.last_clue)
  )
}

// Adds a clue to a photo's list.
fn Album.list(edit self, id: PhotoId, clue: ClueId) {
  spec was = old @contents
  claim if @reads_agree { old @reads_agree }
  claim if succeeds and @reads_agree {
    was.web.lists.has(id)
      and @contents.web.lists.get(id) is some(list)
      and identical(@contents, was.with_list(id, list))
  }

  claim if succeeds and @reads_agree {
    every photo: PhotoId {
      every other: ClueId {
        @contents.web.is_listed(photo, other)
          == (was.web.is_listed(photo, other) or (photo == id and other == clue))
      }
    }
  }

  edit photo = @edit_photo(id)
  photo.clues.push(clue)
  spec list = photo.clues
  @contents = proof_only(@contents.with_list(id, list))
}

// Takes clues off a photo's list.
fn Album.unlist(edit self, id: PhotoId, clues: Set<ClueId>) {
  spec was = old @contents
  claim if @reads_agree { old @reads_agree }
  claim if succeeds and @reads_agree { @contents.is_same_but_for_lists(was) }
  claim if succeeds and @reads_agree {
    every photo: PhotoId {
      every clue: ClueId {
        @contents.web.is_listed(photo, clue)
          == (was.web.is_listed(photo, clue) and not (photo == id and clues.has(clue)))
      }
    }
  }

  edit photo = @edit_photo(id)

  // A batch may withdraw a long list's clues one at a time, and comparing is much quicker than
  // hashing.
  if clues.size == 1 and clues.keys() is [only] {
    photo.clues.retain(clue => clue != only)
  } else {
    photo.clues.retain(clue => not clues.has(clue))
  }

  spec list = photo.clues
  @contents = proof_only(@contents.with_list(id, list))
}
