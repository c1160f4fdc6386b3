// Finds clues by their source, and finds the clue that another repeats. No index is saved for
// either, so each is built in memory when it's first needed, and `put_clue` and `drop_clue` keep it
// up to date.
part of album

// The standing clues of a source, by number. A source with none may be a typo, and is refused.
pub fn Album.clues_from(edit self, source: Str) -> List<Clue> {
  spec web = old @contents.web
  claim @is_unedited(old self)
  claim if succeeds and @reads_agree and web.is_well_formed() {
    web.all_stand(result) and every id: ClueId {
      has_number(result, id) == web.is_from(id, source_key(source))
    }
  }

  claim if succeeds and @reads_agree { web.has_source(source) }
  claim if fails Refusal and @reads_agree { not web.has_source(source) }

  if not @has_indexed_sources { @index_sources() }
  ids = @source_index.clues_from(source_key(source))
  if ids.is_empty() { fail Refusal.no_such_source(source) }
  @clues_numbered(ids)
}

fn Album.index_sources(edit self) {
  claim @is_unedited(old self)
  claim if succeeds { @has_indexed_sources }

  all = @saved_clues()
  @reads_agree = proof_only(
    @reads_agree and @saved.web.all_stand(all) and every id: ClueId {
      if @saved.web.clues.has(id) { has_number(all, id) }
    }
  )
  for at, clue in all {
    invariant if @reads_agree {
      every source: SourceKey {
        every id: ClueId {
          @source_index.has(source, id)
            == ((old @source_index).has(source, id)
              or (not @edited_clues.has(id)
                and has_number(all[..at], id)
                and @saved.web.is_from(id, source)))
        }
      }
    }

    if not @edited_clues.has(clue.id) { @source_index.add(clue.id, clue) }
  }

  @has_indexed_sources = true
}

// Going through this many clues is cheaper than keeping an index of them.
pub const few_clues = 16

// The lowest-numbered standing clue that this one would repeat.
pub fn Album.find_original(edit self, typed: Clue) -> Clue? {
  proved require @is_sound(), typed.photo != typed.anchor
  claim @is_unedited(old self)
  claim if succeeds and @reads_agree { @contents.web.is_original(result, typed) }

  gist = typed.gist()
  photo = @photo_with_fewer_clues(typed)
  if not @repeats.photos.has(photo) {
    about = @clues_about(photo)
    if about.size <= few_clues { return repeats.lowest_among(about, gist) }
    @repeats.cover(photo, about)
  }

  @clue(try @repeats.lowest(gist))
}

fn Album.photo_with_fewer_clues(edit self, clue: Clue) -> PhotoId {
  claim @is_unedited(old self)
  claim if succeeds { clue.names(result) }

  if clue.anchor == calendar { return clue.photo }
  count = @photo(clue.photo).clues.size
  if count <= @photo(clue.anchor).clues.size { clue.photo } else { clue.anchor }
}
