// Keeps every photo's range exact as clues come and go.
//
// The claims say that each change keeps the album sound, and `datings.range_is_exact` that a sound
// album's ranges are exact. `stet doc src/narrowing.stet --code` prints the code without them.
part narrowing_proofs

import ./album { Album, Bound }
import ./clues {
  Clue, ClueId, Dating, PhotoId, SourceKey, calendar, contradicts, has_number, source_key,
}
import ./contents { Bounds, Contents, Web, fits, trial_year }
import ./datings
import ./refusals { Refusal }
import ./search { Search, chain_by_ranges }
import ./spans { End, Years }

// `chain` leads from the clue's anchor to its photo, and stops short of the clue at `end`.
pub type Conflict { pub readonly clue: Clue, pub readonly chain: List<Clue>, pub readonly end: End }
  claim contradicts(@chain, @clue, @end)

fn Conflict.new(clue: Clue, take chain: List<Clue>, end: End) -> Conflict {
  if not contradicts(chain, clue, end) { panic("the chain that was found is no contradiction") }
  Conflict { clue, chain, end }
}

pub type Outcome = added | repeat_of(Clue)

// Like `add_clue`, unless the album already has that clue.
pub fn enter_clue(edit album: Album, typed: Clue) -> Outcome {
  require typed.id == album.next_clue_id(), typed.photo != typed.anchor, typed.photo != calendar
  spec was = old album.contents
  proved require album.is_sound()
  claim if album.reads_agree { old album.reads_agree }
  claim if succeeds { album.is_sound() }

  // A repeat changes nothing, and is answered with the lowest-numbered clue that it repeats.
  claim if succeeds and result is :repeat_of(original) and album.reads_agree {
    album.is_unedited(old album) and was.web.is_original(original, typed)
  }

  // Nothing is lost by that: every dating that the album allows obeys what was typed.
  claim if succeeds and result is :repeat_of(_) and album.reads_agree {
    was.web.always_has(typed.anchor, typed.photo, typed.span)
  }

  // Only a clue that repeats none is added or refused. One that's added then stands as it was
  // typed, so entering it again is a repeat.
  claim if succeeds and result is :added and album.reads_agree {
    was.web.is_original(none, typed)
      and not was.web.clues.has(typed.id)
      and identical(album.contents.web.clues, was.web.clues.with_entry(typed.id, typed))
  }

  claim if fails Conflict(_) and album.reads_agree {
    album.is_unedited(old album) and was.web.is_original(none, typed)
  }

  if album.find_original(typed) is some(original) { return :repeat_of(original) }
  add_clue(edit album, typed)
  :added
}

// Adds a clue that has the next number, or fails with a Conflict and changes nothing.
pub fn add_clue(edit album: Album, clue: Clue) {
  require clue.id == album.next_clue_id(), clue.photo != clue.anchor, clue.photo != calendar
  spec was = old album.contents
  proved require album.is_sound()
  claim if album.reads_agree { old album.reads_agree }

  // Just that clue is added, and every range is exactly what the clues then allow.
  claim if succeeds { album.is_sound() }
  claim if succeeds and album.reads_agree {
    not was.web.clues.has(clue.id)
      and identical(album.contents.web.clues, was.web.clues.with_entry(clue.id, clue))
  }

  // No contradiction gets in.
  claim if succeeds and album.reads_agree { was.web.admits(clue) }

  // A refusal changes nothing, and is of a clue that no dating obeys along with those that stand.
  // Its chain is made of those.
  claim if fails Conflict(conflict) { album.is_unedited(old album) and conflict.clue == clue }

  claim if fails Conflict(conflict) and album.reads_agree {
    was.web.all_stand(conflict.chain) and not was.web.admits(conflict.clue)
  }

  // A chain that conflicts with it either passes through the calendar, or is made of links alone.
  check_against_ranges(edit album, clue)
  if clue.anchor != calendar { fit_trial_years(edit album, clue) }
  spec fitted = album.contents
  proof if album.reads_agree { datings.is_admitted(fitted, clue) }

  album.store_clue(clue)
  prove if album.reads_agree { album.contents.web.is_consistent() }
  prove if album.reads_agree { album.contents.web.is_satisfied_by(fitted.trial_years) }
  prove if album.reads_agree { are_tight_before(was.earliest, album.contents.web, clue) }
  prove if album.reads_agree { are_tight_before(was.latest, album.contents.web, clue) }
  narrow(edit album, clue, :earliest)
  narrow(edit album, clue, :latest)
}

fn narrow(edit album: Album, added: Clue, end: End) {
  spec was = old album.contents
  proved require if album.reads_agree {
    was.web.is_well_formed()
      and was.web.is_consistent()
      and was.web.stands(added)
      and are_tight_before(was.bounds(end), was.web, added)
  }

  claim if album.reads_agree { old album.reads_agree }
  claim if succeeds and album.reads_agree {
    album.contents.is_same_but_for(end, was) and album.contents.bounds(end).are_tight(was.web.clues)
  }

  var search = Search.new(end)
  offer_from_range(edit search, edit album, added, added.photo)
  offer_from_range(edit search, edit album, added, added.anchor)
  tighten(search, edit album)
}

fn check_against_ranges(edit album: Album, clue: Clue) {
  spec whole = old album.contents
  claim album.is_unedited(old album)
  claim if succeeds and album.reads_agree {
    whole.web.has(clue.photo)
      and whole.web.has(clue.anchor)
      and datings.has_room_for(whole, clue, :earliest)
      and datings.has_room_for(whole, clue, :latest)
  }

  claim if fails Conflict(conflict) { conflict.clue == clue and album.has_clues(conflict.chain) }

  known = spans.difference(album.range(clue.anchor), album.range(clue.photo))
  for end in End.all {
    if known.reach(end) is some(reach)
        and clue.span.reach(end.opposite()) is some(back)
        and reach + back < 0 {
      fail Conflict.new(clue, chain_by_ranges(edit album, clue.anchor, clue.photo, end), end)
    }
  }
}

// Moves trial years until they satisfy a new link too. Either of its photos can give way, and takes
// along those that it has to. If that comes around to the other photo, the links contradict it.
fn fit_trial_years(edit album: Album, clue: Clue) {
  spec was = old album.contents
  proved require if album.reads_agree { was.web.has(clue.photo) and was.web.has(clue.anchor) }
  proved require album.is_sound(),
    clue.anchor != calendar,
    clue.photo != calendar,
    clue.photo != clue.anchor
  claim if album.reads_agree { old album.reads_agree }
  claim if succeeds and album.reads_agree {
    identical(album.contents, Contents { ..was, trial_years: album.contents.trial_years })
      and was.web.is_satisfied_by(album.contents.trial_years)
      and fits(album.contents.trial_years, clue)
  }

  claim if fails Conflict(_) { album.is_unedited(old album) }
  claim if fails Conflict(conflict) { conflict.clue == clue and album.has_clues(conflict.chain) }

  gap = album.photo(clue.photo).trial_year - album.photo(clue.anchor).trial_year
  end = End.all.first_where(it => clue.span.reach(it) is some(reach) and it.toward(gap) > reach)
    else return

  // Both ways are tried in step, so joining a few photos to many only costs as much as the few.
  var moving_photo = give_way(edit album, clue, clue.photo, end)
  var moving_anchor = give_way(edit album, clue, clue.anchor, end.opposite())
  while not (moving_photo.is_finished() or moving_anchor.is_finished()) {
    invariant album.is_unedited(old album)
    invariant if album.reads_agree { is_giving_way(moving_photo, was, clue, clue.photo) }
    invariant if album.reads_agree { is_giving_way(moving_anchor, was, clue, clue.anchor) }
    invariant not moving_photo.labels.has(clue.anchor), not moving_anchor.labels.has(clue.photo)

    if moving_photo.cost_after_step(edit album) <= moving_anchor.cost_after_step(edit album) {
      moving_photo.step(edit album)
    } else {
      moving_anchor.step(edit album)
    }

    if moving_photo.labels.has(clue.anchor) {
      fail Conflict.new(clue, moving_photo.trail(edit album, clue.anchor), end.opposite())
    }

    if moving_anchor.labels.has(clue.photo) {
      fail Conflict.new(
        clue,
        moving_anchor.trail(edit album, clue.photo).reversed(),
        end.opposite(),
      )
    }
  }

  moved = if moving_photo.is_finished() { moving_photo } else { moving_anchor }
  move_trial_years(edit album, moved)
  proof if album.reads_agree {
    moved_years_fit(moved, was, clue, album.contents.trial_years)
  }
}

// Begins to pull a photo's trial year back from `end`, as far as the clue needs.
fn give_way(edit album: Album, clue: Clue, photo: PhotoId, end: End) -> Search {
  spec whole = old album.contents
  proved require clue.names(photo),
    clue.anchor != calendar,
    clue.photo != calendar,
    clue.photo != clue.anchor
  claim album.is_unedited(old album)
  claim if succeeds and album.reads_agree and breaks(whole, clue, photo, end) {
    is_giving_way(result, whole, clue, photo)
  }

  claim if succeeds { not result.labels.has(clue.other(photo)) }

  fixed = clue.other(photo)
  allowed = clue.reach_from(fixed, end) else panic("the trial years break this end of the clue")
  reach = end.toward(album.photo(fixed).trial_year) + allowed
  Search.from(edit album, photo, reach, end, :trial_year)
}

fn move_trial_years(edit album: Album, moved: Search) {
  spec was = old album.contents
  proved require if album.reads_agree { moved.ceiling == :trial_year }
  claim if album.reads_agree { old album.reads_agree }
  claim if succeeds and album.reads_agree {
    identical(album.contents, Contents { ..was, trial_years: album.contents.trial_years })
      and every id: PhotoId { is_moved(moved, was, album.contents.trial_years, id) }
  }

  for id, label in moved.labels {
    invariant if album.reads_agree {
      old album.reads_agree
        and identical(album.contents, Contents { ..was, trial_years: album.contents.trial_years })
    }

    invariant if album.reads_agree {
      every photo: PhotoId {
        _rest.has(photo) or is_moved(moved, was, album.contents.trial_years, photo)
      }
    }

    album.set_trial_year(id, moved.end.toward(label.reach))
  }
}

pub fn withdraw_clue(edit album: Album, id: ClueId) -> Clue {
  spec was = old album.contents
  proved require album.is_sound()
  claim if album.reads_agree { old album.reads_agree }

  // Just that clue is gone, and every range is exactly what the others allow.
  claim if succeeds { album.is_sound() }
  claim if succeeds and album.reads_agree {
    was.web.clues.get(id) == result and album.contents.web.clues == was.web.clues.without(id)
  }

  // Any clue that stands can be withdrawn.
  claim if fails Refusal and album.reads_agree { not was.web.clues.has(id) }

  withdrawn = album.standing_clue(id)
  remove_clues(edit album, [withdrawn])
  withdrawn
}

// Removes every clue of these sources, and returns each source's by number. They all go before any
// bound is worked out again, since one at a time could rework the same photos for each clue.
pub fn retract(edit album: Album, sources: [Text]) -> List<Clue> {
  spec was = old album.contents
  proved require album.is_sound()
  claim if album.reads_agree { old album.reads_agree }

  // All of their clues are gone, and no others, and every range is exactly what the rest allow.
  claim if succeeds { album.is_sound() }
  claim if succeeds and album.reads_agree { album.contents.web.is_without(sources, was.web) }
  claim if succeeds and album.reads_agree {
    was.web.all_stand(result)
      and every id: ClueId { has_number(result, id) == was.web.is_from_any(id, sources) }
  }

  // It's refused just when a source has no clue, and then nothing changes.
  claim if succeeds and album.reads_agree {
    every source in sources { was.web.has_source(source) }
  }

  claim if fails Refusal(_) { album.is_unedited(old album) }
  claim if fails Refusal and album.reads_agree {
    any source in sources { not was.web.has_source(source) }
  }

  var retracted = List<Clue>(), seen = Set<SourceKey>()
  for at, source in sources {
    invariant album.is_unedited(old album)
    invariant every key: SourceKey {
      seen.has(key) == any done in 0..at { source_key(sources[done]) == key }
    }

    invariant if album.reads_agree {
      every done in 0..at { was.web.has_source(sources[done]) }
    }

    invariant if album.reads_agree { was.web.all_stand(retracted) }
    invariant if album.reads_agree {
      every id: ClueId {
        has_number(retracted, id) == was.web.is_from_any(id, sources[..at])
      }
    }

    if seen.add(source_key(source)) { retracted.append(album.clues_from(source)) }
  }

  remove_clues(edit album, retracted)
  retracted
}

// The trial years still satisfy the links that are left, and a bound that didn't rest on one of
// these clues is still the tightest, so only those that did are worked out again.
fn remove_clues(edit album: Album, removed: [Clue]) {
  spec was = old album.contents
  proved require album.is_sound(), if album.reads_agree { was.web.all_stand(removed) }
  claim if album.reads_agree { old album.reads_agree }
  claim if succeeds { album.is_sound() }
  claim if succeeds and album.reads_agree {
    every id: ClueId {
      album.contents.web.clues.get(id)
        == if has_number(removed, id) { none } else { was.web.clues.get(id) }
    }
  }

  album.take_clues(removed)
  prove if album.reads_agree { album.contents.web.is_obeyed_by(datings.some_dating(was)) }
  prove if album.reads_agree { album.contents.web.is_satisfied_by(was.trial_years) }
  prove if album.reads_agree { are_tight_but_for(was.earliest, album.contents.web, removed) }
  prove if album.reads_agree { are_tight_but_for(was.latest, album.contents.web, removed) }
  widen(edit album, removed, :earliest)
  widen(edit album, removed, :latest)
}

fn widen(edit album: Album, withdrawn: [Clue], end: End) {
  spec was = old album.contents
  proved require if album.reads_agree {
    was.web.is_well_formed()
      and was.web.is_consistent()
      and are_tight_but_for(was.bounds(end), was.web, withdrawn)
  }

  claim if album.reads_agree { old album.reads_agree }
  claim if succeeds and album.reads_agree {
    album.contents.is_same_but_for(end, was) and album.contents.bounds(end).are_tight(was.web.clues)
  }

  cleared = clear_bounds_resting_on(edit album, withdrawn, end)
  spec bare = album
  var search = Search.new(end)
  for at, photo in cleared {
    invariant album.is_unedited(bare)
    invariant if album.reads_agree { search.is_narrowing(bare.contents, end) }
    invariant if album.reads_agree {
      every done in 0..at { has_offered_to(search, bare.contents, cleared[done]) }
    }

    offer_clues_about(edit search, edit album, photo)
  }

  prove if album.reads_agree {
    every clue: Clue {
      if was.web.stands(clue) {
        search.has_offered(bare.contents, clue, clue.photo)
          and search.has_offered(bare.contents, clue, clue.anchor)
      }
    }
  } by {
    prove every id in cleared { has_offered_to(search, bare.contents, id) }
  }

  tighten(search, edit album)
}

// Returns the photos whose bounds it cleared.
fn clear_bounds_resting_on(edit album: Album, withdrawn: [Clue], end: End) -> List<PhotoId> {
  spec was = old album.contents
  proved require if album.reads_agree {
    was.web.is_well_formed() and are_tight_but_for(was.bounds(end), was.web, withdrawn)
  }

  claim if album.reads_agree { old album.reads_agree }
  claim if succeeds and album.reads_agree {
    album.contents.is_same_but_for(end, was)
      and album.contents.bounds(end).are_supported(was.web.clues)
      and are_cleared(album.contents.bounds(end), was.bounds(end), result)
  }

  // A suspect is a photo, and a clue that can no longer support that photo's bound.
  var cleared = List<PhotoId>(), suspects = List<(PhotoId, ClueId)>()
  for at, clue in withdrawn {
    invariant every done in withdrawn[..at] {
      suspects.has((done.photo, done.id)) and suspects.has((done.anchor, done.id))
    }

    suspects.push((clue.photo, clue.id))
    suspects.push((clue.anchor, clue.id))
  }

  while suspects.pop() is some((photo, clue_id)) {
    invariant if album.reads_agree {
      old album.reads_agree and album.contents.is_same_but_for(end, was)
    }

    invariant if album.reads_agree {
      are_cleared(album.contents.bounds(end), was.bounds(end), cleared)
    }

    invariant if album.reads_agree {
      every id: PhotoId {
        album.contents.bounds(end).is_supported(id, was.web.clues)
          or (id != calendar
            and album.contents.bounds(end).by_photo.get(id) is some(bound)
            and suspects.has((id, bound.clue)))
      }
    }

    if photo == calendar or album.photo(photo).bound(end)?.clue != clue_id { continue }
    album.set_bound(photo, end, none)
    cleared.push(photo)
    about = album.clues_about(photo)
    for at, clue in about {
      invariant every done in 0..at { suspects.has((about[done].other(photo), about[done].id)) }

      suspects.push((clue.other(photo), clue.id))
    }
  }

  cleared
}

fn offer_clues_about(edit search: Search, edit album: Album, photo: PhotoId) {
  spec whole = old album.contents
  proved require if album.reads_agree {
    whole.web.is_well_formed() and search.is_narrowing(whole, search.end)
  }

  claim album.is_unedited(old album)
  claim if succeeds and album.reads_agree {
    search.is_valid(whole)
      and search.improves_on(old search, whole)
      and has_offered_to(search, whole, photo)
  }

  about = album.clues_about(photo)
  for at, clue in about {
    invariant if album.reads_agree {
      every done in 0..at {
        search.has_offered(whole, about[done], about[done].other(photo))
      }
    }

    offer_from_range(edit search, edit album, clue, photo)
  }
}

// Offers what a clue says about a photo, given the range of the clue's other photo.
fn offer_from_range(edit search: Search, edit album: Album, clue: Clue, photo: PhotoId) {
  spec whole = old album.contents
  proved require if album.reads_agree {
    search.is_narrowing(whole, search.end) and whole.web.stands(clue) and clue.photo != clue.anchor
  }

  claim album.is_unedited(old album)
  claim if succeeds and album.reads_agree {
    search.is_valid(whole)
      and search.improves_on(old search, whole)
      and search.has_offered(whole, clue, clue.other(photo))
  }

  from = clue.other(photo)
  if album.reach(from, search.end) is some(reach) { search.follow(edit album, clue, from, reach) }
}

fn tighten(take begun: Search, edit album: Album) {
  spec was = old album.contents
  spec end = (old begun).end
  proved require if album.reads_agree {
    was.web.is_well_formed()
      and was.web.is_consistent()
      and was.bounds(end).are_supported(was.web.clues)
      and begun.is_narrowing(was, end)
      and begun.has_offered_all(was)
  }

  claim if album.reads_agree { old album.reads_agree }
  claim if succeeds and album.reads_agree {
    album.contents.is_same_but_for(end, was) and album.contents.bounds(end).are_tight(was.web.clues)
  }

  var search = begun
  search.finish(edit album)
  spec finished = album
  prove if album.reads_agree { search.has_offered_all(was) }
  for id, label in search.labels {
    invariant if album.reads_agree {
      finished.reads_agree and album.contents.is_same_but_for(end, was)
    }

    invariant if album.reads_agree {
      every photo: PhotoId {
        _rest.has(photo) or search.is_written_in(was, album.contents.bounds(end), photo)
      }
    }

    clue = label.clue else panic("every offer came from a clue")
    album.set_bound(
      id,
      search.end,
      Bound { year: search.end.toward(label.reach), clue },
      label.depth,
    )
  }

  prove every dating: Dating {
    if album.reads_agree and was.web.is_obeyed_by(dating) {
      album.contents.bounds(end).are_tight(was.web.clues)
    }
  } by {
    search.leaves_bounds_tight(was, album.contents.bounds(end), dating)
  }
}
