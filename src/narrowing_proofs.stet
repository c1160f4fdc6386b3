// What's true partway through a change. None of this runs.
part of narrowing

// The bounds don't yet reflect the clue that was added, and all else is as it should be.
spec fn are_tight_before(bounds: Bounds, web: Web, added: Clue) -> Bool {
  bounds.are_supported(web.clues) and every _, clue in web.clues {
    clue == added or (bounds.respect(clue, clue.photo) and bounds.respect(clue, clue.anchor))
  }
}

// The photo's trial year is further toward this end than the clue allows.
spec fn breaks(whole: Contents, clue: Clue, photo: PhotoId, end: End) -> Bool {
  fixed = clue.other(photo)
  clue.reach_from(fixed, end) is some(allowed)
    and end.measure(trial_year(whole.trial_years, photo) - trial_year(whole.trial_years, fixed))
      > allowed
}

spec fn is_giving_way(search: Search, whole: Contents, clue: Clue, photo: PhotoId) -> Bool {
  fixed = clue.other(photo)
  search.ceiling == :trial_year
    and search.origin == photo
    and breaks(whole, clue, photo, search.end)
    and clue.reach_from(fixed, search.end) is some(allowed)
    and search.start == search.end.measure(trial_year(whole.trial_years, fixed)) + allowed
    and search.has_reached(whole, photo, search.start)
    and search.is_valid(whole)
}

spec fn is_moved(
  moved: Search,
  whole: Contents,
  years: SpecMap<PhotoId, Years>,
  id: PhotoId,
) -> Bool {
  id == calendar or moved.reach(whole, id) == moved.end.measure(trial_year(years, id))
}

// The search followed every link. And the photo that gave way went no further than it had to, since
// all the trial years could have moved that far together.
proof fn moved_years_fit(
  moved: Search,
  whole: Contents,
  link: Clue,
  years: SpecMap<PhotoId, Years>,
) {
  require whole.is_sound(), link.names(moved.origin), link.photo != link.anchor
  require whole.web.lists.has(link.photo), whole.web.lists.has(link.anchor)
  require moved.is_finished(), is_giving_way(moved, whole, link, moved.origin)
  require not moved.labels.has(link.other(moved.origin))
  require every id: PhotoId { is_moved(moved, whole, years, id) }
  claim whole.web.is_satisfied_by(years), fits(years, link)

  prove every _, clue in whole.web.clues { fits(years, clue) } by {
    prove whole.web.stands(clue), fits(whole.trial_years, clue), clue.photo != calendar
    prove is_moved(moved, whole, years, clue.photo), is_moved(moved, whole, years, clue.anchor)
    moved.has_followed_all(whole, clue, clue.photo)
    moved.has_followed_all(whole, clue, clue.anchor)
  }

  offset = moved.start - moved.end.measure(trial_year(whole.trial_years, moved.origin))
  moved.label_holds(whole, datings.trial_dating(whole), offset, moved.origin)
}

// The bounds that the withdrawn clues set have lost their support, and all else is as it should be.
spec fn are_tight_but_for(bounds: Bounds, web: Web, withdrawn: [Clue]) -> Bool {
  bounds.respect_all(web.clues) and every id: PhotoId {
    bounds.is_supported(id, web.clues)
      or (id != calendar
        and any clue in withdrawn { clue.names(id) and bounds.by_photo.get(id)?.clue == clue.id })
  }
}

spec fn are_cleared(bounds: Bounds, before: Bounds, cleared: [PhotoId]) -> Bool {
  every id: PhotoId {
    bounds.has_same(before, id) or (cleared.has(id) and not bounds.by_photo.has(id))
  }
}

spec fn has_offered_to(search: Search, whole: Contents, photo: PhotoId) -> Bool {
  every clue: Clue {
    if whole.web.stands(clue) and clue.names(photo) {
      search.has_offered(whole, clue, clue.other(photo))
    }
  }
}
