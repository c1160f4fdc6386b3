// Keeps every photo's range exact as clues come and go.
import ./album { Album, Bound }
import ./clues { Clue, ClueId, PhotoId, calendar, contradicts }
import ./search { Search, chain_by_ranges }
import ./spans { End, Span }

// `chain` leads from the clue's anchor to its photo, and stops short of the clue at `end`.
pub type Conflict { pub readonly clue: Clue, pub readonly chain: List<Clue>, pub readonly end: End }
  claim contradicts(@chain, @clue, @end)

fn Conflict.new(clue: Clue, take chain: List<Clue>, end: End) -> Conflict {
  if not contradicts(chain, clue, end) { panic("the chain that was found is no contradiction") }
  Conflict { clue, chain, end }
}

// Adds the clue that `photo` is `span` years after `anchor`, or fails with a Conflict and changes
// nothing.
pub fn add_clue(edit album: Album, photo: PhotoId, span: Span, anchor: PhotoId, note: Str) -> Clue {
  require photo != anchor, photo != calendar

  clue = Clue { id: album.next_clue_id(), photo, anchor, span, note }

  // A chain that conflicts with it either passes through the calendar, or is made of links alone.
  check_against_ranges(edit album, clue)
  if anchor != calendar { fit_trial_years(edit album, clue) }

  album.store_clue(clue)
  for end in End.all {
    var search = Search.new(end)
    for id in clue.photos() { offer_from_range(edit search, edit album, clue, id) }
    tighten(search, edit album)
  }

  clue
}

fn check_against_ranges(edit album: Album, clue: Clue) {
  known = spans.difference(album.range(clue.anchor), album.range(clue.photo))
  for end in End.all {
    if known.reach(end) is some(reach)
        and clue.span.reach(end.opposite()) is some(back)
        and reach + back < 0 {
      fail Conflict.new(clue, chain_by_ranges(edit album, clue.anchor, clue.photo, end), end)
    }
  }
}

// Moves trial years until they satisfy a new link too. Either of its photos can give way, and takes
// along those that it has to. If that comes around to the other photo, the links contradict it.
fn fit_trial_years(edit album: Album, clue: Clue) {
  gap = album.photo(clue.photo).trial_year - album.photo(clue.anchor).trial_year
  end = End.all.first_where(it => clue.span.reach(it) is some(reach) and it.toward(gap) > reach)
    else return

  // Both ways are tried in step, so joining a few photos to many only costs as much as the few.
  var moving_photo = give_way(edit album, clue, clue.photo, end)
  var moving_anchor = give_way(edit album, clue, clue.anchor, end.opposite())
  while not (moving_photo.is_finished() or moving_anchor.is_finished()) {
    if moving_photo.cost_after_step(edit album) <= moving_anchor.cost_after_step(edit album) {
      moving_photo.step(edit album)
    } else {
      moving_anchor.step(edit album)
    }

    if moving_photo.labels.has(clue.anchor) {
      fail Conflict.new(clue, moving_photo.trail(edit album, clue.anchor), end.opposite())
    }

    if moving_anchor.labels.has(clue.photo) {
      fail Conflict.new(
        clue,
        moving_anchor.trail(edit album, clue.photo).reversed(),
        end.opposite(),
      )
    }
  }

  moved = if moving_photo.is_finished() { moving_photo } else { moving_anchor }
  for id, label in moved.labels { album.set_trial_year(id, moved.end.toward(label.reach)) }
}

// Begins to pull a photo's trial year back from `end`, as far as the clue needs.
fn give_way(edit album: Album, clue: Clue, photo: PhotoId, end: End) -> Search {
  fixed = clue.other(photo)
  allowed = clue.reach_from(fixed, end) else panic("the trial years break this end of the clue")
  reach = end.toward(album.photo(fixed).trial_year) + allowed
  Search.from(edit album, photo, reach, end, :trial_year)
}

// Removes a clue. The trial years still satisfy the links that are left, and a bound that didn't
// rest on the clue is still the tightest, so only those that did are worked out again.
pub fn withdraw_clue(edit album: Album, id: ClueId) -> Clue {
  withdrawn = album.take_clue(id)
  for end in End.all {
    var search = Search.new(end)
    for photo in clear_bounds_resting_on(edit album, withdrawn, end) {
      for clue in album.clues_about(photo) {
        offer_from_range(edit search, edit album, clue, photo)
      }
    }

    tighten(search, edit album)
  }

  withdrawn
}

// Returns the photos whose bounds it cleared.
fn clear_bounds_resting_on(edit album: Album, withdrawn: Clue, end: End) -> List<PhotoId> {
  var cleared = List<PhotoId>(), suspects = withdrawn.photos().map(photo => (photo, withdrawn.id))
  while suspects.pop() is some((photo, source)) {
    if photo == calendar or album.photo(photo).bound(end)?.clue != source { continue }
    album.set_bound(photo, end, none)
    cleared.push(photo)
    for clue in album.clues_about(photo) { suspects.push((clue.other(photo), clue.id)) }
  }

  cleared
}

// Offers what a clue says about a photo, given the range of the clue's other photo.
fn offer_from_range(edit search: Search, edit album: Album, clue: Clue, photo: PhotoId) {
  from = clue.other(photo)
  if album.reach(from, search.end) is some(reach) { search.follow(edit album, clue, from, reach) }
}

fn tighten(take begun: Search, edit album: Album) {
  var search = begun
  search.finish(edit album)
  for id, label in search.labels {
    clue = label.clue else panic("every offer came from a clue")
    album.set_bound(id, search.end, Bound { year: search.end.toward(label.reach), clue })
  }
}
