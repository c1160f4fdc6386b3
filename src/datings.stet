// What a sound album's ranges say about datings. None of this runs.
import ./clues { Clue, Dating, PhotoId, calendar, obeys, year, years_from }
import ./contents { Bounds, Contents, Web, fits, trial_year }
import ./spans { End, Span }

// A photo's range has a year exactly if some dating that the clues allow gives it that year.
pub proof fn range_is_exact(contents: Contents, id: PhotoId, range: Span) {
  require contents.is_sound(), contents.web.has(id), contents.has_range(id, range)
  claim every years: Int { range.has(years) == contents.web.allows(calendar, id, years) }

  prove every dating: Dating {
    if contents.web.is_obeyed_by(dating) { range.has(year(dating.years, id)) }
  } by {
    range_holds(contents, dating, id, range)
  }

  prove every years: Int {
    if range.has(years) { contents.web.allows(calendar, id, years) }
  } by {
    // Shift all the trial years until this photo's is the one that's wanted.
    clamped_obeys(contents, trial_dating(contents), years - trial_year(contents.trial_years, id))
  }
}

pub spec fn some_dating(contents: Contents) -> Dating {
  opaque

  claim if contents.is_sound() { contents.web.is_obeyed_by(result) } by {
    trial_dating_obeys_links(contents)
    clamped_obeys(contents, trial_dating(contents), 0)
  }

  clamped(contents, trial_dating(contents), 0)
}

// How the clues came to stand makes no difference to a range. So withdrawing a clue gives the
// ranges of an album that never had it, even though the later clues have other numbers there.
pub proof fn ranges_depend_only_on_clues(
  one: Contents,
  other: Contents,
  id: PhotoId,
  range: Span,
  other_range: Span,
) {
  require one.is_sound(), one.web.has(id), one.has_range(id, range)
  require other.is_sound(), other.web.has(id), other.has_range(id, other_range)
  require one.web.says_all_of(other.web), other.web.says_all_of(one.web)
  claim range == other_range

  range_is_exact(one, id, range)
  range_is_exact(other, id, other_range)

  prove every years: Int { range.has(years) == other_range.has(years) }
  prove range.has(range.position(:earliest)), range.has(range.position(:latest))
  prove other_range.has(other_range.position(:earliest))
  prove other_range.has(other_range.position(:latest))
}

pub proof fn range_holds(contents: Contents, dating: Dating, id: PhotoId, range: Span) {
  require contents.is_sound(), contents.has_range(id, range), contents.web.is_obeyed_by(dating)
  claim range.has(year(dating.years, id))

  bound_holds(contents.web, contents.earliest, dating, id)
  bound_holds(contents.web, contents.latest, dating, id)  // The same goes for the other end.
}

// No dating that the clues allow goes past a bound.
pub proof fn bound_holds(web: Web, bounds: Bounds, dating: Dating, id: PhotoId) {
  require bounds.are_supported(web.clues), web.is_obeyed_by(dating)
  decreases bounds.depth(id)
  claim if bounds.reach(id) is some(reach) { bounds.end.measure(year(dating.years, id)) <= reach }

  if bounds.by_photo.get(id) is some(bound) and web.clues.get(bound.clue) is some(clue) {
    bound_holds(web, bounds, dating, clue.other(id))
  }
}

pub spec fn obeys_links(contents: Contents, dating: Dating) -> Bool {
  every _, clue in contents.web.clues { clue.anchor == calendar or obeys(dating.years, clue) }
}

pub spec fn dating_by(last: PhotoId, year_of: fn(PhotoId) -> Int) -> Dating {
  decreases Int(last)
  claim result.years.size == max(Int(last), 0) + 1
  claim every id: PhotoId {
    if calendar < id <= last { year(result.years, id) == year_of(id) }
  }

  if last <= calendar { return Dating { years: [0] } }
  Dating { years: dating_by(last - 1, year_of).years + [year_of(last)] }
}

pub spec fn trial_dating(contents: Contents) -> Dating {
  opaque

  claim every id: PhotoId {
    if calendar < id <= contents.web.last_photo {
      year(result.years, id) == trial_year(contents.trial_years, id)
    }
  }

  dating_by(contents.web.last_photo, id => trial_year(contents.trial_years, id))
}

pub proof fn trial_dating_obeys_links(contents: Contents) {
  require contents.web.is_well_formed(), contents.web.is_satisfied_by(contents.trial_years)
  claim obeys_links(contents, trial_dating(contents))
}

// The year nearest to this one that's within both reaches.
pub spec fn clamp_to(years: Int, earliest: Int?, latest: Int?) -> Int {
  capped = min(years, latest else years)
  if earliest is some(reach) { max(capped, -reach) } else { capped }
}

pub spec fn clamp_to_range(contents: Contents, id: PhotoId, years: Int) -> Int {
  clamp_to(years, contents.earliest.reach(id), contents.latest.reach(id))
}

// Shifts a dating, and then moves each photo to the nearest year of its range.
pub spec fn clamped(contents: Contents, dating: Dating, shift: Int) -> Dating {
  opaque

  claim every id: PhotoId {
    if calendar <= id <= contents.web.last_photo {
      year(result.years, id) == clamp_to_range(contents, id, year(dating.years, id) + shift)
    }
  }

  dating_by(
    contents.web.last_photo,
    id => clamp_to_range(contents, id, year(dating.years, id) + shift),
  )
}

// This is where datings come from. The ranges respect each link, so clamping breaks none.
pub proof fn clamped_obeys(contents: Contents, dating: Dating, shift: Int) {
  require contents.is_sound(), obeys_links(contents, dating)
  claim contents.web.is_obeyed_by(clamped(contents, dating, shift))
}

// The ranges of a clue's two photos leave room for it.
pub spec fn has_room_for(contents: Contents, clue: Clue, end: End) -> Bool {
  if contents.bounds(end).reach(clue.photo) is some(outward)
      and contents.bounds(end.opposite()).reach(clue.anchor) is some(inward)
      and clue.span.reach(end.opposite()) is some(back) {
    outward + inward + back >= 0
  }
}

// These two tests catch every contradiction. To get a dating, shift the trial years to where they
// come closest to both photos' ranges.
pub proof fn is_admitted(contents: Contents, clue: Clue) {
  require contents.is_sound(), contents.web.lists.has(clue.photo), contents.web.has(clue.anchor)
  require has_room_for(contents, clue, :earliest), has_room_for(contents, clue, :latest)
  require fits(contents.trial_years, clue)
  claim contents.web.admits(clue)

  trial = trial_dating(contents)
  gap = if clue.anchor == calendar {
    clue.span.low else clue.span.high else 0
  } else {
    years_from(trial.years, clue.anchor, clue.photo)
  }

  shift = best_year(contents, clue.anchor, clue.photo, gap) - (year(trial.years, clue.photo) - gap)
  clamped_obeys(contents, trial, shift)
}

// The ranges of two photos leave room for this gap between them.
pub spec fn ranges_allow(
  contents: Contents,
  from: PhotoId,
  to: PhotoId,
  gap: Int,
  end: End,
) -> Bool {
  if contents.bounds(end).reach(to) is some(outward)
      and contents.bounds(end.opposite()).reach(from) is some(inward) {
    end.measure(gap) <= outward + inward
  }
}

// A gap that the links allow, and that the ranges allow, is one that all the clues allow together.
pub proof fn gap_is_allowed(contents: Contents, dating: Dating, from: PhotoId, to: PhotoId) {
  gap = years_from(dating.years, from, to)

  require contents.is_sound(),
    contents.web.has(from),
    contents.web.has(to),
    obeys_links(contents, dating)
  require ranges_allow(contents, from, to, gap, :earliest),
    ranges_allow(contents, from, to, gap, :latest)

  claim contents.web.allows(from, to, gap)

  shift = best_year(contents, from, to, gap) - year(dating.years, from)
  clamped_obeys(contents, dating, shift)
}

// The year in the range of `from` that comes closest to putting `to` in its own, `gap` years later.
pub spec fn best_year(contents: Contents, from: PhotoId, to: PhotoId, gap: Int) -> Int {
  clamp_to_range(contents, from, clamp_to_range(contents, to, 0) - gap)
}
