// A whole album as proofs see it, though a command reads only part of one. None of this runs.
//
// `is_sound` lists the facts that each change has to keep, which are each about one photo or one
// clue. The module `datings` proves that they make every range exact.
import ./album { Bound, Photo }
import ./clues { Clue, ClueId, Dating, PhotoId, SourceKey, calendar, obeys, source_key }
import ./spans { End, Span, Years }

pub spec data Contents {
  web: Web,
  trial_years: SpecMap<PhotoId, Years>,
  earliest: Bounds,
  latest: Bounds,
} where earliest.end == :earliest and latest.end == :latest

pub spec fn Contents.empty() -> Contents {
  Contents {
    web: Web { clues: SpecMap(), lists: SpecMap(), last_photo: calendar, last_clue: 0 },
    trial_years: SpecMap(),
    earliest: Bounds { end: :earliest, by_photo: SpecMap(), depths: SpecMap() },
    latest: Bounds { end: :latest, by_photo: SpecMap(), depths: SpecMap() },
  }
}

pub spec fn Contents.is_sound(self) -> Bool {
  @web.is_well_formed()
    and @web.is_satisfied_by(@trial_years)
    and @earliest.are_tight(@web.clues)
    and @latest.are_tight(@web.clues)
}

// Soundness doesn't depend on a clue's source.
pub proof fn Contents.is_sound_with_source(self, id: ClueId, clue: Clue, credited: Clue) {
  require @is_sound(),
    @web.clues.get(id) == clue,
    credited == Clue { ..clue, source: credited.source }
  claim @with_clues(@web.clues.with_entry(id, credited), @web.last_clue).is_sound()
}

// What a folder holds between commands.
pub spec data Saved { contents: Contents }

// A new album is sound, and `main.run` saves no other kind. So other values stand for nothing real,
// and are taken as new albums.
pub spec fn contents_of(saved: Saved?) -> Contents {
  claim result.is_sound()

  if saved is some(held) and held.contents.is_sound() { held.contents } else { Contents.empty() }
}

pub spec fn Contents.bounds(self, end: End) -> Bounds {
  if end is :latest { @latest } else { @earliest }
}

pub spec fn Contents.with_bounds(self, end: End, bounds: Bounds) -> Contents {
  require bounds.end == end

  if end is :latest {
    Contents { ..self, latest: bounds }
  } else {
    Contents { ..self, earliest: bounds }
  }
}

pub spec fn Contents.is_same_but_for(self, end: End, other: Contents) -> Bool {
  identical(self, other.with_bounds(end, @bounds(end)))
}

// It has the same photos, though their lists of clues may differ.
pub spec fn Contents.is_same_but_for_lists(self, other: Contents) -> Bool {
  identical(self, Contents { ..other, web: Web { ..other.web, lists: @web.lists } })
    and every id: PhotoId { @web.lists.has(id) == other.web.lists.has(id) }
}

pub spec fn Contents.with_trial_year(self, id: PhotoId, year: Years) -> Contents {
  Contents { ..self, trial_years: @trial_years.with_entry(id, year) }
}

pub spec fn Contents.with_list(self, id: PhotoId, list: List<ClueId>) -> Contents {
  Contents { ..self, web: Web { ..@web, lists: @web.lists.with_entry(id, list) } }
}

pub spec fn Contents.with_clues(self, clues: SpecMap<ClueId, Clue>, last_clue: ClueId) -> Contents {
  Contents { ..self, web: Web { ..@web, clues, last_clue } }
}

pub spec fn Contents.with_photo(self, id: PhotoId) -> Contents {
  Contents {
    web: Web { ..@web, lists: @web.lists.with_entry(id, []), last_photo: id },
    trial_years: @trial_years.with_entry(id, 0),
    earliest: @earliest.without(id),
    latest: @latest.without(id),
  }
}

pub spec fn Contents.without_photo(self, id: PhotoId) -> Contents {
  Contents { ..self, web: Web { ..@web, lists: @web.lists.without(id) } }
}

// Whether this is the photo's record, or none if there's no such photo. Names are left out.
pub spec fn Contents.has_record(self, id: PhotoId, record: Photo?) -> Bool {
  photo = record else return not @web.lists.has(id)
  @web.lists.get(id) == photo.clues
    and @trial_years.get(id) == photo.trial_year
    and @earliest.by_photo.get(id) == photo.bound(:earliest)
    and @latest.by_photo.get(id) == photo.bound(:latest)
}

pub spec fn Contents.has_same_record(self, other: Contents, id: PhotoId) -> Bool {
  @web.lists.get(id) == other.web.lists.get(id)
    and @trial_years.get(id) == other.trial_years.get(id)
    and @earliest.by_photo.get(id) == other.earliest.by_photo.get(id)
    and @latest.by_photo.get(id) == other.latest.by_photo.get(id)
}

pub spec fn Contents.has_range(self, id: PhotoId, range: Span) -> Bool {
  range.reach(:earliest) == @earliest.reach(id) and range.reach(:latest) == @latest.reach(id)
}

// The clues that stand, and each photo's list of those that name it.
pub spec data Web {
  clues: SpecMap<ClueId, Clue>,
  lists: SpecMap<PhotoId, List<ClueId>>,
  last_photo: PhotoId,
  last_clue: ClueId,
}

// Whether some dating obeys every clue, and has `to` this many years after `from`.
pub spec fn Web.allows(self, from: PhotoId, to: PhotoId, years: Int) -> Bool {
  any dating: Dating {
    @is_obeyed_by(dating) and clues.years_from(dating.years, from, to) == years
  }
}

// Whether every dating that the clues allow has `to` this many years after `from`.
pub spec fn Web.always_has(self, from: PhotoId, to: PhotoId, wanted: Span) -> Bool {
  every dating: Dating {
    if @is_obeyed_by(dating) { wanted.has(clues.years_from(dating.years, from, to)) }
  }
}

// Whether at least one does.
pub spec fn Web.sometimes_has(self, from: PhotoId, to: PhotoId, wanted: Span) -> Bool {
  any dating: Dating {
    @is_obeyed_by(dating) and wanted.has(clues.years_from(dating.years, from, to))
  }
}

// Whether some dating obeys this clue as well as every one that stands.
pub spec fn Web.admits(self, clue: Clue) -> Bool {
  any dating: Dating { @is_obeyed_by(dating) and obeys(dating.years, clue) }
}

pub spec fn Web.is_consistent(self) -> Bool {
  any dating: Dating { @is_obeyed_by(dating) }
}

pub spec fn Web.is_obeyed_by(self, dating: Dating) -> Bool {
  every _, clue in @clues { obeys(dating.years, clue) }
}

// Each of the other's clues is here too, whatever its number, its note or its source.
pub spec fn Web.says_all_of(self, other: Web) -> Bool {
  every _, theirs in other.clues {
    any _, ours in @clues {
      ours.photo == theirs.photo and ours.anchor == theirs.anchor and ours.span == theirs.span
    }
  }
}

pub spec fn Web.stands(self, clue: Clue) -> Bool { @clues.get(clue.id) == clue }

// It's the lowest-numbered standing clue that `typed` repeats, or none if `typed` repeats none.
pub spec fn Web.is_original(self, original: Clue?, typed: Clue) -> Bool {
  (if original is some(found) { @stands(found) and typed.repeats(found) })
    and every _, clue in @clues {
      if typed.repeats(clue) { original is some(found) and found.id <= clue.id }
    }
}

// The clue with this number stands, and is from this source.
pub spec fn Web.is_from(self, id: ClueId, source: SourceKey) -> Bool {
  @clues.get(id) is some(clue) and clue.source_key() == source
}

pub spec fn Web.is_from_any(self, id: ClueId, sources: [Text]) -> Bool {
  any source in sources { @is_from(id, source_key(source)) }
}

pub spec fn Web.has_source(self, source: Str) -> Bool {
  any id: ClueId { @is_from(id, source_key(source)) }
}

// It has none of these sources' clues, and otherwise just the clues of `whole`.
pub spec fn Web.is_without(self, sources: [Text], whole: Web) -> Bool {
  every id: ClueId {
    @clues.get(id) == if whole.is_from_any(id, sources) { none } else { whole.clues.get(id) }
  }
}

pub spec fn Web.all_stand(self, chain: [Clue]) -> Bool {
  every clue in chain { @stands(clue) }
}

pub spec fn Web.has(self, id: PhotoId) -> Bool { id == calendar or @lists.has(id) }

pub spec fn Web.is_listed(self, photo: PhotoId, id: ClueId) -> Bool {
  @lists.get(photo) is some(list) and list.has(id)
}

pub spec fn Web.is_well_formed(self) -> Bool {
  @last_photo >= calendar
    and (every photo: PhotoId {
      if @lists.has(photo) { calendar < photo <= @last_photo }
    })
    and (every id: ClueId {
      if @clues.get(id) is some(clue) {
        id == clue.id
          and id <= @last_clue
          and clue.photo != clue.anchor
          and @is_listed(clue.photo, id)
          and (clue.anchor == calendar or @is_listed(clue.anchor, id))
      }
    })
    and every photo: PhotoId {
      every id: ClueId {
        if @is_listed(photo, id) { @clues.get(id) is some(clue) and clue.names(photo) }
      }
    }
}

pub spec fn Web.is_satisfied_by(self, trial_years: SpecMap<PhotoId, Years>) -> Bool {
  every _, clue in @clues { fits(trial_years, clue) }
}

pub spec fn trial_year(trial_years: SpecMap<PhotoId, Years>, id: PhotoId) -> Int {
  trial_years.get(id) else 0
}

// Trial years ignore the calendar.
pub spec fn fits(trial_years: SpecMap<PhotoId, Years>, clue: Clue) -> Bool {
  clue.anchor == calendar
    or clue.span.has(trial_year(trial_years, clue.photo) - trial_year(trial_years, clue.anchor))
}

// How many clues lead to a bound. Since it falls from each bound to the one that it rests on, no
// ring of bounds holds itself up.
pub spec data Depth { count: Int = 0 }

// One end of every photo's range.
pub spec data Bounds {
  end: End,
  by_photo: SpecMap<PhotoId, Bound>,
  depths: SpecMap<PhotoId, ProofOnly<Depth>>,
}

pub spec fn Bounds.reach(self, id: PhotoId) -> Int? {
  if id == calendar { return 0 }
  @end.measure((try @by_photo.get(id)).year)
}

pub spec fn Bounds.depth(self, id: PhotoId) -> Int {
  if @depths.get(id) is some(depth) { max(depth.count, 0) } else { 0 }
}

pub spec fn Bounds.without(self, id: PhotoId) -> Bounds {
  Bounds { ..self, by_photo: @by_photo.without(id) }
}

pub spec fn Bounds.with_bound(self, id: PhotoId, bound: Bound?, depth: ProofOnly<Depth>) -> Bounds {
  found = bound else return @without(id)
  Bounds {
    ..self,
    by_photo: @by_photo.with_entry(id, found),
    depths: @depths.with_entry(id, depth),
  }
}

pub spec fn Bounds.has_same(self, other: Bounds, id: PhotoId) -> Bool {
  @by_photo.get(id) == other.by_photo.get(id) and @depth(id) == other.depth(id)
}

pub spec fn Bounds.are_tight(self, clues: SpecMap<ClueId, Clue>) -> Bool {
  @respect_all(clues) and @are_supported(clues)
}

pub spec fn Bounds.respect_all(self, clues: SpecMap<ClueId, Clue>) -> Bool {
  every _, clue in clues { @respect(clue, clue.photo) and @respect(clue, clue.anchor) }
}

pub spec fn Bounds.are_supported(self, clues: SpecMap<ClueId, Clue>) -> Bool {
  every id: PhotoId { @is_supported(id, clues) }
}

// The clue's other photo is no further out than it allows, given the bound of `from`.
pub spec fn Bounds.respect(self, clue: Clue, from: PhotoId) -> Bool {
  if @reach(from) is some(start) and clue.reach_from(from, @end) is some(further) {
    @reach(clue.other(from)) is some(reach) and reach <= start + further
  }
}

// A photo's bound is just what its clue gives, from a bound that's nearer to the calendar.
pub spec fn Bounds.is_supported(self, id: PhotoId, clues: SpecMap<ClueId, Clue>) -> Bool {
  bound = @by_photo.get(id) else return true
  clue = clues.get(bound.clue) else return false
  from = clue.other(id)
  id != calendar
    and clue.names(id)
    and @reach(from) is some(start)
    and clue.reach_from(from, @end) is some(further)
    and @reach(id) == start + further
    and @depth(from) < @depth(id)
}
