// Why a viewpoint's spans are exact. None of this runs.
part of viewpoint

// The search is the one that `search_from` makes.
spec fn is_search_from(search: Search, whole: Contents, anchor: PhotoId, end: End) -> Bool {
  back = whole.bounds(end.opposite()).reach(anchor)
  search.end == end
    and search.origin == anchor
    and search.start == -(back else 0)
    and search.ceiling == (if back is none { Ceiling.unlimited } else { Ceiling.range })
    and search.has_reached(whole, anchor, search.start)
    and search.is_valid(whole)
    and search.is_finished()
}

spec fn Viewpoint.search_to(self, end: End) -> Search {
  if end is :latest { @latest } else { @earliest }
}

// How many years toward an end the search lets a photo be from the anchor.
spec fn Viewpoint.reach(self, photo: PhotoId, end: End) -> Int? {
  (try @search_to(end).reach(@contents, photo)) - @search_to(end).start
}

spec fn Viewpoint.spans(self, photo: PhotoId, years: Int) -> Bool {
  (if @reach(photo, :earliest) is some(reach) { -years <= reach })
    and (if @reach(photo, :latest) is some(reach) { years <= reach })
}

proof fn Viewpoint.reaches_are_exact(self, photo: PhotoId) {
  require @reads_agree, @contents.web.lists.has(photo)
  claim every years: Int {
    @spans(photo, years) == @contents.web.allows(@anchor, photo, years)
  }

  prove every dating: Dating {
    if @contents.web.is_obeyed_by(dating) {
      @spans(photo, years_from(dating.years, @anchor, photo))
    }
  } by {
    @reach_holds(dating, photo, :earliest)
    @reach_holds(dating, photo, :latest)  // The same goes for the other end.
  }

  prove every years: Int {
    if @spans(photo, years) { @contents.web.allows(@anchor, photo, years) }
  } by {
    @is_reached(photo, years)
  }
}

// No span is too narrow.
proof fn Viewpoint.reach_holds(self, dating: Dating, photo: PhotoId, end: End) {
  require @reads_agree, @contents.web.has(photo), @contents.web.is_obeyed_by(dating)
  claim if @reach(photo, end) is some(reach) {
    end.measure(years_from(dating.years, @anchor, photo)) <= reach
  }

  search = @search_to(end)
  offset = search.start - end.measure(year(dating.years, @anchor))
  datings.bound_holds(@contents.web, @contents.bounds(end.opposite()), dating, @anchor)

  search.label_holds(@contents, dating, offset, photo)
}

proof fn Viewpoint.anchor_reaches_itself(self, end: End) {
  require @reads_agree
  claim @reach(@anchor, end) == 0

  @reach_holds(datings.some_dating(@contents), @anchor, end)
}

// No span is too wide. The spans respect each link, so trial years that are clamped to them still
// obey the links, and can be shifted to put the photo anywhere in its span.
proof fn Viewpoint.is_reached(self, photo: PhotoId, years: Int) {
  require @reads_agree, @contents.web.lists.has(photo), @spans(photo, years)
  claim @contents.web.allows(@anchor, photo, years)

  shift = years - trial_year(@contents.trial_years, photo)
  dating = @clamped(shift)
  prove every _, clue in @contents.web.clues {
    clue.anchor == calendar or obeys(dating.years, clue)
  } by {
    prove @contents.web.stands(clue), fits(@contents.trial_years, clue)
    if clue.anchor != calendar {
      prove calendar < clue.photo <= @contents.web.last_photo
      prove calendar < clue.anchor <= @contents.web.last_photo
      @respects(clue, clue.photo, :earliest)
      @respects(clue, clue.photo, :latest)
      @respects(clue, clue.anchor, :earliest)
      @respects(clue, clue.anchor, :latest)
    }
  }

  @anchor_reaches_itself(:earliest)
  @anchor_reaches_itself(:latest)
  prove years_from(dating.years, @anchor, photo) == years
  prove datings.ranges_allow(@contents, @anchor, photo, years, :earliest)
  prove datings.ranges_allow(@contents, @anchor, photo, years, :latest)
  datings.gap_is_allowed(@contents, dating, @anchor, photo)
}

spec fn Viewpoint.clamp(self, id: PhotoId, shift: Int) -> Int {
  years = trial_year(@contents.trial_years, id) + shift
  datings.clamp_to(years, @reach(id, :earliest), @reach(id, :latest))
}

spec fn Viewpoint.clamped(self, shift: Int) -> Dating {
  opaque

  claim every id: PhotoId {
    if calendar < id <= @contents.web.last_photo { year(result.years, id) == @clamp(id, shift) }
  }

  datings.dating_by(@contents.web.last_photo, id => @clamp(id, shift))
}

proof fn Viewpoint.respects(self, link: Clue, from: PhotoId, end: End) {
  require @reads_agree, @contents.web.stands(link), link.names(from), link.anchor != calendar
  claim if @reach(from, end) is some(start) and link.reach_from(from, end) is some(further) {
    @reach(link.other(from), end) is some(reach) and reach <= start + further
  }

  prove @contents.bounds(end).respect(link, from), link.photo != calendar

  @search_to(end).has_followed_all(@contents, link, from)
}

// A match's range has to meet the period, or be inside it if the match is to be certain.
proof fn Viewpoint.period_has_match(
  self,
  photo: PhotoId,
  range: Span,
  wanted: Span,
  sought: Sought,
  period: Span,
) {
  require @knows(photo, range), @is_sought(photo, wanted, sought)
  require period == spans.difference(wanted.negated(), @range)
  claim sought.includes(verdict(range, period))

  datings.range_is_exact(@contents, photo, range)
  prove every dating: Dating {
    if @contents.web.is_obeyed_by(dating) {
      range.has(year(dating.years, photo)) and @range.has(year(dating.years, @anchor))
    }
  } by {
    datings.range_holds(@contents, dating, photo, range)
    datings.range_holds(@contents, dating, @anchor, @range)  // The period is built from this one.
  }
}
