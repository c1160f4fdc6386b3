// What a search keeps true, and what follows once it's finished. None of this runs. Nothing here
// depends on the order of the queue, which only makes the search fast.
part of search

pub spec fn Search.ceiling_at(self, whole: Contents, id: PhotoId) -> Int? {
  match @ceiling {
    :range => whole.bounds(@end).reach(id)
    :trial_year => if id == calendar {
      none
    } else {
      @end.measure(trial_year(whole.trial_years, id))
    }
    :unlimited => none
  }
}

// The tightest reach that's known for a photo.
pub spec fn Search.reach(self, whole: Contents, id: PhotoId) -> Int? {
  if @labels.get(id) is some(label) { label.reach } else { @ceiling_at(whole, id) }
}

pub spec fn Search.depth(self, whole: Contents, id: PhotoId) -> Int {
  if @labels.get(id) is some(label) {
    max(label.depth.count, 0)
  } else {
    whole.bounds(@end).depth(id)
  }
}

pub spec fn Search.has_reached(self, whole: Contents, id: PhotoId, limit: Int) -> Bool {
  @reach(whole, id) is some(reach) and reach <= limit
}

// It's the same search, and no reach has got looser.
pub spec fn Search.improves_on(self, earlier: Search, whole: Contents) -> Bool {
  @end == earlier.end
    and @ceiling == earlier.ceiling
    and @origin == earlier.origin
    and @start == earlier.start
    and every id: PhotoId {
      if earlier.reach(whole, id) is some(reach) { @has_reached(whole, id, reach) }
    }
}

pub spec fn Search.is_valid(self, whole: Contents) -> Bool {
  @are_labels_justified(whole) and every id: PhotoId { @is_settled(whole, id) }
}

// No label is too tight.
pub spec fn Search.are_labels_justified(self, whole: Contents) -> Bool {
  every id: PhotoId {
    if @labels.get(id) is some(label) {
      id != calendar
        and (if @ceiling_at(whole, id) is some(ceiling) { label.reach < ceiling })
        and @justifies(whole, id, label)
    }
  }
}

// A label follows from its clue. It's looser than that if the clue's other photo has since been
// given a tighter one, and otherwise it's deeper.
pub spec fn Search.justifies(self, whole: Contents, id: PhotoId, label: Label) -> Bool {
  source = label.clue else return id == @origin and label.reach == @start
  clue = whole.web.clues.get(source) else return false
  from = clue.other(id)
  clue.names(id)
    and from != id
    and @reach(whole, from) is some(reach)
    and clue.reach_from(from, @end) is some(further)
    and (reach + further < label.reach
      or (reach + further == label.reach and @depth(whole, from) < label.depth.count))
}

// No label is left too loose: a labeled photo's clues have all been followed, or still will be.
pub spec fn Search.is_settled(self, whole: Contents, id: PhotoId) -> Bool {
  label = @labels.get(id) else return true
  @is_queued(id, label.reach) or every clue: Clue {
    if whole.web.stands(clue) and clue.names(id) { @has_followed(whole, clue, id, label.reach) }
  }
}

pub spec fn Search.is_queued(self, id: PhotoId, reach: Int) -> Bool {
  any queued in @queue.items() { queued.photo == id and queued.reach == reach }
}

// A search never moves the calendar, so a clue that leads there needs no following.
pub spec fn Search.has_followed(
  self,
  whole: Contents,
  clue: Clue,
  from: PhotoId,
  reach: Int,
) -> Bool {
  if clue.other(from) != calendar and clue.reach_from(from, @end) is some(further) {
    @has_reached(whole, clue.other(from), reach + further)
  }
}

// A search for tighter ranges has followed this clue from the range that one of its photos has.
pub spec fn Search.has_offered(self, whole: Contents, clue: Clue, from: PhotoId) -> Bool {
  if whole.bounds(@end).reach(from) is some(reach) { @has_followed(whole, clue, from, reach) }
}

pub spec fn Search.has_offered_all(self, whole: Contents) -> Bool {
  every clue: Clue {
    if whole.web.stands(clue) {
      @has_offered(whole, clue, clue.photo) and @has_offered(whole, clue, clue.anchor)
    }
  }
}

pub spec fn Search.is_narrowing(self, whole: Contents, end: End) -> Bool {
  @end == end and @ceiling == :range and @origin == calendar and @is_valid(whole)
}

// These bounds have the photo's label if it has one, and otherwise the bound that it had.
pub spec fn Search.is_written_in(self, whole: Contents, bounds: Bounds, id: PhotoId) -> Bool {
  label = @labels.get(id) else return bounds.has_same(whole.bounds(@end), id)
  bounds.by_photo.get(id) is some(bound)
    and @end.measure(bound.year) == label.reach
    and label.clue == bound.clue
    and bounds.depth(id) == max(label.depth.count, 0)
}

// Once a search has finished, no clue could tighten any reach.
pub proof fn Search.has_followed_all(self, whole: Contents, clue: Clue, from: PhotoId) {
  require @is_finished(), @is_valid(whole), whole.web.stands(clue), clue.names(from)
  require if @ceiling_at(whole, from) is some(reach) { @has_followed(whole, clue, from, reach) }
  claim if @reach(whole, from) is some(reach) { @has_followed(whole, clue, from, reach) }
}

// The calendar is the one photo that a search can't move. The dating shows that it needn't.
pub proof fn Search.leaves_bounds_tight(self, whole: Contents, bounds: Bounds, dating: Dating) {
  require whole.web.is_well_formed(), whole.web.is_obeyed_by(dating)
  require whole.bounds(@end).are_supported(whole.web.clues)
  require @is_finished(), @is_narrowing(whole, bounds.end), @has_offered_all(whole)
  require every id: PhotoId { @is_written_in(whole, bounds, id) }
  claim bounds.are_tight(whole.web.clues)

  prove every id: PhotoId {
    bounds.reach(id) == @reach(whole, id) and bounds.depth(id) == @depth(whole, id)
  } by {
    prove @is_written_in(whole, bounds, id)
  }

  prove every id: PhotoId { bounds.is_supported(id, whole.web.clues) } by {
    if bounds.by_photo.get(id) is some(bound) and whole.web.clues.get(bound.clue) is some(clue) {
      prove whole.web.stands(clue), clue.names(id), clue.other(clue.other(id)) == id
      @has_followed_all(whole, clue, clue.other(id))
    }
  }

  prove every _, clue in whole.web.clues {
    bounds.respect(clue, clue.photo) and bounds.respect(clue, clue.anchor)
  } by {
    @has_followed_all(whole, clue, clue.photo)
    @has_followed_all(whole, clue, clue.anchor)
    datings.bound_holds(whole.web, bounds, dating, clue.photo)
  }
}

// A finished search's labels hold of any dating, if its start and its ceilings do. `offset` turns
// the dating's years into the search's.
pub proof fn Search.label_holds(self, whole: Contents, dating: Dating, offset: Int, id: PhotoId) {
  require whole.web.is_well_formed(), @is_finished(), @is_valid(whole)
  require if @ceiling == :range {
    whole.web.is_obeyed_by(dating)
  } else {
    datings.obeys_links(whole, dating)
  }

  require @end.measure(year(dating.years, @origin)) + offset <= @start
  require every photo: PhotoId {
    if whole.web.has(photo) and @ceiling_at(whole, photo) is some(ceiling) {
      @end.measure(year(dating.years, photo)) + offset <= ceiling
    }
  }

  decreases if @labels.has(id) { @depth(whole, id) + 1 } else { 0 }
  claim if whole.web.has(id) and @reach(whole, id) is some(reach) {
    @end.measure(year(dating.years, id)) + offset <= reach
  }

  if @labels.get(id) is some(label)
      and label.clue is some(source)
      and whole.web.clues.get(source) is some(clue) {
    from = clue.other(id)
    prove @justifies(whole, id, label), whole.web.stands(clue), clue.other(from) == id
    prove whole.web.has(from), obeys(dating.years, clue)
    if @labels.has(from) {
      prove @has_followed(whole, clue, from, @labels[from].reach)
      @label_holds(whole, dating, offset, from)
    }
  }
}
