// What a search keeps true, and what follows once it's finished. None of this runs. Nothing here
// depends on the order of the queue, which only makes the search fast.
part of search

pub spec fn Search.ceiling_at(self, whole: Contents, id: PhotoId) -> Int? {
  match @ceiling {
    :range => whole.bounds(@end).reach(id)
    :trial_year => if id == calendar {
      none
    } else {
      @end.measure(trial_year(whole.trial_years, id))
    }
    :unlimited => none
  }
}

// The tightest reach that's known for a photo.
pub spec fn Search.reach(self, whole: Contents, id: PhotoId) -> Int? {
  if @labels.get(id) is some(label) { label.reach } else { @ceiling_at(whole, id) }
}

pub spec fn Search.depth(self, whole: Contents, id: PhotoId) -> Int {
  if @labels.get(id) is some(label) {
    max(label.depth.count, 0)
  } else {
    whole.bounds(@end).depth(id)
  }
}

pub spec fn Search.has_reached(self, whole: Contents, id: PhotoId, limit: Int) -> Bool {
  @reach(whole, id) is some(reach) and reach <= limit
}

// It's the same search, and no reach has got looser.
pub spec fn Search.improves_on(self, earlier: Search, whole: Contents) -> Bool {
  @end == earlier.end
    and @ceiling == earlier.ceiling
    and @origin == earlier.origin
    and @start == earlier.start
    and every id: PhotoId {
      if earlier.reach(whole, id) is some(reach) { @has_reached(whole, id, reach) }
    }
}

pub spec fn Search.is_valid(self, whole: Contents) -> Bool {
  @are_labels_justified(whole) and every id: PhotoId { @is_settled(whole, id) }
}

// No label is too tight.
pub spec fn Search.are_labels_justified(self, whole: Contents) -> Bool {
  every id: PhotoId {
    if @labels.get(id) is some(label) {
      id != calendar
        and (if @ceiling_at(whole, id) is some(ceiling) { label.reach < ceiling })
        and @justifies(whole, id, label)
    }
  }
}

// A label follows from its clue. It's looser than that if the clue's other photo has since been
// given a tighter one, and otherwise it's deeper.
pub spec fn Search.justifies(self, whole: Contents, id: PhotoId, label: Label) -> Bool {
  source = label.clue else return id == @origin and label.reach == @start
  clue = whole.web.clues.get(source) else return false
  from = clue.other(id)
  clue.names(id)
    and from != id
    and @reach(whole, from) is some(reach)
    and clue.reach_from(from, @end) is some(further)
    and (reach + further < label.reach
      or (reach + further == label.reach and @depth(whole, from) < label.depth.count))
}

// No label is left too loose: a labeled photo's clues have all been followed, or still will be.
pub spec fn Search.is_settled(self, whole: Contents, id: PhotoId) -> Bool {
  label = @labels.get(id) else return true
  @is_queued(id, label.reach) or every clue: Clue {
    if whole.web.stands(clue) and clue.names(id) { @has_followed(whole, clue, id, label.reach) }
  }
}

pub spec fn Search.is_queued(self, id: PhotoId, reach: Int) -> Bool {
  any queued in @queue.items() { queued.photo == id and queued.reach == reach }
}

// A search never moves the calendar, so a clue that leads there needs no following.
pub spec fn Search.has_followed(
  self,
  whole: Contents,
  clue: Clue,
  from: PhotoId,
  reach: Int,
) -> Bool {
  if clue.other(from) != calendar and clue.reach_from(from, @end) is some(further) {
    @has_reached(whole, clue.other(from), reach + further)
  }
}
