// Follows links outward from some photos, to find how far toward one end they let each other photo
// be. This is Dijkstra's search for shortest paths. A link may count years backward, so the queue
// is ordered by reach less trial year, which no link makes smaller.
part search_proofs

import ./album { Album }
import ./clues { Clue, ClueId, Dating, PhotoId, calendar, obeys, year }
import ./contents { Bounds, Contents, Depth, trial_year }
import ./datings
import ./spans { End }

// A search only goes on through a photo if it gets below this there, so it reads just the part of
// the album that it changes.
pub type Ceiling = range | trial_year | unlimited

// `clue` is the last one on the way to the photo, or none if the search began there.
pub data Label { reach: Int, clue: ClueId?, depth: ProofOnly<Depth> = proof_only(Depth {}) }

data Queued { priority: Int, photo: PhotoId, reach: Int }

fn comes_first(a: Queued, b: Queued) -> Bool { a.priority < b.priority }

pub type Search {
  pub readonly end: End,
  pub readonly ceiling: Ceiling,
  pub readonly labels: Map<PhotoId, Label> = Map(),
  queue: Heap<Queued> = Heap(),
  clues_read: Int = 0,

  // Where it began. A search that narrows ranges goes on from the bounds that the calendar gave.
  pub readonly origin: ProofOnly<PhotoId> = proof_only(calendar),
  pub readonly start: ProofOnly<Int> = proof_only(0),
}

// A search for tighter ranges, which has nothing to follow until it's given some clues.
pub fn Search.new(end: End) -> Search { Search { end, ceiling: :range } }

// A search that begins by putting one photo at `start`.
pub fn Search.from(
  edit album: Album,
  origin: PhotoId,
  start: Int,
  end: End,
  ceiling: Ceiling,
) -> Search {
  claim album.is_unedited(old album)
  claim if succeeds {
    result.end == end
      and result.ceiling == ceiling
      and result.origin == origin
      and result.start == start
  }

  claim if succeeds and album.reads_agree { result.is_valid(album.contents) }
  claim if succeeds and album.reads_agree and origin != calendar {
    result.has_reached(album.contents, origin, start)
  }

  claim if succeeds {
    every id: PhotoId { id == origin or not result.labels.has(id) }
  }

  var search = Search { end, ceiling, origin: proof_only(origin), start: proof_only(start) }
  search.offer(edit album, origin, Label { reach: start, clue: none })
  search
}

// Keeps this label if it's the tightest so far.
fn Search.offer(edit self, edit album: Album, photo: PhotoId, label: Label) {
  spec whole = old album.contents
  proved require if album.reads_agree {
    @are_labels_justified(whole) and (photo == calendar or @justifies(whole, photo, label))
  }

  claim album.is_unedited(old album)
  claim if succeeds and album.reads_agree { @are_labels_justified(whole) }
  claim if succeeds and album.reads_agree { @improves_on(old self, whole) }
  claim if succeeds and album.reads_agree {
    every id: PhotoId {
      if (old self).is_settled(whole, id) { @is_settled(whole, id) }
    }
  }

  claim if succeeds and album.reads_agree and photo != calendar {
    @has_reached(whole, photo, label.reach)
  }

  claim every id: PhotoId {
    id == photo or identical(@labels.get(id), (old @labels).get(id))
  }

  if photo == calendar { return }
  trial = @end.toward(album.photo(photo).trial_year)
  best = @labels.get(photo)?.reach else match @ceiling {
    :range => album.reach(photo, @end)
    :trial_year => trial
    :unlimited => none
  }

  prove if album.reads_agree { best == @reach(whole, photo) }
  if best is some(reach) and reach <= label.reach { return }
  @labels[photo] = label
  @queue.push(Queued { priority: label.reach - trial, photo, reach: label.reach }, comes_first)
  prove @is_queued(photo, label.reach)
  prove every id: PhotoId {
    every reach: Int {
      if (old self).is_queued(id, reach) { @is_queued(id, reach) }
    }
  }

  prove if album.reads_agree {
    every id: PhotoId {
      id == photo
        or (@reach(whole, id) == (old self).reach(whole, id)
          and @depth(whole, id) == (old self).depth(whole, id))
    }
  }
}

// Offers what a clue says about its other photo, given the reach of this one.
pub fn Search.follow(edit self, edit album: Album, clue: Clue, from: PhotoId, reach: Int) {
  spec whole = old album.contents
  proved require if album.reads_agree {
    @are_labels_justified(whole)
      and whole.web.stands(clue)
      and clue.names(from)
      and clue.photo != clue.anchor
      and @has_reached(whole, from, reach)
  }

  claim album.is_unedited(old album)
  claim if succeeds and album.reads_agree { @are_labels_justified(whole) }
  claim if succeeds and album.reads_agree { @improves_on(old self, whole) }
  claim if succeeds and album.reads_agree {
    every id: PhotoId {
      if (old self).is_settled(whole, id) { @is_settled(whole, id) }
    }
  }

  claim if succeeds and album.reads_agree { @has_followed(whole, clue, from, reach) }
  claim if album.reads_agree { identical(@labels.get(from), (old @labels).get(from)) }

  further = clue.reach_from(from, @end) else return
  depth: ProofOnly<Depth> = proof_only(Depth { count: @depth(whole, from) + 1 })
  @offer(edit album, clue.other(from), Label { reach: reach + further, clue: clue.id, depth })
}

pub fn Search.is_finished(self) -> Bool { @queue.is_empty() }

// How many clues it will have read after one more step.
pub fn Search.cost_after_step(self, edit album: Album) -> Int {
  claim album.is_unedited(old album)

  next = @queue.peek() else return @clues_read
  @clues_read + album.photo(next.photo).clues.size
}

pub fn Search.step(edit self, edit album: Album) {
  spec whole = old album.contents
  proved require if album.reads_agree { whole.web.is_well_formed() and @is_valid(whole) }
  claim album.is_unedited(old album)
  claim if succeeds and album.reads_agree { @is_valid(whole) }
  claim if succeeds and album.reads_agree { @improves_on(old self, whole) }

  next = @queue.pop(comes_first) else return
  prove every id: PhotoId {
    every reach: Int {
      if (old self).is_queued(id, reach) {
        @is_queued(id, reach) or (id == next.photo and reach == next.reach)
      }
    }
  }

  if @labels.get(next.photo)?.reach != next.reach { return }  // A tighter one has come since.
  about = album.clues_about(next.photo)
  for at, clue in about {
    invariant album.is_unedited(old album)
    invariant if album.reads_agree { @are_labels_justified(whole) }
    invariant if album.reads_agree { @improves_on(old self, whole) }
    invariant if album.reads_agree { @labels.get(next.photo)?.reach == next.reach }
    invariant if album.reads_agree {
      every id: PhotoId { id == next.photo or @is_settled(whole, id) }
    }

    invariant if album.reads_agree {
      every done in 0..at { @has_followed(whole, about[done], next.photo, next.reach) }
    }

    @clues_read += 1
    @follow(edit album, clue, next.photo, next.reach)
  }
}

pub fn Search.finish(edit self, edit album: Album) {
  spec whole = old album.contents
  proved require if album.reads_agree { whole.web.is_well_formed() and @is_valid(whole) }
  claim album.is_unedited(old album)
  claim if succeeds { @is_finished() }
  claim if succeeds and album.reads_agree { @is_valid(whole) and @improves_on(old self, whole) }

  while not @is_finished() { @step(edit album) }
}

// The clues that lead from a labeled photo back to where the search began.
pub fn Search.trail(self, edit album: Album, photo: PhotoId) -> List<Clue> {
  claim album.is_unedited(old album)
  claim if succeeds { album.has_clues(result) }

  var trail = List<Clue>(), here = photo
  while (@labels.get(here) else panic("a trail is labeled throughout")).clue is some(id) {
    clue = album.clue(id)
    here = clue.other(here)
    trail.push(clue)
  }

  trail
}

// The chain that keeps `to` from being further toward `end` of `from` than their ranges allow.
pub fn chain_by_ranges(edit album: Album, from: PhotoId, to: PhotoId, end: End) -> List<Clue> {
  claim album.is_unedited(old album)
  claim if succeeds { album.has_clues(result) }

  outward = trail_to_calendar(edit album, from, end.opposite())
  inward = trail_to_calendar(edit album, to, end).reversed()
  if from == calendar { inward } else { clues.without_detours(outward + inward, from) }
}

fn trail_to_calendar(edit album: Album, photo: PhotoId, end: End) -> List<Clue> {
  claim album.is_unedited(old album)
  claim if succeeds { album.has_clues(result) }

  var trail = List<Clue>(), here = photo
  while here != calendar {
    bound = album.photo(here).bound(end) else panic("a bound comes from another bound")
    clue = album.clue(bound.clue)
    here = clue.other(here)
    trail.push(clue)
  }

  trail
}
