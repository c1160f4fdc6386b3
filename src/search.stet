// Follows links outward from some photos, to find how far toward one end they let each other photo
// be. This is Dijkstra's search for shortest paths. A link may count years backward, so the queue
// is ordered by reach less trial year, which no link makes smaller.
import ./album { Album }
import ./clues { Clue, ClueId, PhotoId, calendar }
import ./spans { End }

// A search only goes on through a photo if it gets below this there, so it reads just the part of
// the album that it changes.
pub type Ceiling = range | trial_year | unlimited

// `clue` is the last one on the way to the photo, or none if the search began there.
pub data Label { reach: Int, clue: ClueId? }

data Queued { priority: Int, photo: PhotoId, reach: Int }

fn comes_first(a: Queued, b: Queued) -> Bool { a.priority < b.priority }

pub type Search {
  pub readonly end: End,
  ceiling: Ceiling,
  pub readonly labels: Map<PhotoId, Label> = Map(),
  queue: Heap<Queued> = Heap(),
  clues_read: Int = 0,
}

pub fn Search.new(end: End, ceiling: Ceiling) -> Search { Search { end, ceiling } }

// Keeps this label if it's the tightest so far.
pub fn Search.offer(edit self, edit album: Album, photo: PhotoId, label: Label) {
  if photo == calendar { return }
  trial = @end.toward(album.photo(photo).trial_year)
  best = @labels.get(photo)?.reach else match @ceiling {
    :range => album.reach(photo, @end)
    :trial_year => trial
    :unlimited => none
  }

  if best is some(reach) and reach <= label.reach { return }
  @labels[photo] = label
  @queue.push(Queued { priority: label.reach - trial, photo, reach: label.reach }, comes_first)
}

// Offers what a clue says about its other photo, given the reach of this one.
pub fn Search.follow(edit self, edit album: Album, clue: Clue, from: PhotoId, reach: Int) {
  further = clue.reach_from(from, @end) else return
  @offer(edit album, clue.other(from), Label { reach: reach + further, clue: clue.id })
}

pub fn Search.is_finished(self) -> Bool { @queue.is_empty() }

// How many clues it will have read after one more step.
pub fn Search.cost_after_step(self, edit album: Album) -> Int {
  next = @queue.peek() else return @clues_read
  @clues_read + album.photo(next.photo).clues.size
}

pub fn Search.step(edit self, edit album: Album) {
  next = @queue.pop(comes_first) else return
  if @labels.get(next.photo)?.reach != next.reach { return }  // A tighter one has come since.
  for clue in album.clues_about(next.photo) {
    @clues_read += 1
    @follow(edit album, clue, next.photo, next.reach)
  }
}

pub fn Search.finish(edit self, edit album: Album) {
  while not @is_finished() { @step(edit album) }
}

// The clues that lead from a labeled photo back to where the search began.
pub fn Search.trail(self, edit album: Album, photo: PhotoId) -> List<Clue> {
  var trail = List<Clue>(), here = photo
  while (@labels.get(here) else panic("a trail is labeled throughout")).clue is some(id) {
    clue = album.clue(id)
    here = clue.other(here)
    trail.push(clue)
  }

  trail
}

// The chain that keeps `to` from being further toward `end` of `from` than their ranges allow.
pub fn chain_by_ranges(edit album: Album, from: PhotoId, to: PhotoId, end: End) -> List<Clue> {
  outward = trail_to_calendar(edit album, from, end.opposite())
  inward = trail_to_calendar(edit album, to, end).reversed()
  if from == calendar { inward } else { clues.without_detours(outward + inward, from) }
}

fn trail_to_calendar(edit album: Album, photo: PhotoId, end: End) -> List<Clue> {
  var trail = List<Clue>(), here = photo
  while here != calendar {
    bound = album.photo(here).bound(end) else panic("a bound comes from another bound")
    clue = album.clue(bound.clue)
    here = clue.other(here)
    trail.push(clue)
  }

  trail
}
