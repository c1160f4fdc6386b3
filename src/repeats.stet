// Finds clues by their gist, for the photos that have too many to go through each time. This is
// only kept in memory, for the length of one command.
import ./clues { Clue, ClueId, Gist, PhotoId }

pub type Repeats { photos: Set<PhotoId> = Set(), by_gist: Map<Gist, Set<ClueId>> = Map() }

pub fn Repeats.new() -> Repeats { Repeats {} }

pub fn Repeats.covers(self, photo: PhotoId) -> Bool { @photos.has(photo) }

// Begins to keep track of a photo's clues, given all that it has.
pub fn Repeats.cover(edit self, photo: PhotoId, about: [Clue]) {
  _ = @photos.add(photo)
  for clue in about { @add(clue.id, clue) }
}

pub fn Repeats.add(edit self, id: ClueId, clue: Clue) {
  if not (@covers(clue.photo) or @covers(clue.anchor)) { return }
  _ = @by_gist.get_or_insert(clue.gist(), Set()).add(id)
}

pub fn Repeats.remove(edit self, id: ClueId, clue: Clue) {
  if not (@covers(clue.photo) or @covers(clue.anchor)) { return }
  if edit @by_gist.get(clue.gist()) is some(ids) { _ = ids.swap_remove(id) }
}

pub fn Repeats.lowest(self, gist: Gist) -> ClueId? { (try @by_gist.get(gist)).keys().min() }
