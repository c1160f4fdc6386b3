// What's saved, what the album is with its unsaved edits laid over that, and what it takes to save
// them.
part of album

// Visits the photos as they are now, in the order that they were added.
pub fn Album.each_photo<E>(self, visit: fn(PhotoId, Photo) fails E) {
  encoding.scan(@tree, :photos, (key, saved) => {
    id = encoding.photo_in(key)
    if not @edited_photos.has(id) {
      visit(id, decode<Photo>(saved))
    } else if @photos.get(id) is some(photo) {
      visit(id, photo)
    }
  })

  for id, saved_range in @edited_photos {
    if saved_range is none and @photos.get(id) is some(photo) { visit(id, photo) }
  }
}

pub fn Album.saved_clues(self) -> List<Clue> {
  var all = List<Clue>()
  encoding.scan(@tree, :clues, (_, saved) => all.push(decode<Clue>(saved)))
  all
}

pub fn Album.saved_name_count(edit self) -> Int { encoding.count(edit @tree, :names) }

// The saved photos whose ranges have changed since, with the ranges that they had.
pub fn Album.moved_photos(self) -> List<(PhotoId, Span)> {
  var moved = List<(PhotoId, Span)>()
  for id, saved_range in @edited_photos {
    if saved_range is some(was) and @photos.get(id) is some(photo) and photo.range() != was {
      moved.push((id, was))
    }
  }

  moved.sorted_by(((id, _)) => id)
}

// Counts the entries that the window would have if the edits were saved.
pub fn Album.count_indexed(edit self, window: Window) -> Int {
  var count = window.count_saved(edit @tree)
  for id, saved_range in @edited_photos {
    count += Int(window.holds(@photos.get(id)?.range())) - Int(window.holds(saved_range))
  }

  count
}

// Visits those entries, in no set order.
pub fn Album.each_indexed<E>(self, window: Window, visit: fn(PhotoId, Span) fails E) {
  window.each_saved(@tree, (id, range) => {
    if not @edited_photos.has(id) { visit(id, range) }
  })

  for id, _ in @edited_photos {
    if @photos.get(id) is some(photo) and window.holds(photo.range()) { visit(id, photo.range()) }
  }
}

pub fn Album.updates(self) -> List<Update> {
  var updates: List<Update> = [Update { key: counters_key(), value: bytes.encode(@counters) }]

  for id, saved_range in @edited_photos {
    value = @photos.get(id).map(photo => bytes.encode(photo))
    updates.push(Update { key: photo_key(id), value })
    year_indexes.reindex(edit updates, id, saved_range, @photos.get(id)?.range())
  }

  for id in @edited_clues {
    value = @clues.get(id).map(clue => bytes.encode(clue))
    updates.push(Update { key: clue_key(id), value })
  }

  for name, id in @edited_names {
    updates.push(Update { key: name, value: id.map(it => encoding.encode_photo_id(it)) })
  }

  updates.sort_by(update => update.key[..])
  updates
}
