// Generated histories of an album, for tests to compare with the model.
import ./album { Album }
import ./clues { Clue, PhotoId }
import ./model { Point, photo_count }
import ./narrowing { Conflict }
import ./refusals { Refusal }
import ./shoebox { Layout, Shoebox }
import ./spans { Span }
import ./store
import ./tree { Update }

// Numbers this small often tie, touch and conflict.
type Gap = Int where -4 <= it <= 4
type Width = Int where 0 <= it <= 6
pub type Shape = closed | wide | open_below | open_above

pub data Guess { photo: Point, anchor: Point, low: Gap, width: Width, shape: Shape }

pub fn Guess.span(self) -> Span {
  match @shape {
    :closed => Span { low: @low, high: @low + @width }
    :wide => Span { low: @low - @width, high: @low + @width }
    :open_below => Span { high: @low + @width }
    :open_above => Span { low: @low }
  }
}

// Ann and ANN are one source.
pub type Witness = ann | loud_ann | bo | cy

pub fn Witness.source(self) -> Text {
  if self is :loud_ann { "ANN" } else { @name }
}

pub fn Witness.gave(self, clue: Clue) -> Bool {
  clue.source?.lower_ascii() == @source().lower_ascii()
}

pub type Event =
  | enter(Guess)
  | withdraw(choice: u8)
  | credit(choice: u8, Witness)
  | retract(Witness)
  | save

// Any event that adds no clue.
pub type Revision = Event where it is not :enter(_)

// Adds the clue that `photo` is `span` years after `anchor`, and returns it with its number.
pub fn add_new_clue(
  edit album: Album,
  photo: PhotoId,
  span: Span,
  anchor: PhotoId,
  note: Text = "",
  source: Text? = none,
) -> Clue {
  clue = Clue { id: album.next_clue_id(), photo, anchor, span, note, source }
  narrowing.add_clue(edit album, clue)
  clue
}

pub fn save_and_reopen(folder: Path, updates: [Update]) -> Album {
  store.transact(store.open(folder), _ => copy updates)
  Album.open(store.snapshot(folder))
}

// Starts an album in a new folder. Its photos are named p1, p2 and so on, and aren't saved yet.
fn album_of_photos(folder: Path, photos: Size) -> Album {
  store.create(folder)
  var album = Album.open(store.snapshot(folder))
  for n in 1..=photos { _ = album.add_photo("p{n}") }
  album
}

// `standing` is the clues that the album should have.
pub type Story { pub album: Album, photos: Size, pub standing: List<Clue> = [] }

pub fn Story.new(photos: Size = photo_count) -> Story {
  Story { album: album_of_photos("album", photos), photos }
}

// Saves, in a new folder, an album that has only ever had the standing clues.
pub fn Story.retell(self, folder: Path) -> Album {
  var album = album_of_photos(folder, @photos)
  for clue in @standing {
    _ = add_new_clue(edit album, clue.photo, clue.span, clue.anchor)
  }

  save_and_reopen(folder, album.updates())
}

// Returns the conflict, if the event is a clue that's refused.
pub fn Story.apply(edit self, event: Event) -> Conflict? {
  match event {
    :enter(guess) => {
      (photo, anchor) = (PhotoId(guess.photo), PhotoId(guess.anchor))
      if guess.photo == 0 or photo == anchor { return none }
      return @enter(photo, guess.span(), anchor)
    }
    :withdraw(choice) => if not @standing.is_empty() {
      clue = @standing.remove(Int(choice) % @standing.size)
      expect narrowing.withdraw_clue(edit @album, clue.id) == clue
    }
    :credit(choice, witness) => if not @standing.is_empty() {
      edit clue = @standing[Int(choice) % @standing.size]
      clue.source = witness.source()
      expect @album.credit(clue.id, witness.source()) == clue
    }
    :retract(witness) => {
      theirs = @standing.filter(clue => witness.gave(clue))
      @standing.retain(clue => not witness.gave(clue))
      if theirs.is_empty() {
        expect narrowing.retract(edit @album, [witness.source()]) fails Refusal.no_such_source(_)
      } else {
        expect narrowing.retract(edit @album, [witness.source()]) == theirs
      }
    }
    :save => @album = save_and_reopen("album", @album.updates())
  }

  none
}

// Returns the conflict, if the clue is refused.
pub fn Story.enter(edit self, photo: PhotoId, span: Span, anchor: PhotoId) -> Conflict? {
  // The witnesses take turns, and then comes a clue with no source.
  source = Witness.all.get(Int(@album.next_clue_id()) % 5).map(witness => witness.source())
  clue = add_new_clue(edit @album, photo, span, anchor, source: source) catch Conflict(conflict) {
    return conflict
  }

  @standing.push(clue)
  none
}

// A story of the shoebox's photos, after this many clues have been tried or withdrawn.
pub fn Story.long(layout: Layout, seed: u32, length: Size) -> Story {
  var story = Story.new(shoebox.photos), box = Shoebox.new(layout, seed)
  for _ in 0..length {
    if box.next_doubt() is some(choice) {
      _ = story.apply(:withdraw(choice))
    } else {
      clue = box.next_clue()
      _ = story.enter(clue.photo, clue.span, clue.anchor)
    }
  }

  story
}
