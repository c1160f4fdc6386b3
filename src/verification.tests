import system { FakeDisk }
import ./album { Bound }
import ./encoding { Section, section_of }
import ./model { photo_count }
import ./narrowing { withdraw_clue }
import ./stories { Event, Guess, Story, add_new_clue, save_and_reopen }
import ./tree { Update }

with Fs, Disk, FileInfo, FileControl = FakeDisk.new()

test "every album that clues can make passes" (events: List<Event>) {
  var story = Story.new()
  for event in events + [:save] { _ = story.apply(event) }
  expect verify(edit story.album) == Totals { photos: photo_count, clues: story.standing.size }
}

test "a range that the clues don't give is reported" {
  var story = Story.new()
  _ = story.apply(:enter(Guess { photo: 1, anchor: 0, low: 0, width: 4, shape: :closed }))
  story.album.set_bound(
    1,
    :latest,
    each(none, Bound { year: 3, clue: 1 }, Bound { year: 5, clue: 1 }),
  )
  _ = story.apply(:save)
  expect verify(edit story.album) fails Damaged { detail: "the ranges aren't what the clues allow" }
}

// The rest write wrong records with good checksums, as a bug in the engine would.

// Photo 1 is from 1950 to 1955 by clue 1, and clue 2 links photos 2 and 3, which have no dates.
fn saved_album() -> Album {
  var story = Story.new()
  _ = add_new_clue(edit story.album, 1, Span { low: 1950, high: 1955 }, calendar)
  _ = add_new_clue(edit story.album, 3, Span { low: 0 }, 2)
  _ = story.apply(:save)
  take story.album
}

// Saves these updates, and returns what `verify` then finds wrong.
fn damage_after(updates: [Update]) -> Text? {
  var album = save_and_reopen("album", updates)
  _ = verify(edit album) catch Damaged(damage) { return damage.detail }
  none
}

type Edit = add | remove | narrow_earliest | narrow_latest | widen | link | unlink

fn updates_for(chosen: Edit) -> List<Update> {
  var album = saved_album()
  match chosen {
    :add => _ = album.add_photo("new")
    :remove => album.remove_photo(4)
    :narrow_earliest => _ = add_new_clue(edit album, 1, Span { low: 1952 }, calendar)
    :narrow_latest => _ = add_new_clue(edit album, 1, Span { high: 1953 }, calendar)
    :widen => _ = withdraw_clue(edit album, 1)
    :link => _ = add_new_clue(edit album, 4, Span { low: 0 }, 2)
    :unlink => _ = withdraw_clue(edit album, 2)
  }

  album.updates()
}

fn damage_if_unsaved(chosen: Edit, section: Section) -> Text? {
  damage_after(updates_for(chosen).filter(update => section_of(update) != section))
}

const bad_names = "the index of names doesn't match the photos"
const bad_trial: Str? = "the trial years break a link"
const bad_lists = "the photos' lists of clues don't match the clues"

test "each of these edits passes if all of it is saved" {
  expect damage_after(updates_for(each(Edit.all))) is none
}

test "a name that's missing or left over is reported" {
  expect damage_if_unsaved(each(Edit.add, :remove), :names) == bad_names
}

test "two names that lead to each other's photos are reported" {
  updates = Story.new().album.updates()
  at = updates.find_where(update => section_of(update) == :names)
    else panic("the photos have names")
  var swapped = copy updates
  (swapped[at].value, swapped[at + 1].value) = (updates[at + 1].value, updates[at].value)
  expect damage_after(swapped) == bad_names
}

test "an index entry that's missing, left over or out of date at either end is reported" {
  chosen = each(Edit.add, :remove, :narrow_earliest, :narrow_latest, :widen)
  (section, end) = each((Section.by_earliest, "earliest"), (Section.by_latest, "latest"))
  expect damage_if_unsaved(chosen, section) == "the index of {end} years doesn't match the photos"
}

test "a photo that's in an index at both its old place and its new one is reported" {
  (section, end) = each((Section.by_earliest, "earliest"), (Section.by_latest, "latest"))
  updates = updates_for(:widen).filter(it => not (section_of(it) == section and it.value is none))
  expect damage_after(updates) == "the index of {end} years doesn't match the photos"
}

test "an index entry that has the right range under the wrong year is reported" {
  section = each(Section.by_earliest, :by_latest)
  var updates = updates_for(:narrow_latest)
  for edit update in updates {
    // The year ends at the key's ninth byte.
    if section_of(update) == section and update.value is not none { update.key[8] += 1 }
  }

  updates.sort_by(update => update.key[..])
  expect damage_after(updates) == "an index entry is out of place"
}

test "a clue that its photos don't list, or that's listed but isn't there, is reported" {
  expect damage_if_unsaved(each(Edit.link, :unlink), each(Section.photos, :clues)) == bad_lists
}

test "a clue about a photo that isn't there is reported" {
  var album = saved_album()
  _ = add_new_clue(edit album, album.add_photo("new"), Span { low: 1950 }, calendar)
  expect damage_after(album.updates().filter(update => section_of(update) == :clues)) == bad_lists
}

test "a number that would be given out again is reported" {
  expect damage_if_unsaved(each(Edit.add, :link), :counters)
    == "a photo or a clue has a number that wasn't given out"
}

test "a source that isn't a name is reported" {
  bad_source: Str? = "the source of clue 3 isn't a name"
  (source, damage) = each(("", bad_source), (" ", bad_source), ("a\nb", bad_source), ("Tom", none))
  var album = saved_album()
  _ = add_new_clue(edit album, 4, Span { low: 1950 }, calendar, source: source)
  expect damage_after(album.updates()) == damage
}

test "trial years that break a link are reported, even where the ranges don't depend on them" {
  var album = saved_album()
  _ = add_new_clue(edit album, 4, Span { low: 2, high: 5 }, 1)
  (gap, damage) = each((1, bad_trial), (2, none), (5, none), (6, bad_trial))
  album.set_trial_year(4, album.photo(1).trial_year + gap)
  expect damage_after(album.updates()) == damage
}
