// The commands that only read an album.
import io
import ./album { Album }
import ./clues { ClueId, Evidence, PhotoId, SourceKey, calendar }
import ./commands { Listing, Question, Topic }
import ./narrowing
import ./planner { Plan }
import ./spans { Span, Verdict }
import ./verification
import ./viewpoint { Viewpoint }
import ./wording

const earlier = Span { high: -1 }
const same_year = Span.exactly(0)
const later = Span { low: 1 }

pub fn answer(edit album: Album, question: Question, print: fn([u8]) fails io.Error) {
  proved require album.is_sound()

  // It's answered from an album that has all but the doubted sources' clues, and exact ranges.
  claim before print_answer(asked, _, _) {
    asked.is_sound()
      and if asked.reads_agree {
        asked.contents.web.is_without(question.without, (old album).contents.web)
      }
  }

  // This is only in memory, since a question's album is never saved.
  _ = narrowing.retract(edit album, question.without)
  print_answer(edit album, question.topic, print)
}

fn print_answer(edit album: Album, topic: Topic, print: fn([u8]) fails io.Error) {
  proved require album.is_sound()

  match topic {
    :list => album.each_photo((_, photo) => print("{photo.name}: {wording.range(photo.range())}\n"))
    :clues(source) => {
      selected = if source is some(name) { album.clues_from(name) } else { album.saved_clues() }

      for clue in selected { print("{wording.clue(edit album, clue)}\n") }
    }
    :sources => list_sources(album, print)
    :show(name) => show(edit album, album.find(name), print)
    :during(years, listing) => list_matches(edit album, calendar, years, listing, print)
    :before(name, listing) => list_matches(edit album, album.find(name), earlier, listing, print)
    :after(name, listing) => list_matches(edit album, album.find(name), later, listing, print)
    :order(name, other) => order(edit album, album.find(name), album.find(other), print)
    :verify => {
      totals = verification.verify(edit album)
      photos = totals.photos.with_noun("photo", "photos")
      print("verified {photos} and {totals.clues.with_noun("clue", "clues")}\n")
    }
  }
}

data Tally { name: Text, clues: Int = 0 }

fn Tally.line(self) -> Text { "{@name}: {@clues.with_noun("clue", "clues")}\n" }

// Clues come by number, so each source takes its place and its spelling from its first.
fn list_sources(album: Album, print: fn([u8]) fails io.Error) {
  var tallies = Map<SourceKey, Tally>(), unsourced = Tally { name: "(no source)" }
  for clue in album.saved_clues() {
    if clue.source is some(name) {
      tallies.get_or_insert(clues.source_key(name), Tally { name }).clues += 1
    } else {
      unsourced.clues += 1
    }
  }

  for _, tally in tallies { print(tally.line()) }
  if unsourced.clues > 0 { print(unsourced.line()) }
}

// Prints a photo's range, the chain that sets each end, and every clue that names the photo.
fn show(edit album: Album, photo: PhotoId, print: fn([u8]) fails io.Error) {
  proved require album.is_sound()

  range = album.range(photo)
  evidence = Viewpoint.new(edit album, calendar).evidence(edit album, photo)
  print("{album.photo(photo).name}: {wording.range(range)}\n")

  var cited = Citations {}
  if range.low is some(year) {
    print("not before {year}{cited.cite(Evidence { earliest: evidence.earliest })}\n")
  }

  if range.high is some(year) {
    print("not after {year}{cited.cite(Evidence { latest: evidence.latest })}\n")
  }

  cited.ids.extend(album.photo(photo).clues)
  cited.print_clues(edit album, print)
}

fn list_matches(
  edit album: Album,
  anchor: PhotoId,
  wanted: Span,
  listing: Listing,
  print: fn([u8]) fails io.Error,
) {
  proved require album.is_sound()

  view = Viewpoint.new(edit album, anchor)
  (plan, matches) = view.find(
    edit album,
    wanted,
    if listing.certain { :certain_only } else { :certain_or_possible },
  )
  if listing.plan { print("{plan_text(plan)}\n") }
  if matches.is_empty() { print("no matches\n") }

  var cited = Citations {}
  for found in matches {
    var line = "{label(found.verdict)}{album.photo(found.photo).name}: {wording.range(found.range)}"
    if anchor != calendar {
      line.add(
        ", {wording.gap(view.years_to(found.photo, found.range))} {album.photo(anchor).name}"
      )
    }

    if not listing.no_clues {
      line.add(cited.cite(reasons(edit album, view, found.photo, wanted, found.verdict)))
    }

    print("{line}\n")
  }

  cited.print_clues(edit album, print)
}

// Prints each order of two photos that the clues allow.
fn order(edit album: Album, photo: PhotoId, other: PhotoId, print: fn([u8]) fails io.Error) {
  proved require album.is_sound()

  view = Viewpoint.new(edit album, other)
  range = album.range(photo)
  years = view.years_to(photo, range)
  print("{wording.statement(edit album, photo, years, other)}\n")

  outcomes = [
    (earlier, "{album.photo(photo).name} came first"),
    (same_year, "they're from the same year"),
    (later, "{album.photo(other).name} came first"),
  ]

  var cited = Citations {}
  for (wanted, outcome) in outcomes {
    judged = view.judge(photo, range, wanted)
    if judged == :ruled_out { continue }
    print(
      "{label(judged)}{outcome}{cited.cite(reasons(edit album, view, photo, wanted, judged))}\n"
    )
  }

  cited.print_clues(edit album, print)
}

// A possible match is given the clues that narrow it as far as it goes.
fn reasons(
  edit album: Album,
  view: Viewpoint,
  photo: PhotoId,
  wanted: Span,
  judged: Verdict,
) -> Evidence {
  if judged == :certain {
    view.proof_of(edit album, photo, wanted)
  } else {
    view.evidence(edit album, photo)
  }
}

fn label(judged: Verdict) -> Text { judged.name.pad_end(10) }

fn plan_text(plan: Plan) -> Text {
  end = plan.window.end
  "plan: the index of {end.name} years leaves {plan.candidates.with_noun("photo", "photos")} to check"
    + ", and the index of {end.opposite().name} years would leave {plan.alternative.with_commas()}"
}

// Answers refer to clues by number, and each clue is spelled out once, at the end.
type Citations { ids: Set<ClueId> = Set() }

// Returns the words that end an answer's line.
fn Citations.cite(edit self, evidence: Evidence) -> Text {
  ids = Set.of(evidence.earliest.map(clue => clue.id) + evidence.latest.map(clue => clue.id))
  @ids.add_all(ids)
  if ids.is_empty() { "" } else { " ({wording.clue_numbers(ids.keys())})" }
}

fn Citations.print_clues(self, edit album: Album, print: fn([u8]) fails io.Error) {
  if not @ids.is_empty() { print("\n") }
  for id in @ids.keys().sorted() { print("{wording.clue(edit album, album.clue(id))}\n") }
}
