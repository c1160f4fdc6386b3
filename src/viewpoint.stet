// How many years each photo can be from one anchor, which is a photo or the calendar, and why.
//
// Comparing two ranges isn't enough. Photos with the same wide range are still in a certain order
// if a link says so. The tightest chain either goes by way of the calendar, which the ranges sum
// up, or is made of links alone, which a search finds.
part viewpoint_proofs

import ./album { Album }
import ./clues { Clue, Dating, Evidence, PhotoId, calendar, obeys, year, years_from }
import ./contents { Contents, fits, trial_year }
import ./datings
import ./planner { Match, Plan, Sought }
import ./search { Ceiling, Search, chain_by_ranges }
import ./spans { End, Span, Verdict, Years, verdict }
import ./tree { Damaged }

// `contents` and `reads_agree` are the album's, and are only for proofs.
pub type Viewpoint {
  pub readonly anchor: PhotoId,
  range: Span,
  earliest: Search,
  latest: Search,
  pub readonly contents: ProofOnly<Contents>,
  pub readonly reads_agree: ProofOnly<Bool>,
}
  claim if @reads_agree {
    @contents.is_sound()
      and @contents.web.has(@anchor)
      and @contents.has_range(@anchor, @range)
      and is_search_from(@earliest, @contents, @anchor, :earliest)
      and is_search_from(@latest, @contents, @anchor, :latest)
  }

pub spec fn Viewpoint.is_of(self, album: Album) -> Bool {
  if album.reads_agree { @reads_agree and identical(@contents, album.contents) }
}

pub fn Viewpoint.new(edit album: Album, anchor: PhotoId) -> Viewpoint {
  proved require album.is_sound()
  claim album.is_unedited(old album)
  claim if succeeds { result.anchor == anchor and result.is_of(album) }

  range = album.range(anchor)
  earliest = search_from(edit album, anchor, range, :earliest)
  latest = search_from(edit album, anchor, range, :latest)
  Viewpoint {
    anchor,
    range,
    earliest,
    latest,
    contents: album.contents,
    reads_agree: album.reads_agree,
  }
}

// Puts the anchor at the far end of its range. The photos whose ranges that would narrow are just
// those to which links give a tighter chain than the calendar does.
fn search_from(edit album: Album, anchor: PhotoId, range: Span, end: End) -> Search {
  spec whole = old album.contents
  proved require if album.reads_agree { whole.is_sound() and whole.has_range(anchor, range) }
  claim album.is_unedited(old album)
  claim if succeeds and album.reads_agree { is_search_from(result, whole, anchor, end) }

  ceiling: Ceiling = if range.at(end.opposite()) is none { :unlimited } else { :range }
  var search = Search.from(edit album, anchor, starting_reach(range, end), end, ceiling)
  search.finish(edit album)
  search
}

// If that end is open, there's no chain by the calendar to compare with, so any start will do.
fn starting_reach(range: Span, end: End) -> Int { end.toward(range.at(end.opposite()) else 0) }

fn Viewpoint.search(self, end: End) -> read Search {
  if end is :latest { @latest } else { @earliest }
}

// The album has this photo, with this range.
pub spec fn Viewpoint.knows(self, photo: PhotoId, range: Span) -> Bool {
  @reads_agree and @contents.web.lists.has(photo) and @contents.has_range(photo, range)
}

// The years from the anchor to a photo that has this range.
pub fn Viewpoint.years_to(self, photo: PhotoId, range: Span) -> Span {
  // It has just the gaps that some dating gives the two photos.
  claim if @knows(photo, range) {
    every years: Int {
      result.has(years) == @contents.web.allows(@anchor, photo, years)
    }
  }

  claim if @knows(photo, range) { @contents.web.always_has(@anchor, photo, result) }

  proof if @knows(photo, range) {
    @reaches_are_exact(photo)
    @anchor_reaches_itself(:earliest)
    @anchor_reaches_itself(:latest)
  }

  if photo == @anchor { return Span.exactly(0) }
  by_ranges = spans.difference(@range, range)
  Span {
    low: @by_links(photo, :earliest) else by_ranges.low,
    high: @by_links(photo, :latest) else by_ranges.high,
  }
}

fn Viewpoint.by_links(self, photo: PhotoId, end: End) -> Years? {
  label = try @search(end).labels.get(photo)
  end.toward(label.reach - starting_reach(@range, end))
}

// Says whether a photo that has this range is `wanted` years after the anchor.
pub fn Viewpoint.judge(self, photo: PhotoId, range: Span, wanted: Span) -> Verdict {
  claim if @knows(photo, range) { @is_right(result, photo, wanted) }

  verdict(@years_to(photo, range), wanted)
}

// A match is certain if it holds under every dating that the clues allow, ruled out if it holds
// under none, and otherwise possible.
pub spec fn Viewpoint.is_right(self, judged: Verdict, photo: PhotoId, wanted: Span) -> Bool {
  (judged == :certain) == @contents.web.always_has(@anchor, photo, wanted)
    and (judged == :ruled_out) == not @contents.web.sometimes_has(@anchor, photo, wanted)
}

// Whether a search has to list this photo.
pub spec fn Viewpoint.is_sought(self, photo: PhotoId, wanted: Span, sought: Sought) -> Bool {
  match sought {
    :certain_only => @contents.web.always_has(@anchor, photo, wanted)
    :certain_or_possible => @contents.web.sometimes_has(@anchor, photo, wanted)
  }
}

// Finds the photos that are, or may be, `wanted` years after the anchor.
pub fn Viewpoint.find(
  self,
  edit album: Album,
  wanted: Span,
  sought: Sought,
) -> (Plan, List<Match>) {
  proved require @is_of(album)
  claim album.is_unedited(old album)
  claim if succeeds and album.reads_agree {
    every found in result.1 {
      @knows(found.photo, found.range)
        and @is_right(found.verdict, found.photo, wanted)
        and sought.includes(found.verdict)
    }
  }

  // The part of the index that it reads has room for every photo that it should find.
  claim if succeeds and album.reads_agree {
    every photo: PhotoId {
      every range: Span {
        if @knows(photo, range) and @is_sought(photo, wanted, sought) { result.0.window.has(range) }
      }
    }
  }

  period = spans.difference(wanted.negated(), @range)
  prove every photo: PhotoId {
    every range: Span {
      if @knows(photo, range) and @is_sought(photo, wanted, sought) {
        sought.includes(verdict(range, period))
      }
    }
  } by {
    @period_has_match(photo, range, wanted, sought, period)
  }

  plan = planner.plan(edit album, period, sought)
  matches = plan.matches(album, sought, (photo, range) => @judge(photo, range, wanted))

  // A verdict rests on the range that's in the index. The photo is about to be read for its name,
  // so comparing the two costs little.
  for at, found in matches {
    invariant album.is_unedited(old album)
    invariant if album.reads_agree {
      every done in 0..at { @knows(matches[done].photo, matches[done].range) }
    }

    if album.photo(found.photo).range() != found.range {
      fail Damaged { detail: "an index entry doesn't match its photo" }
    }
  }

  (plan, matches)
}

// The clues that set both ends of the years from the anchor to a photo.
pub fn Viewpoint.evidence(self, edit album: Album, photo: PhotoId) -> Evidence {
  claim album.is_unedited(old album)
  claim if succeeds {
    album.has_clues(result.earliest) and album.has_clues(result.latest)
  }

  earliest = @chain(edit album, photo, :earliest)
  Evidence { earliest, latest: @chain(edit album, photo, :latest) }
}

// The clues that make a match certain. An end that's open in `wanted` needs none.
pub fn Viewpoint.proof_of(self, edit album: Album, photo: PhotoId, wanted: Span) -> Evidence {
  claim album.is_unedited(old album)
  claim if succeeds {
    album.has_clues(result.earliest) and album.has_clues(result.latest)
  }

  claim if succeeds { result.proves(@anchor, photo, wanted) }

  var evidence = Evidence {}
  if wanted.low is not none { evidence.earliest = @chain(edit album, photo, :earliest) }
  if wanted.high is not none { evidence.latest = @chain(edit album, photo, :latest) }
  if not evidence.proves(@anchor, photo, wanted) { panic("the clues don't make the match certain") }
  evidence
}

// The tightest chain from the anchor to a photo, which is empty if that end is open.
fn Viewpoint.chain(self, edit album: Album, photo: PhotoId, end: End) -> List<Clue> {
  claim album.is_unedited(old album)
  claim if succeeds { album.has_clues(result) }

  if @years_to(photo, album.range(photo)).at(end) is none { return [] }
  search = @search(end)
  if search.labels.has(photo) {
    search.trail(edit album, photo).reversed()
  } else {
    chain_by_ranges(edit album, @anchor, photo, end)
  }
}
