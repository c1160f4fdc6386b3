// Clues, and what a chain of them implies.
import bytes { Bytes }
import unicode
import ./spans { End, Span, Years }

pub type PhotoId = distinct Int
pub type ClueId = distinct Int

// The calendar acts as a photo that was taken in the year 0. So a range of years is a link to it,
// and there's only one kind of clue.
pub const calendar: PhotoId = 0

// The year of `photo`, less the year of `anchor`, is in `span`.
pub data Clue {
  id: ClueId,
  photo: PhotoId,
  anchor: PhotoId,
  span: Span,
  note: Text = "",
  source: Text? = none,
}

pub Clue is Bytes { is_saved = true }

// Two sources are the same if they have the same key, just as two photos' names are.
pub type SourceKey = distinct Text

pub fn source_key(source: Str) -> SourceKey { SourceKey(unicode.name_key(source)) }

pub fn Clue.source_key(self) -> SourceKey? { source_key(try @source) }

// The source has to match too, since each source's word has to stand when another's is retracted.
pub spec fn Clue.repeats(self, other: Clue) -> Bool {
  @note == other.note
    and @source_key() == other.source_key()
    and ((@photo == other.photo and @anchor == other.anchor and @span == other.span)
      or (@photo == other.anchor
        and @anchor == other.photo
        and @span.reach(:earliest) == other.span.reach(:latest)
        and @span.reach(:latest) == other.span.reach(:earliest)))
}

// What a clue has in common with its repeats, and with no other clue.
pub data Gist { photo: PhotoId, anchor: PhotoId, span: Span, note: Text, source: SourceKey? }

pub spec fn Clue.has_gist(self, gist: Gist) -> Bool {
  gist.note == @note
    and gist.source == @source_key()
    and gist.photo == max(@photo, @anchor)
    and gist.anchor == min(@photo, @anchor)
    and gist.span == if @anchor < @photo { @span } else { @span.negated() }
}

pub fn Clue.gist(self) -> Gist {
  claim every gist: Gist { @has_gist(gist) == (gist == result) }
  claim every other: Clue {
    if @photo != @anchor { other.has_gist(result) == @repeats(other) }
  }

  (photo, span, anchor) = if @anchor < @photo {
    (@photo, @span, @anchor)
  } else {
    (@anchor, @span.negated(), @photo)
  }

  Gist { photo, anchor, span, note: @note, source: @source_key() }
}

pub spec fn has_number(clues: [Clue], id: ClueId) -> Bool {
  any clue in clues { clue.id == id }
}

// A dating gives each photo a year, in the order of their ids.
pub spec data Dating { years: List<Int> }

pub spec fn year(dating: [Int], photo: PhotoId) -> Int {
  if photo == calendar { 0 } else { dating.get(Int(photo)) else 0 }
}

pub spec fn years_from(dating: [Int], from: PhotoId, to: PhotoId) -> Int {
  year(dating, to) - year(dating, from)
}

pub spec fn obeys(dating: [Int], clue: Clue) -> Bool {
  clue.span.has(years_from(dating, clue.anchor, clue.photo))
}

pub spec fn obeys_all(dating: [Int], clues: [Clue]) -> Bool {
  every clue in clues { obeys(dating, clue) }
}

pub fn Clue.photos(self) -> List<PhotoId> {
  if @anchor == calendar { [@photo] } else { [@photo, @anchor] }
}

pub spec fn Clue.names(self, one: PhotoId) -> Bool { one == @photo or one == @anchor }

pub fn Clue.other(self, one: PhotoId) -> PhotoId {
  if one == @anchor { @photo } else { @anchor }
}

// How many years toward `end` this clue lets its other photo be from this one.
pub fn Clue.reach_from(self, one: PhotoId, end: End) -> Years? {
  @span.reach(if one == @anchor { end } else { end.opposite() })
}

// How many years toward `end` a chain of clues lets `to` be from `from`. It's none if the chain
// sets no limit, or doesn't lead from the one to the other.
pub fn chain_reach(chain: [Clue], from: PhotoId, to: PhotoId, end: End) -> Years? {
  claim every dating: Dating {
    if result is some(reach) and obeys_all(dating.years, chain) {
      end.is_within(years_from(dating.years, from, to), reach)
    }
  }

  var here = from, total: Years = 0
  for clue in chain {
    invariant every dating: Dating {
      if obeys_all(dating.years, chain) {
        end.is_within(years_from(dating.years, from, here), total)
      }
    }

    if here != clue.anchor and here != clue.photo { return none }
    total += try clue.reach_from(here, end)
    here = clue.other(here)
  }

  if here == to { total } else { none }
}

// Whether a chain keeps the years from `from` to `to` from passing this end of `wanted`.
pub fn chain_confines(chain: [Clue], from: PhotoId, to: PhotoId, wanted: Span, end: End) -> Bool {
  limit = wanted.reach(end) else return true
  chain_reach(chain, from, to, end) is some(reach) and reach <= limit
}

// The clues that set each end of the years from one photo to another. An open end has none.
pub data Evidence { earliest: List<Clue> = [], latest: List<Clue> = [] }

pub fn Evidence.proves(self, from: PhotoId, to: PhotoId, wanted: Span) -> Bool {
  // What the evidence proves holds under every dating that its clues allow.
  claim every dating: Dating {
    if result and obeys_all(dating.years, @earliest) and obeys_all(dating.years, @latest) {
      wanted.has(years_from(dating.years, from, to))
    }
  }

  chain_confines(@earliest, from, to, wanted, :earliest)
    and chain_confines(@latest, from, to, wanted, :latest)
}

// Whether a chain from the clue's anchor to its photo stops short of the clue, at this end.
pub fn contradicts(chain: [Clue], clue: Clue, end: End) -> Bool {
  // No dating satisfies both the chain and the clue.
  claim every dating: Dating {
    if result {
      not (obeys_all(dating.years, chain) and obeys(dating.years, clue))
    }
  }

  reach = chain_reach(chain, clue.anchor, clue.photo, end) else return false
  clue.span.reach(end.opposite()) is some(back) and reach + back < 0
}

// Cuts out each detour that returns to a photo, so that what's left has no clue to spare.
pub fn without_detours(chain: [Clue], from: PhotoId) -> List<Clue> {
  claim every clue in result { chain.has(clue) }

  var direct = List<Clue>(), passed = Set.of([from]), here = from
  for clue in chain {
    next = clue.other(here)
    if passed.has(next) {
      while here != next {
        _ = passed.swap_remove(here)
        here = (direct.pop() else panic("a photo that was passed is on the chain")).other(here)
      }
    } else {
      _ = passed.add(next)
      direct.push(clue)
      here = next
    }
  }

  direct
}
