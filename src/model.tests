// A slow, plain account of what clues allow. It calls none of the engine's code.
import ./clues { Clue }
import ./spans { Span }

pub const photo_count = 5

// Photo 0 is the calendar.
pub type Point = Int where 0 <= it <= photo_count

// `most[a][b]` is the most years that b can be after a, or none if there's no limit.
pub type Model { most: List<List<Int?>> }

// Floyd and Warshall's method, from nothing, on all the clues at once.
pub fn Model.new(clues: [Clue], photos: Size = photo_count) -> Model {
  points = photos + 1
  var most =
    List.filled_by(points, a => List<Int?>.filled_by(points, b => if a == b { 0 } else { none }))
  for clue in clues {
    (anchor, photo) = (Int(clue.anchor), Int(clue.photo))
    if clue.span.high is some(high) { lower(edit most[anchor][photo], high) }
    if clue.span.low is some(low) { lower(edit most[photo][anchor], -low) }
  }

  for via in 0..points {
    for a in 0..points {
      for b in 0..points {
        if most[a][via] is some(first) and most[via][b] is some(second) {
          lower(edit most[a][b], first + second)
        }
      }
    }
  }

  Model { most }
}

fn lower(edit limit: Int?, to: Int) { limit = min(limit else to, to) }

// Whether any dating satisfies the clues.
pub fn Model.is_consistent(self) -> Bool {
  every a in 0..@most.size { @most[a][a] == 0 }
}

pub fn Model.years_from(self, from: Size, to: Size) -> Span {
  Span { low: @most[to][from].map(most => -most), high: @most[from][to] }
}
