// Long histories of a larger album. Most clues fit one hidden dating, so they're accepted, and
// build up the long chains and rings that five photos can't have.
import random
import ./clues { Clue, PhotoId, calendar }
import ./spans { Span }

pub const photos = 30

// In a strip, a photo is only linked to its neighbors, so chains are long.
pub table Layout | farthest_link: Int | chance_of_date: F64 {
  web            | photos - 1         | 0.15
  strip          | 2                  | 0.05
  undated_web    | photos - 1         | 0.0
  undated_strip  | 2                  | 0.0
}

pub type Shoebox { layout: Layout, rng: random.Rng, years: List<Int> }

pub fn Shoebox.new(layout: Layout, seed: u32) -> Shoebox {
  var rng = random.new(seed)
  years = List.filled_by(photos + 1, id => if id == 0 { 0 } else { rng.between(1900, 1930) })
  Shoebox { layout, rng, years }
}

// One clue in five is a cousin's mistake, which may or may not be caught.
pub fn Shoebox.next_clue(edit self) -> Clue {
  photo = @rng.between(1, photos)
  anchor = if @rng.chance(@layout.chance_of_date) {
    Int(calendar)
  } else {
    (photo - 1 + @rng.between(1, @layout.farthest_link)) % photos + 1
  }

  mistake = if @rng.chance(0.2) { @rng.between(-8, 8) } else { 0 }
  gap = @years[photo] - @years[anchor] + mistake
  (low, high) = (gap - @rng.below(3), gap + @rng.below(3))
  span = match @rng.below(6) {
    0 => Span { low }
    1 => Span { high }
    else => Span { low, high }
  }

  Clue { id: 0, photo: PhotoId(photo), anchor: PhotoId(anchor), span }
}

// Sometimes picks a clue to withdraw.
pub fn Shoebox.next_doubt(edit self) -> u8? {
  if @rng.chance(0.25) { u8(@rng.below(256)) } else { none }
}
