const wedding: PhotoId = 1
const picnic: PhotoId = 2
const beach: PhotoId = 3

fn clue(photo: PhotoId, low: Years?, high: Years?, anchor: PhotoId) -> Clue {
  Clue { id: 0, photo, anchor, span: Span { low, high } }
}

const wedding_date = clue(wedding, 1950, 1952, calendar)
const picnic_link = clue(picnic, 2, 5, wedding)
const beach_link = clue(beach, 1, none, wedding)

test "a chain adds up its clues, in either direction" {
  expect chain_reach([wedding_date, picnic_link], calendar, picnic, :latest) == 1957
  expect chain_reach([wedding_date, picnic_link], calendar, picnic, :earliest) == -1952
  expect chain_reach([picnic_link, beach_link], picnic, beach, :earliest) == 4
}

test "a chain that's open, broken or leads elsewhere sets no limit" {
  expect chain_reach([picnic_link, beach_link], picnic, beach, :latest) is none
  expect chain_reach([picnic_link], calendar, picnic, :latest) is none
  expect chain_reach([wedding_date], calendar, picnic, :latest) is none
}

test "evidence has to cover both ends of what's wanted" {
  chain = [wedding_date, picnic_link]
  both = Evidence { earliest: chain, latest: chain }
  expect both.proves(calendar, picnic, Span { low: 1952, high: 1957 })
  expect not both.proves(calendar, picnic, Span { low: 1953, high: 1957 })
  expect Evidence { latest: chain }.proves(calendar, picnic, Span { high: 1957 })
  expect not Evidence { latest: chain }.proves(calendar, picnic, Span { low: 0, high: 1957 })
}

test "a clue that just touches a chain's limit isn't contradicted" {
  chain = [wedding_date, picnic_link]
  expect not contradicts(chain, clue(picnic, 1957, none, calendar), :latest)
  expect contradicts(chain, clue(picnic, 1958, none, calendar), :latest)
}

test "a detour by way of the calendar is cut out" {
  expect without_detours([picnic_link, wedding_date, wedding_date, beach_link], picnic)
    == [picnic_link, beach_link]
}
