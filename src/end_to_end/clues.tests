// Adding and removing photos and clues, one command at a time.
import server/scenarios { run_command }
import ../main { expect_refusal, family, output, with_album }

test "photos are added and removed by name" with scenarios {
  with_album(["add wedding"], () => {
    expect output("add 'Tante Zoë.jpg'") == "added Tante Zoë.jpg\n"
    expect_refusal("add Wedding", "there's already a photo named Wedding")
    expect output("remove wedding") == "removed wedding\n"
    expect_refusal("remove wedding", "there's no photo named wedding")
    expect output("list") == "Tante Zoë.jpg: any year\n"
    expect run_command("album add ' '").exit_code == 2
    expect run_command("album add 'a\tb'").exit_code == 2
  })
}

test "two names are the same if they differ only in case, outer spaces or accents" with scenarios {
  with_album(["add Zoë"], () => {
    name = each("ZOË", " Zoë ", "Zoe\u{308}")
    expect_refusal("add '{name}'", "there's already a photo named {name}")
    expect output("add Zoe") == "added Zoe\n"
  })
}

test "a clue narrows every range that it reaches" with scenarios {
  with_album(family, () => {
    expect output("list") == "wedding: 1950 to 1954\npicnic: 1952 to 1956\nbeach: 1955 to 1959\n"
    expect output("date beach ..1956 --note 'the car was sold'") == """
      clue 5: beach is dated 1956 or earlier (the car was sold)
        wedding: 1950 to 1951 (was 1950 to 1954)
        picnic: 1952 to 1953 (was 1952 to 1956)
        beach: 1955 to 1956 (was 1955 to 1959)

      """
  })
}

test "a contradictory clue is refused with its chain, and isn't kept" with scenarios {
  with_album(family, () => {
    clues = output("clues")
    expect_refusal(
      "date beach 1954",
      """
        refused: beach is dated 1954
        It conflicts with this chain:
          clue 1: wedding is dated 1950 to 1955 (pencilled on the back)
          clue 3: picnic is 2 to 5 years after wedding
          clue 4: picnic is at least 3 years before beach
        by which beach is dated 1955 or later
        """,
    )
    expect_refusal(
      "link beach 0..4 after wedding",
      """
        refused: beach is 0 to 4 years after wedding
        It conflicts with this chain:
          clue 3: picnic is 2 to 5 years after wedding
          clue 4: picnic is at least 3 years before beach
        by which beach is at least 5 years after wedding
        """,
    )
    expect_refusal(
      "date picnic 1957..",
      """
        refused: picnic is dated 1957 or later
        It conflicts with this chain:
          clue 2: beach is dated 1959 or earlier
          clue 4: picnic is at least 3 years before beach
        by which picnic is dated 1956 or earlier
        """,
    )
    expect output("clues") == clues
  })
}

test "a clue that makes no sense is refused" with scenarios {
  with_album(family, () => {
    expect_refusal("link beach 0 after Beach", "a link needs two different photos")
    expect_refusal("link beach 1 after zoo", "there's no photo named zoo")
    expect_refusal("add zoo --note Ann", "a note belongs to a clue, so it needs years")
    expect_refusal("remove picnic", "picnic is still named in clues 3, 4")
    expect run_command("album date beach 1959..1950").exit_code == 2
    expect run_command("album date beach 1959 --note 'a\tb'").exit_code == 2
  })
}

test "withdrawing a clue undoes its narrowing, and lets in what it ruled out" with scenarios {
  with_album(family, () => {
    expect output("withdraw 3") == """
      withdrew clue 3: picnic is 2 to 5 years after wedding
        wedding: 1950 to 1955 (was 1950 to 1954)
        picnic: 1956 or earlier (was 1952 to 1956)
        beach: 1959 or earlier (was 1955 to 1959)

      """
    expect_refusal("withdraw 3", "there's no clue 3")
    expect output("date beach 1954").starts_with("clue 5: ")
  })
}
