// Typing a clue that the album already has.
import server/scenarios
import ../main { batch_output, expect_refusal, family, output, with_album, witnesses }

test "a clue that's typed twice is one clue, which one withdrawal takes back" with scenarios {
  with_album([], () => {
    input = """
      add wedding 1950..1955 --note 'pencilled on the back'
      add picnic
      link picnic 2..5 after wedding
      link wedding 2..5 before picnic
      add harbour
      """
    expect batch_output(input) == """
      added wedding
      clue 1: wedding is dated 1950 to 1955 (pencilled on the back)
      added picnic
      clue 2: picnic is 2 to 5 years after wedding
      already have clue 2: picnic is 2 to 5 years after wedding
      added harbour

      """
    expect output("date WEDDING 1950..1955 --note 'pencilled on the back'")
      == "already have clue 1: wedding is dated 1950 to 1955 (pencilled on the back)\n"
    expect output("date wedding 1950..1955 --note 'parish register'")
      == "clue 3: wedding is dated 1950 to 1955 (parish register)\n"
    wider = "link picnic 1..6 after wedding\nlink picnic -6..-1 before wedding\n"
    expect batch_output(wider, "--from Tom") == """
      clue 4: picnic is 1 to 6 years after wedding, says Tom
      already have clue 4: picnic is 1 to 6 years after wedding, says Tom

      """
    expect output("withdraw 2") == """
      withdrew clue 2: picnic is 2 to 5 years after wedding
        picnic: 1951 to 1961 (was 1952 to 1960)

      """
    expect output("link wedding 2..5 before picnic") == """
      clue 5: wedding is 2 to 5 years before picnic
        picnic: 1952 to 1960 (was 1951 to 1961)

      """
    expect output("clues") == """
      clue 1: wedding is dated 1950 to 1955 (pencilled on the back)
      clue 3: wedding is dated 1950 to 1955 (parish register)
      clue 4: picnic is 1 to 6 years after wedding, says Tom
      clue 5: wedding is 2 to 5 years before picnic

      """
    expect_refusal("add harbour", "there's already a photo named harbour")
    expect_refusal(
      "add wedding 1950..1955 --note 'parish register'",
      "there's already a photo named wedding",
    )
  })
}

test "a link is a repeat however it's typed" with scenarios {
  link = each(
    "picnic 3.. before beach",
    "beach 3.. after picnic",
    "picnic ..-3 after beach",
    "BEACH ..-3 before ' Picnic' --note ''",
  )
  with_album(family, () => {
    expect output("link {link}") == "already have clue 4: picnic is at least 3 years before beach\n"
  })
}

test "a clue with other years, photos or note is new, even if no range moves" with scenarios {
  command = each(
    "date wedding 1950..1955",
    "date wedding 1950..1955 --note 'Pencilled on the back'",
    "date wedding 1950..1955 --note 'pencilled on the back '",
    "date wedding 1950..1954 --note 'pencilled on the back'",
    "date wedding 1950.. --note 'pencilled on the back'",
    "date picnic ..1959",
    "date beach ..1959 --note ' '",
    "link picnic 2..6 after wedding",
    "link beach 3.. after wedding",
  )
  with_album(family, () => {
    expect output(command).lines() is [line] and line.starts_with("clue 5: ")
  })
}

test "a link with its photos swapped, and not its years, is no repeat" with scenarios {
  with_album(["add a", "add b", "link a -1..2 after b"], () => {
    expect output("link b -1..2 after a").starts_with("clue 2: ")
  })
}

test "a source repeats itself however it's spelled, and a batch's source counts" with scenarios {
  with_album(witnesses, () => {
    reply = "already have clue 2: wedding is dated 1948 to 1962, says Tom\n"
    expect output("date wedding 1948..1962 --from ' TOM'") == reply
    expect batch_output("date wedding 1948..1962", "--from tom") == reply
    expect batch_output("date wedding 1948..1962 --from Tom", "--from Ann") == reply
  })
}

test "a second witness's word stands without the first's" with scenarios {
  (first, second) = each(("--from May", "--from Tom"), ("--from May", ""), ("", "--from Tom"))
  with_album(["add zoo 1960 {first}"], () => {
    expect output("date zoo 1960 {second}").starts_with("clue 2: ")
    if first == "" { _ = output("credit 1 May") }
    expect output("list --without May") == "zoo: 1960\n"
    expect output("retract May") == "withdrew clue 1: zoo is dated 1960, says May\n"
  })
}

test "twins stay, and a repeat prints the lowest-numbered that stands" with scenarios {
  with_album(["add zoo 1960 --from Ann", "date zoo 1960 --from Tom", "credit 1 TOM"], () => {
    first = "clue 1: zoo is dated 1960, says TOM\n"
    second = "clue 2: zoo is dated 1960, says Tom\n"
    expect output("date zoo 1960 --from Tom") == "already have {first}"
    expect output("clues") == first + second
    expect batch_output("withdraw 1\ndate zoo 1960 --from Tom\ndate zoo 1960 --from Ann")
      == "withdrew {first}already have {second}clue 3: zoo is dated 1960, says Ann\n"
  })
}
