// What `show`, `order` and the searches print.
import server/scenarios
import ../main { family, output, with_album }

test "a photo is shown with the chain that sets each end" with scenarios {
  with_album(family, () => {
    expect output("show picnic") == """
      picnic: 1952 to 1956
      not before 1952 (clues 1, 3)
      not after 1956 (clues 2, 4)

      clue 1: wedding is dated 1950 to 1955 (pencilled on the back)
      clue 2: beach is dated 1959 or earlier
      clue 3: picnic is 2 to 5 years after wedding
      clue 4: picnic is at least 3 years before beach

      """
  })
}

test "a photo is shown with its clues that set neither end" with scenarios {
  with_album(family + ["date picnic 1900.."], () => {
    expect output("show picnic").ends_with("\nclue 5: picnic is dated 1900 or later\n")
  })
}

test "a period has certain and possible matches, with the clues responsible" with scenarios {
  with_album(family + ["add stranger"], () => {
    expect output("during 1955..") == """
      certain   beach: 1955 to 1959 (clues 1, 3, 4)
      possible  stranger: any year
      possible  picnic: 1952 to 1956 (clues 1, 3, 2, 4)

      clue 1: wedding is dated 1950 to 1955 (pencilled on the back)
      clue 2: beach is dated 1959 or earlier
      clue 3: picnic is 2 to 5 years after wedding
      clue 4: picnic is at least 3 years before beach

      """
    expect output("during 1950..1956 --certain --no-clues")
      == "certain   wedding: 1950 to 1954\ncertain   picnic: 1952 to 1956\n"
    expect output("during 1951 --certain") == "no matches\n"
  })
}

test "an early period is searched from one end, and a late one from the other" with scenarios {
  with_album(family, () => {
    expect output("during 1950 --plan --no-clues") == """
      plan: the index of earliest years leaves 1 photo to check, and the index of latest years would leave 3
      possible  wedding: 1950 to 1954

      """
    expect output("during 1958 --plan --no-clues") == """
      plan: the index of latest years leaves 1 photo to check, and the index of earliest years would leave 3
      possible  beach: 1955 to 1959

      """
  })
}

test "a link makes an order certain even where the ranges overlap" with scenarios {
  with_album(family + ["add zoo 1954..1960"], () => {
    expect output("order picnic wedding") == """
      picnic is 2 to 5 years after wedding
      certain   wedding came first (clue 3)

      clue 3: picnic is 2 to 5 years after wedding

      """
    expect output("after picnic --no-clues") == """
      certain   beach: 1955 to 1959, 3 to 7 years after picnic
      possible  zoo: 1954 to 1960, from 2 years before to 8 years after picnic

      """
    expect output("before picnic --certain").lines()[0]
      == "certain   wedding: 1950 to 1954, 2 to 5 years before picnic (clue 3)"
  })
}

test "photos that may share a year have no certain order" with scenarios {
  with_album(["add a 1950..1951", "add b 1951..1952", "add c", "link c 0 after a"], () => {
    expect output("order a b").lines()[..3] == [
      "a is 0 to 2 years before b",
      "possible  a came first (clues 2, 1)",
      "possible  they're from the same year (clues 2, 1)",
    ]
    expect output("order a c").lines()[1] == "certain   they're from the same year (clue 3)"
    expect output("before c") == "no matches\n"
  })
}
