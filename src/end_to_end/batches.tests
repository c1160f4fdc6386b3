// Reading a batch, and what it says when a line is refused.
import server/scenarios
import ../main { batch_output, batch_refusal, family, output, with_album }

test "a batch makes the same album as its commands do one at a time" with scenarios {
  with_album(family, () => {
    _ = output("init", folder: "other")
    input = "\u{feff}# From Ann's shoebox\r\n\r\n" + family.join("\r\n")
    _ = output("batch", folder: "other", input: input)
    for question in ["list", "clues", "during 1955"] {
      expect output(question, folder: "other") == output(question)
    }
  })
}

test "a box of photos is entered as a batch, and then asked about" with scenarios {
  with_album([], () => {
    input = """
      add wedding 1950..1955 --from May
      add picnic
      link picnic 2..5 after wedding
      add beach ..1959 --note 'the car was sold'
      link picnic 3.. before beach
      add typo
      remove TYPO
      """
    expect batch_output(input) == """
      added wedding
      clue 1: wedding is dated 1950 to 1955, says May
      added picnic
      clue 2: picnic is 2 to 5 years after wedding
      added beach
      clue 3: beach is dated 1959 or earlier (the car was sold)
      clue 4: picnic is at least 3 years before beach
      added typo
      removed TYPO

      """
    expect output("show picnic") == """
      picnic: 1952 to 1956
      not before 1952 (clues 1, 2)
      not after 1956 (clues 3, 4)

      clue 1: wedding is dated 1950 to 1955, says May
      clue 2: picnic is 2 to 5 years after wedding
      clue 3: beach is dated 1959 or earlier (the car was sold)
      clue 4: picnic is at least 3 years before beach

      """
    expect output("order beach wedding --without May") == """
      beach is at least 5 years after wedding
      certain   wedding came first (clues 2, 4)

      clue 2: picnic is 2 to 5 years after wedding
      clue 4: picnic is at least 3 years before beach

      """
    expect output("after wedding --certain --no-clues") == """
      certain   picnic: 1952 to 1956, 2 to 5 years after wedding
      certain   beach: 1955 to 1959, 5 to 9 years after wedding

      """
    expect batch_refusal("add zoo 1960\nlist\n")
      == "line 2: a batch can only add, date, link, withdraw and remove, or credit or retract a source"
    expect batch_refusal("\ndate picnic 1953\nremove picnic\n")
      == "line 3: picnic is still named in clues 2, 4 and line 2"
    expect output("verify") == "verified 3 photos and 4 clues\n"
  })
}

test "a name can be removed and used again in one batch" with scenarios {
  with_album(["add zoo 1960"], () => {
    input = "add typo 1800\nwithdraw 2\nremove typo\nwithdraw 1\nremove zoo\nadd zoo 1970\n"
    _ = batch_output(input)
    expect output("during 0.. --no-clues") == "certain   zoo: 1970\n"
  })
}

table BadLine   | line: Str          | problem: Str {
  unknown_photo | "date nobody 1950" | "there's no photo named nobody"
  contradiction | "date zoo 1961"    | "refused: zoo is dated 1961"
  withdrawn     | "withdraw 1"       | "there's no clue 1"
  question      | "list"             | "a batch can only add, date, link, withdraw and remove"
  nested_batch  | "batch --from Tom" | "a batch can only add, date, link, withdraw and remove"
  open_quote    | "add Ann's"        | "a quote is left open"
  misspelled    | "lst"              | "unknown command lst. Did you mean list?"
  bad_years     | "date zoo soon"    | "YEARS must be like 1950"
}

test "one bad line leaves the whole batch unsaved" with scenarios {
  bad = each(BadLine.all)
  with_album(family, () => {
    before = output("during 0..")
    reason = batch_refusal("add zoo 1960\nwithdraw 1\n{bad.line}\n")
    expect reason.starts_with("line 3: {bad.problem}")
    expect output("during 0..") == before
  })
}

table LossyBatch | input: Str                                | problem: Str {
  hash           | "add zoo\nadd scan #4 1950\n"             | "line 2: a word starts with #"
  hash_in_note   | "add zoo\ndate zoo 1953 --note box #3 --from Tom\n" | "line 2: a word starts with #"
  apostrophes    | "add May's 1950 --note Tom's\n"           | "line 1: a quotation touches a letter or digit"
  backslashes    | "# the scans\n\nadd scans\\1950\\a.jpg\n" | "line 3: a backslash would be dropped"
  cr_endings     | "# the scans\radd zoo\radd fair\r"        | "line 1: a CR has more text after it"
}

test "a batch is refused if a line would lose text" with scenarios {
  batch = each(LossyBatch.all)
  with_album([], () => {
    expect batch_refusal(batch.input).starts_with(batch.problem)
    expect output("list") == ""
  })
}

test "a batch keeps the marks that are quoted, escaped or inside a word" with scenarios {
  with_album([], () => {
    lines: List<Str> = [
      `# box #3, from May's attic\loft`,
      "add wedding 1950..1955 --note \"Tom's box #3\"\r",
      `add picnic`,
      `add 'scans\1950\a.jpg'`,
      `add roll#2 1960 --note='it'\''s faded'`,
      `add scan\ \#4`,
    ]
    expect batch_output(lines.join("\n")) == """
      added wedding
      clue 1: wedding is dated 1950 to 1955 (Tom's box #3)
      added picnic
      added scans\\1950\\a.jpg
      added roll#2
      clue 2: roll#2 is dated 1960 (it's faded)
      added scan #4

      """
  })
}

test "a refused batch's chain names its own clues by their lines" with scenarios {
  with_album(["add wedding 1950..1955", "add picnic"], () => {
    input = "# from the letter\n\nlink picnic 2..5 after wedding\ndate picnic ..1951\n"
    expect batch_refusal(input) == """
      line 4: refused: picnic is dated 1951 or earlier
      It conflicts with this chain:
        clue 1: wedding is dated 1950 to 1955
        line 3: picnic is 2 to 5 years after wedding
      by which picnic is dated 1952 or later
      """
  })
}

test "a refused batch's remove lists the saved clues, and then the lines" with scenarios {
  (input, named) = each(
    ("\ndate picnic 1953\nremove picnic", "picnic is still named in clues 3, 4 and line 2"),
    ("withdraw 3\ndate picnic 1953\ndate picnic 1950..\nremove picnic", "clue 4 and lines 2, 3"),
    (
      "add zoo 1960\ndate zoo 1950..\ndate zoo 1960\nremove zoo",
      "zoo is still named in lines 1, 2",
    ),
    ("add zoo 1960\nwithdraw 5\ndate zoo 1960\ncredit 6 Tom\nremove zoo", "named in line 3"),
    ("credit 3 Tom\nlink picnic 3.. before beach\nremove picnic", "named in clues 3, 4"),
  )
  with_album(family, () => { expect batch_refusal(input).ends_with(named) })
}
