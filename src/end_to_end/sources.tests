// Naming, crediting, retracting and doing without sources.
import server/scenarios { read_file_bytes, run_command }
import ../main { batch_output, batch_refusal, expect_refusal, output, with_album, witnesses }

const asked: List<Str> = [
  "list",
  "show picnic",
  "during 1945..1949 --plan",
  "during 1940..1958 --plan --certain --no-clues",
  "before picnic --plan",
  "after wedding --plan",
  "order christening wedding",
]

test "a clue is printed with its source as it was spelled, before any note" with scenarios {
  with_album(witnesses, () => {
    expect output("date harbour 1940.. --from harbour")
      == "clue 7: harbour is dated 1940 or later, says harbour\n"
    expect_refusal(
      "date picnic ..1951 --from Ann",
      """
        refused: picnic is dated 1951 or earlier
        It conflicts with this chain:
          clue 1: wedding is dated 1950 to 1955, says Aunt May (pencilled on the back)
          clue 3: picnic is 2 to 5 years after wedding, says tom
        by which picnic is dated 1952 or later
        """,
    )
    expect output("withdraw 2") == "withdrew clue 2: wedding is dated 1948 to 1962, says Tom\n"
  })
}

test "a source has to be a name, and to have a clue" with scenarios {
  with_album([], () => {
    expect_refusal("add zoo --from Ann", "a source belongs to a clue, so it needs years")
    for command in ["add zoo 1950 --from", "batch --from"] {
      for source in ["''", "' '", "'a\tb'"] {
        expect run_command("album {command} {source}").exit_code == 2
      }
    }

    expect batch_refusal("add zoo --from Ann", "--from Ann")
      == "line 1: a source belongs to a clue, so it needs years"
    expect output("list") == ""
  })
}

test "a batch's source goes to each clue that it adds without one" with scenarios {
  with_album(["add zoo 1960"], () => {
    input = "add fair\nadd ball 1950\ndate fair 1940.. --from Tom\nlink fair 1 after zoo\n"
    _ = batch_output(input, "--from Ann")
    expect output("clues") == """
      clue 1: zoo is dated 1960
      clue 2: ball is dated 1950, says Ann
      clue 3: fair is dated 1940 or later, says Tom
      clue 4: fair is 1 year after zoo, says Ann

      """
  })
}

test "a batch prints each clue with the source that it had on that line" with scenarios {
  with_album([], () => {
    input = """
      add wedding 1950..1955 --note 'pencilled on the back'
      date wedding 1948..1962 --from Tom
      add picnic
      link picnic 2..5 after wedding --from tom
      add harbour 1941..1944
      add christening 1956..1958
      credit 4 'the ship list'
      """
    expect batch_output(input, "--from 'Aunt May'") == """
      added wedding
      clue 1: wedding is dated 1950 to 1955, says Aunt May (pencilled on the back)
      clue 2: wedding is dated 1948 to 1962, says Tom
      added picnic
      clue 3: picnic is 2 to 5 years after wedding, says tom
      added harbour
      clue 4: harbour is dated 1941 to 1944, says Aunt May
      added christening
      clue 5: christening is dated 1956 to 1958, says Aunt May
      clue 4: harbour is dated 1941 to 1944, says the ship list

      """
    expect output("link christening 1.. after picnic") == """
      clue 6: christening is at least 1 year after picnic
        picnic: 1952 to 1957 (was 1952 to 1960)

      """
  })
}

test "crediting a clue changes only its source" with scenarios {
  with_album(witnesses, () => {
    ranges = output("list")
    first = "clue 1: wedding is dated 1950 to 1955, says Ann (pencilled on the back)\n"
    last = "clue 6: christening is at least 1 year after picnic, says ANN\n"
    expect output("credit 1 Ann") == first and output("credit 6 ANN") == last
    expect output("clues").starts_with(first) and output("clues").ends_with(last)
    expect output("list") == ranges
    expect output("verify") == "verified 4 photos and 6 clues\n"
  })
}

test "only a standing clue can be credited, and only to a name" with scenarios {
  with_album(witnesses + ["withdraw 2"], () => {
    number = each(0, 2, 7)
    expect_refusal("credit {number} Ann", "there's no clue {number}")
    expect run_command("album credit 1 ' '").exit_code == 2
  })
}

test "a credit in a batch sees the earlier lines" with scenarios {
  with_album([], () => {
    _ = batch_output("add zoo 1960\ncredit 1 Tom\n", "--from Ann")
    expect output("clues") == "clue 1: zoo is dated 1960, says Tom\n"
    expect batch_refusal("withdraw 1\ncredit 1 Ann\n") == "line 2: there's no clue 1"
  })
}

test "sources take their order and spelling from their first standing clues" with scenarios {
  with_album([], () => {
    expect output("sources") == ""
    for command in witnesses { _ = output(command) }
    expect output("sources")
      == "Aunt May: 2 clues\nTom: 2 clues\nthe ship list: 1 clue\n(no source): 1 clue\n"
    for command in ["withdraw 1", "withdraw 2", "credit 4 'AUNT MAY'", "credit 6 Tom"] {
      _ = output(command)
    }

    expect output("sources") == "tom: 2 clues\nAUNT MAY: 2 clues\n"
  })
}

test "one source's clues are printed, however it's spelled" with scenarios {
  with_album(witnesses + ["credit 6 Zoë", "credit 2 'ZOË '", "credit 4 Zoe"], () => {
    expect output("clues --from '{each("zoë", " Zoë", "Zoe\u{308}")}'") == """
      clue 2: wedding is dated 1948 to 1962, says ZOË\u{20}
      clue 6: christening is at least 1 year after picnic, says Zoë

      """
  })
}

test "a source with no standing clue is refused" with scenarios {
  with_album(witnesses + ["withdraw 4", "credit 1 Ann", "credit 5 Ann"], () => {
    source = each("Mae", "the ship list", "Aunt May", "wedding", "(no source)")
    for command in ["clues --from", "retract"] + asked.map(it => "{it} --without Tom --without") {
      expect_refusal("{command} '{source}'", "there's no clue from {source}")
    }
  })
}

test "a retraction prints its clues by number, and then each range that moved" with scenarios {
  with_album(witnesses, () => {
    expect output("retract 'AUNT MAY'") == """
      withdrew clue 1: wedding is dated 1950 to 1955, says Aunt May (pencilled on the back)
      withdrew clue 5: christening is dated 1956 to 1958, says Aunt May
        wedding: 1948 to 1962 (was 1950 to 1955)
        picnic: 1950 to 1967 (was 1952 to 1957)
        christening: 1951 or later (was 1956 to 1958)

      """
    expect output("sources") == "Tom: 2 clues\nthe ship list: 1 clue\n(no source): 1 clue\n"
    expect output("verify") == "verified 4 photos and 4 clues\n"
  })
}

test "a retraction in a batch sees the earlier lines" with scenarios {
  with_album(witnesses, () => {
    input = """
      credit 2 Ann
      retract 'the ship list'
      date harbour 1900
      credit 1 TOM
      withdraw 3
      retract Tom
      """
    expect batch_output(input, "--from Tom").lines()[5..] == [
      "withdrew clue 1: wedding is dated 1950 to 1955, says TOM (pencilled on the back)",
      "withdrew clue 7: harbour is dated 1900, says Tom",
      "  wedding: 1948 to 1962 (was 1950 to 1955)",
      "  picnic: 1957 or earlier (was 1952 to 1957)",
      "  harbour: any year (was 1941 to 1944)",
    ]
    expect batch_refusal("retract Ann\nretract Ann\n") == "line 2: there's no clue from Ann"
    expect output("sources") == "Ann: 1 clue\nAunt May: 1 clue\n(no source): 1 clue\n"
  })
}

test "a question can do without some sources" with scenarios {
  with_album(witnesses, () => {
    expect output("during 1945..1949 --without 'aunt may' --plan") == """
      plan: the index of earliest years leaves 2 photos to check, and the index of latest years would leave 3
      possible  wedding: 1948 to 1962 (clue 2)

      clue 2: wedding is dated 1948 to 1962, says Tom

      """
    expect output("list --without Tom --without 'The Ship List'") == """
      wedding: 1950 to 1955
      picnic: 1957 or earlier
      harbour: any year
      christening: 1956 to 1958

      """
    expect output("list --without Tom --without TOM") == output("list --without Tom")
  })
}

test "a question without a source writes nothing, and is answered as after its retraction"
    with scenarios {
  source = each("'Aunt May'", "Tom", "'the ship list'")
  with_album(witnesses, () => {
    files = (read_file_bytes("album/head"), read_file_bytes("album/tree.1"))
    answers = asked.map(question => output("{question} --without {source}"))
    expect (read_file_bytes("album/head"), read_file_bytes("album/tree.1")) == files
    _ = output("retract {source}")
    expect asked.map(question => output(question)) == answers
  })
}
