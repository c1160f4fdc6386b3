// Starting an album, naming its folder, and opening one that an older program saved.
import codec
import server/scenarios { check_all_or_nothing, read_file_bytes, run_command, write_file }
import ../main { expect_refusal, output, refusal, with_album, with_bulky_clue, with_no_album }

test "an album is only made by init, and only once" with scenarios {
  with_album([], () => {
    expect_refusal("init", "album isn't empty")
    expect run_command("other add wedding") == refusal("there's no album in other; init starts one")
  })
}

test "an album can be named with a final dot" with scenarios {
  with_album(["add wedding"], () => {
    expect output("list", folder: "album/.") == "wedding: any year\n"
  })
}

test "every way of writing an album's path leads to the same album" with scenarios {
  path = "{each("", "./", "album/../")}album{each("", "/", "//", "/.", "/./", "/./.")}"
  with_bulky_clue(() => {
    expect run_command("{path} init").exit_code == 1
    _ = output("withdraw 5", folder: path)
    expect read_file_bytes("album/tree.1") is none
    expect output("clues", folder: path) == output("clues")
  })
}

test "a file that's named as the album is refused, and not called damage" with scenarios {
  with_album([], () => {
    write_file("photo.jpg", "a picture")
    expect run_command("photo.jpg list") == refusal("photo.jpg isn't a folder")
  })
}

test "every kind of command refuses what isn't an album, and leaves it as it was" with scenarios {
  path = each("shoebox", "shoebox/photo.jpg", "shoebox/photo.jpg/album")
  command = each("init", "add zoo", "batch", "list")
  with_album([], () => {
    write_file("shoebox/photo.jpg", "a picture")
    result = run_command("{path} {command}")
    expect result.exit_code == 1 and result.stdout == ""
    expect read_file_bytes("shoebox/photo.jpg") == copy "a picture".bytes
    expect read_file_bytes("shoebox/head") is none
  })
}

test "whatever fails, init makes an album or can be run again" with scenarios {
  with_no_album(() => { check_all_or_nothing("album init", reads: ["album list"]) })
}

// The files of an album that was saved before clues had sources, in base64.
const old_head = "samWi4M2BCQfuC4BGXIBhVh5h6sCx4D5/PoZcgEbIkwMYgALGXIB"

const old_tree = """
  wR3rqwKUkXmgR4JwMS9qAgJBAFgphTYD3zDhoRbARPOCj3lj4wEZowdHd2VkZGluZ4KPeWPjARmeB0IBAgBJAYAA
  AAAAAAABWCeFNgPfMOGhFsBE84KPeWPjAhmoB0ZwaWNuaWOCj3lj4wIZoAdBAgJJAYAAAAAAAAACSIAAAAAAAAAC
  RwJwaWNuaWNIgAAAAAAAAAFIAndlZGRpbmdYL4XYXVmIxJenncCrAQABVXBlbmNpbGxlZCBvbiB0aGUgYmFja4LQ
  JSCEGZ4HGaMHSQOAAAAAAAAAAVaF2F1ZiMSXp53AqwIBAkCC0CUghAIFSQOAAAAAAAAAAkuC0CUghBmeBxmjB1EE
  gAAAAAAAB56AAAAAAAAAAUuC0CUghBmgBxmoB1EEgAAAAAAAB6CAAAAAAAAAAkuC0CUghBmeBxmjB1EFgAAAAAAA
  B6OAAAAAAAAAAUuC0CUghBmgBxmoB1EFgAAAAAAAB6iAAAAAAAAAAg==
  """

test "an album from before there were sources opens, and its clues have none" with scenarios {
  with_album([], () => {
    write_file("album/head", codec.from_base64(old_head) else panic("it's base64"))
    write_file("album/tree.1", codec.from_base64(old_tree) else panic("it's base64"))
    _ = output("date picnic 1955 --from Tom")
    expect output("clues") == """
      clue 1: wedding is dated 1950 to 1955 (pencilled on the back)
      clue 2: picnic is 2 to 5 years after wedding
      clue 3: picnic is dated 1955, says Tom

      """
    expect output("verify") == "verified 2 photos and 3 clues\n"
  })
}
