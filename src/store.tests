import file_details
import system { FakeDisk }

with Fs, Disk, FileInfo, FileControl = FakeDisk.new()

fn put(key: Str, value: Str) {
  transact(open("db"), _ => [Update { key: copy key.bytes, value: copy value.bytes }])
}

fn get(key: Str) -> Text? {
  var now = snapshot("db")
  now.get(key).map(value => value.utf8_lossy())
}

test "a snapshot has the commits before it, and none after it" {
  create("db")
  put("a", "1")
  var earlier = snapshot("db")
  put("a", "2")
  expect earlier.get("a") == copy "1".bytes
  expect get("a") == "2"
}

test "a snapshot doesn't wait for a commit that's under way" {
  create("db")
  put("a", "1")
  transact(open("db"), _ => {
    expect get("a") == "1"
    [Update { key: copy "a".bytes, value: none }]
  })

  expect get("a") is none
}

test "a store is only made in an empty folder, and only used once it's made" {
  expect get("a") fails FolderError.no_store
  io.make_folders("db")
  expect put("a", "1") fails FolderError.no_store
  create("db")
  put("a", "1")
  expect create("db") fails FolderError.not_empty

  // A tree whose head was lost is still worth keeping.
  io.remove("db/head")
  expect get("a") fails Damaged { detail: "its head is missing" }
  expect create("db") fails FolderError.not_empty
}

test "a power cut leaves the old value or the new, and the new once it's acknowledged" {
  create("db")
  put("a", "old")
  Disk.power_loss_after = each(0..12)
  is_acknowledged = {
    put("a", "new")
    true
  } catch _ {
    false
  }

  Disk.restart(each(0..10))
  expect get("a") == "new" or (get("a") == "old" and not is_acknowledged)
  put("b", "later")
  expect get("b") == "later"
}

test "what a failed commit left showing is durable once an empty one has succeeded" {
  create("db")
  put("a", "old")
  Fs.failing_changes = [each(0..12)]
  put("a", "new") catch _ {}
  Fs.failing_changes = []
  seen = get("a")
  transact(open("db"), _ => [])
  Disk.restart(each(0..10))
  expect get("a") == seen
}

test "a changed byte in the head is reported" (position: u8) {
  create("db")
  put("a", "1")
  var head = io.read("db/head")
  head[Int(position) % head.size] ^= 1
  io.save("db/head", head)
  expect get("a") fails Damaged { .. }
}

test "the folder stays small, and a snapshot outlives its file" {
  create("db")
  put("kept", "yes")
  var earlier = snapshot("db")
  for n in 0..30 {
    put("a", "{n}")
    reclaim_space(open("db"), tolerated_waste: 20_000)
    expect io.list_names("db").size == 2
    expect io.list("db").sum(entry => Int(entry.stat.size)) < 21_000
  }

  expect get("a") == "29" and get("kept") == "yes"
  expect earlier.get("kept") == copy "yes".bytes and earlier.get("a") is none
}

test "a power cut while space is reclaimed loses nothing, and the next try finishes" {
  create("db")
  put("a", "old")
  put("a", "new")
  Disk.power_loss_after = each(0..20)
  reclaim_space(open("db"), tolerated_waste: 0) catch _ {}
  Disk.restart(each(0..10))
  expect get("a") == "new"
  reclaim_space(open("db"), tolerated_waste: 0)
  expect get("a") == "new"
  expect io.list_names("db").filter(name => name.starts_with("tree")) == ["tree.2"]
}

test "a copy that doesn't fit on the disk is removed" {
  create("db")
  put("a", "old")
  put("a", "new")
  Fs.free_bytes = 5
  expect reclaim_space(open("db"), tolerated_waste: 0) fails io.Error { reason: :full, .. }
  expect io.list_names("db") == ["head", "tree.1"]
  expect get("a") == "new"
}

test "a backup that's named like a tree is left alone" {
  create("db")
  io.save("db/tree.0", "precious")
  put("a", "1")
  reclaim_space(open("db"))
  expect io.list_names("db") == ["head", "tree.0", "tree.1"]
}

const pieces: List<Str> = ["", "0", "1", "2", "+", "-", ".bak"]

test "the only files that are ever changed or removed are the store's own" {
  name = "tree.{each(pieces)}{each(pieces)}{each(pieces)}"
  if name == "tree.1" or name == "tree.2" { return }
  create("db")
  io.save("db/{name}", "precious")
  for value in ["a", "b", "c"] {
    put("a", value)
    reclaim_space(open("db"), tolerated_waste: 0)
  }

  expect io.exists("db/tree.3")
  expect Fs.files.get("db/{name}") == copy "precious".bytes
}

// Makes a store that's mostly waste, and returns how many bytes a copy of its tree takes.
fn create_wasteful() -> Int {
  create("db")
  for letter in ["x", "y", "z"] { put("a", letter.repeat(20_000)) }
  read_head(open("db")).root?.subtree_bytes else panic("it has a key")
}

test "a copy that leaves no room for its head doesn't block the next change" {
  Fs.free_bytes = create_wasteful()
  expect reclaim_space(open("db"), tolerated_waste: 0) fails io.Error { reason: :full, .. }
  put("a", "small")
  expect get("a") == "small"
}

test "however a reclaim ends, a change that had room before it has room after it" {
  Fs.free_bytes = create_wasteful() + each(-1000, -1, 0, 1, 60, 1000)
  changes_before_fault = each(0..20)
  is_power_cut = each(true, false)
  if is_power_cut {
    Disk.power_loss_after = changes_before_fault
  } else {
    Fs.failing_changes = [changes_before_fault]
  }

  reclaim_space(open("db"), tolerated_waste: 0) catch _ {}
  Fs.failing_changes = []
  if is_power_cut { Disk.restart(each(0..10)) }

  put("a", "n".repeat(10_000))
  expect get("a") == "n".repeat(10_000)
}

test "if the head's tree is missing, a change removes no other" {
  _ = create_wasteful()
  stale_head = io.read("db/head")
  reclaim_space(open("db"), tolerated_waste: 0)
  io.save("db/head", stale_head)
  expect put("a", "new") fails io.Error { reason: :missing, .. }
  expect io.list_names("db") == ["head", "tree.2"]
}

test "an old tree that can't be removed doesn't block a change" {
  _ = create_wasteful()
  reclaim_space(open("db"), tolerated_waste: 0)
  io.make_folders("db/tree.1/stuck")
  put("a", "new")
  expect get("a") == "new"
  expect reclaim_space(open("db")) fails io.Error { reason: :not_empty, .. }
}

test "a commit leaves alone the store that's put in its folder's place meanwhile" {
  create("db")
  put("wedding", "1")
  io.rename("db", "later")
  create("db")
  transact(open("db"), _ => {
    io.rename("db", "old")
    io.rename("later", "db")
    put("harbour", "2")
    [Update { key: copy "scan".bytes, value: copy "3".bytes }]
  })

  expect get("wedding") == "1" and get("harbour") == "2" and get("scan") is none
  var moved = snapshot("old")
  expect moved.get("scan") == copy "3".bytes
}

test "a commit leaves alone a backup whose files are copied in meanwhile" {
  create("backup")
  transact(open("backup"), _ => [Update { key: copy "wedding".bytes, value: copy "1".bytes }])
  create("db")
  expect transact(open("db"), _ => {
    for name in ["tree.1", "head"] { io.copy_file("backup/{name}", "db/{name}") }
    [Update { key: copy "scan".bytes, value: copy "2".bytes }]
  }) fails FolderError.gone

  expect get("wedding") == "1" and get("scan") is none
}

fn create_at_generation(path: Path, generation: Int) {
  create(path)
  folder = open(path)
  for n in 1..=generation {
    transact(folder, _ => [Update { key: copy folder.name.bytes, value: copy "{n}".bytes }])
    reclaim_space(folder, tolerated_waste: 0)
  }

  expect read_head(folder).generation == generation
}

type Restore = over_files | by_renames | after_emptying

test "however a backup's files are copied in while a commit is decided, they're left as they are" {
  (restore, generation, backup_generation) = (each(Restore.all), each(1..=2), each(1..=3))
  create_at_generation("db", generation)
  create_at_generation("backup", backup_generation)
  names = io.list_names("backup")
  expect transact(open("db"), _ => {
    if restore is :after_emptying {
      for name in io.list_names("db") { io.remove("db/{name}") }
    }

    for name in names {
      contents = io.read("backup/{name}")
      if restore is :over_files {
        file = io.open_to_write("db/{name}")
        file.resize(0)
        file.add(contents)
      } else {
        io.save("db/{name}", contents)
      }
    }

    [Update { key: copy "scan".bytes, value: [] }]
  }) fails FolderError.gone

  for name in names { expect io.read("db/{name}") == io.read("backup/{name}") }
}

// Each step chooses one of the stores so far.
type CopyStep = link(choice: u8) | set(choice: u8, value: u8) | reclaim(choice: u8)
type CopySteps = List<CopyStep> where it.size <= 12

test "however stores are hard-linked and changed, each has just its own commits" (
  steps: CopySteps,
) {
  create("db0")
  var values: List<u8?> = [none]
  for step in steps {
    (:link(choice) | :set(choice, _) | :reclaim(choice)) = step
    chosen = Int(choice) % values.size
    match step {
      :link(_) => {
        io.make_folders("db{values.size}")
        for name in io.list_names("db{chosen}") {
          file_details.make_hard_link("db{chosen}/{name}", "db{values.size}/{name}")
        }

        values.push(values[chosen])
      }
      :set(_, value) => {
        transact(open("db{chosen}"), _ => [Update { key: [0], value: [value] }])
        values[chosen] = value
      }
      :reclaim(_) => reclaim_space(open("db{chosen}"), tolerated_waste: 0)
    }

    for at, value in values {
      var stored = snapshot("db{at}")
      expect stored.get([0]) == value.map(byte => List.filled(1, byte))
    }
  }
}
