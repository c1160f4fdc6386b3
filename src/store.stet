// A folder that keeps one tree durable.
//
// The nodes are in tree.N, where N is the tree's generation. The file `head` names the generation,
// the root and where the nodes end, and nothing is committed until it's replaced. A change adds its
// nodes after that end, having first cut off what an unfinished one left there. Nodes that were
// committed are never written again.
//
// A new generation is a copy of the live nodes in a new file. `reclaim_space` starts one when most
// of the file is waste. `commit` starts one when the file has a second hard link, since it may then
// be another album's too.
//
// The folder may be moved or replaced at any time, so it's opened once, and its files are reached
// through that. They're then in the same folder as each other, and as the lock.
import bytes { Bytes }
import crc
import file_details
import file_trees
import io
import ./tree { Update, Damaged, Pointer, Tree }

// A commit starts on a new disk block, so that a torn write can't harm the one before.
const block_bytes = 4096

// A small album isn't worth copying until it has this much to gain.
const tolerated_waste_bytes = 1 << 20

data Head { generation: Size, end: Size, root: Pointer? }

Head is Bytes { is_saved = true }

const empty_head = Head { generation: 1, end: 0, root: none }

pub type FolderError = no_store | not_empty | not_folder | gone

// Opens a store's folder, for `transact` and `reclaim_space`.
pub fn open(path: Path) -> io.Folder {
  io.Folder.open_to_edit(path) catch e { fail_to_open(e) }
}

pub fn create(path: Path) {
  io.make_folders(path) catch io.Error { reason: :not_folder, .. } { fail FolderError.not_folder }
  folder = open(path)
  _lock = folder.lock(shared: false)
  for entry in folder.list() {
    // An earlier try may have left these.
    is_empty_tree = entry.name == tree_name(empty_head.generation) and entry.stat.size == 0
    if not (is_empty_tree or file_trees.is_unfinished(entry.name)) { fail FolderError.not_empty }
  }

  _ = folder.open_to_write(tree_name(empty_head.generation))
  save_head(folder, empty_head)
}

// Returns the tree as it is now, which later changes leave as it is. It takes no lock, so it
// neither waits for a change nor holds one up.
pub fn snapshot(path: Path) -> Tree {
  folder = io.Folder.open_to_read(path) catch e { fail_to_open(e) }
  var head = read_head(folder)
  loop {
    return open_tree(folder, head) catch e {
      // A reclaim may have replaced the tree since the head was read.
      latest = read_head(folder)
      if latest.generation == head.generation { fail e }
      head = latest
      continue
    }
  }
}

// Commits the updates that `decide` returns, all or none, while other runs wait.
pub fn transact<E>(folder: io.Folder, decide: fn(take Tree) -> List<Update> fails E) {
  claim if succeeds { commit returned _ }
  claim before read_head(_) { io.Folder.lock(shared: false) returned _ }

  _lock = folder.lock(shared: false)
  head = read_head(folder)

  // This comes before any removal. If the head's tree can't be read, another may be all there is.
  updates = decide(open_tree(folder, head))
  check_unreplaced(folder, head)

  // A reclaim that was cut short leaves a second tree, which may have filled the disk. The change
  // is worth trying even if that can't be removed, and `reclaim_space` will report it.
  remove_leftovers(folder, head) catch _ {}
  commit(folder, head, updates)
}

fn commit(folder: io.Folder, head: Head, updates: [Update]) {
  // It only succeeds once the head is saved, and only saves that once the new nodes are synced.
  claim if succeeds { save_head returned _ and io.Folder.save returned _ }
  claim before save_head(_, _) { io.File.sync returned _ }
  claim before io.Folder.save(durable: durable) { durable }

  // A file with a second name may be another album's too, so it's never written.
  claim before io.File.write_at { has_own_file() }
  claim before io.File.resize { has_own_file() }

  (own, file) = open_own_tree(folder, head)
  check_unreplaced(folder, head)  // If this file is replaced from now on, its sync fails.
  start = own.end.round_up(block_bytes)

  // Space whose sync has failed can stay unsaved even when it's written again, so it's cut off.
  if file.size() > start { file.resize(start) }

  var out = tree.Writer.new(file, start)

  // allow(slow-guard): one pass per commit is cheap, and unsorted updates would spoil the tree.
  root = open_tree(folder, own).write_updated(updates, edit out)
  save_head(folder, Head { ..own, end: out.written_to, root })
}

// Opens the tree for writing, and returns it with its head. If its file is shared with a
// hard-linked copy of the folder, that's a new generation, which only counts once the head is
// saved.
fn open_own_tree(folder: io.Folder, head: Head) -> (Head, io.File) {
  file = folder.open_to_write(tree_name(head.generation), create: false)
  if file_details.metadata_of(file).links <= 1 { return (head, file) }
  copied = copy_tree(folder, head)
  (copied, folder.open_to_write(tree_name(copied.generation), create: false))
}

spec fn has_own_file() -> Bool {
  io.Folder.create_new returned _
    or (last file_details.metadata_of returned found and found.links <= 1)
}

// Copies the tree to the next generation's file once most of its own is waste, and removes the
// files of other generations.
pub fn reclaim_space(folder: io.Folder, tolerated_waste: Size = tolerated_waste_bytes) {
  claim before read_head(_) { io.Folder.lock(shared: false) returned _ }

  _lock = folder.lock(shared: false)
  head = read_head(folder)
  live_bytes = head.root?.subtree_bytes else 0
  if head.end - live_bytes <= max(live_bytes, tolerated_waste) {
    return remove_leftovers(folder, head)
  }

  copied = copy_tree(folder, head)
  remove_next_tree(folder, copied)
  superseded = trees_before(folder, copied)
  if superseded.is_empty() { return }  // Another program is deleting or replacing the files.
  save_head(folder, copied)            // This commits the copy.
  for name in superseded { folder.remove(name) }
}

// Removes the trees that earlier runs left beside that of `current`, the head that's already saved.
// It commits nothing, so the album is the same whether or not it succeeds.
fn remove_leftovers(folder: io.Folder, current: Head) {
  remove_next_tree(folder, current)
  superseded = trees_before(folder, current)
  if superseded.is_empty() { return }

  // The run that saved this head may have been cut short before it was durable, and a power cut
  // could then bring back one that needs an earlier tree.
  save_head(folder, current)
  for name in superseded { folder.remove(name) }
}

// If there is one, it's a copy that was never committed.
fn remove_next_tree(folder: io.Folder, head: Head) {
  folder.remove(tree_name(head.generation + 1), durable: false)
}

fn trees_before(folder: io.Folder, head: Head) -> List<Text> {
  folder.list_names()
    .filter(name => generation_of(name) is some(generation) and generation < head.generation)
}

// Writes the next generation's file, and returns the head that would commit it.
fn copy_tree(folder: io.Folder, head: Head) -> Head {
  generation = head.generation + 1
  name = tree_name(generation)
  folder.remove(name)  // An earlier try may have left it.
  var out = tree.Writer.new(folder.create_new(name, replacing: tree_name(head.generation)), 0)
  root = open_tree(folder, head).write_copy(edit out) catch e {
    folder.remove(name)  // The disk may be full, and then the album needs the room.
    fail e
  }

  folder.sync()
  check_unreplaced(folder, head)
  Head { generation, end: out.written_to, root }
}

// The lock doesn't keep out another program that copies a backup's files in, or deletes these. So
// the head is read again after anything slow.
fn check_unreplaced(folder: io.Folder, head: Head) {
  if read_head(folder) != head { fail FolderError.gone }
}

fn fail_to_open(error: io.Error) -> never {
  match error.reason {
    :missing => fail FolderError.no_store
    :not_folder => fail FolderError.not_folder
    else => fail error
  }
}

fn tree_name(generation: Int) -> Text { "tree.{generation}" }

// A name that the store would never give, such as tree.001, is someone else's file.
fn generation_of(name: Str) -> Int? {
  generation = try (try name.strip_prefix("tree.")).parse_digits(10)
  if generation >= empty_head.generation and name == tree_name(generation) {
    generation
  } else {
    none
  }
}

fn open_tree(folder: io.Folder, head: Head) -> Tree {
  Tree.new(folder.open(tree_name(head.generation)), head.root)
}

fn save_head(folder: io.Folder, head: Head) {
  encoded = bytes.encode(head)
  folder.save("head", concat([crc.crc32c(0, encoded).be_bytes(), encoded]))
}

fn read_head(folder: io.Folder) -> Head {
  saved = folder.read("head") catch io.Error { reason: :missing, .. } {
    entries = folder.list() catch io.Error { reason: :missing, .. } { fail FolderError.gone }
    has_nodes = entries.any(entry => generation_of(entry.name) is not none and entry.stat.size > 0)

    // The head is looked for again, since another run may just have begun the album and changed it.
    if has_nodes and not folder.exists("head") { fail Damaged { detail: "its head is missing" } }

    fail FolderError.no_store
  }

  if saved.be32(0) is some(checksum)
      and checksum == crc.crc32c(0, saved[4..])
      and bytes.try_decode<Head>(saved[4..]) is some(head) {
    return head
  }

  fail Damaged { detail: "its head can't be read" }
}
