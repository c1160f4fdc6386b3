// A sorted map from bytes to bytes, as a copy-on-write B+ tree in a file.
//
// A change appends new nodes and yields a new root, so an old root stays readable for as long as
// its file is open. Each pointer holds the checksum of its node, and counts the entries below it.
import bytes { Bytes }
import crc
import io

const node_bytes = 4096
const flush_bytes = 1 << 20

pub data Pointer { offset: Size, size: Size, checksum: u32, entry_count: Size, subtree_bytes: Size }

data Entry { key: List<u8>, value: List<u8> }
data Child { first_key: List<u8>, pointer: Pointer }
type Node = leaf(List<Entry>) | branch(List<Child>)

Node is Bytes { is_saved = true }

// An update with no value removes its key.
pub data Update { key: List<u8>, value: List<u8>? }

// What was read isn't what was written.
pub data Damaged { detail: Text }

pub type Tree { file: io.File, root: Pointer?, cache: Map<Size, Frozen<Node>> = Map() }

pub fn Tree.new(take file: io.File, root: Pointer?) -> Tree { Tree { file, root } }

pub fn Tree.get(edit self, key: [u8]) -> List<u8>? {
  var pointer = try @root
  loop {
    match @cached_node(pointer) {
      :branch(children) => pointer = children[child_for(children, key)].pointer
      :leaf(entries) => {
        entry = try entries.get(entries.partition_point(entry => entry.key < key))
        return if entry.key == key { entry.value } else { none }
      }
    }
  }
}

// Counts the keys from `from` up to but not including `to`, by reading one path for each.
pub fn Tree.count(edit self, from: [u8], to: [u8]) -> Int { @count_below(to) - @count_below(from) }

fn Tree.count_below(edit self, key: [u8]) -> Int {
  var pointer = @root else return 0
  var count = 0
  loop {
    match @cached_node(pointer) {
      :leaf(entries) => return count + entries.partition_point(entry => entry.key < key)
      :branch(children) => {
        at = child_for(children, key)
        count += children[..at].sum(child => Int(child.pointer.entry_count))
        pointer = children[at].pointer
      }
    }
  }
}

// Visits each key from `from` up to but not including `to`, in order, with its value.
// With no `to`, it goes on to the end.
pub fn Tree.scan<E>(self, from: [u8], to: [u8]?, visit: fn([u8], [u8]) fails E) {
  root = @root else return
  var pending: List<Pointer> = [root]
  while pending.pop() is some(pointer) {
    match @read_node(pointer) {
      :leaf(entries) => for entry in entries {
        if from <= entry.key and is_before(entry.key, to) { visit(entry.key, entry.value) }
      }
      :branch(children) => for child in reverse children[child_for(children, from)..] {
        if is_before(child.first_key, to) { pending.push(child.pointer) }
      }
    }
  }
}

fn is_before(key: [u8], limit: [u8]?) -> Bool {
  if limit is some(to) { key < to } else { true }
}

// Writes every entry afresh, in full nodes, and returns the new root. This is also what mends the
// nodes that removals have left nearly empty.
pub fn Tree.write_copy(self, edit out: Writer) -> Pointer? {
  var leaves = List<Child>(), batch = List<Entry>(), batch_bytes = 0
  @scan([], none, (key, value) => {
    batch.push(Entry { key, value })
    batch_bytes += key.size + value.size
    if batch_bytes >= flush_bytes {
      leaves.append(out.add_leaves(batch))
      (batch, batch_bytes) = ([], 0)
    }
  })

  leaves.append(out.add_leaves(batch))
  out.finish(leaves)
}

// Writes the nodes that these updates touch, and returns the new root.
pub fn Tree.write_updated(self, updates: [Update], edit out: Writer) -> Pointer? {
  require every at in 1..updates.size { updates[at - 1].key < updates[at].key }

  top = if @root is some(root) {
    @rewrite(root, updates, edit out)
  } else {
    out.add_leaves(merge([], updates))
  }

  out.finish(top)
}

// Returns the nodes that take this one's place. There are none if it's left empty.
fn Tree.rewrite(self, pointer: Pointer, updates: [Update], edit out: Writer) -> List<Child> {
  match take @read_node(pointer) {
    :leaf(entries) => out.add_leaves(merge(entries, updates))
    :branch(children) => {
      var replacements = List<Child>(), rest = updates
      for at, child in children {
        count = if children.get(at + 1) is some(next) {
          rest.partition_point(update => update.key < next.first_key)
        } else {
          rest.size
        }

        if count == 0 {
          replacements.push(child)
        } else {
          replacements.append(@rewrite(child.pointer, rest[..count], edit out))
        }

        rest = rest[count..]
      }

      out.add_branches(replacements)
    }
  }
}

fn merge(take entries: List<Entry>, updates: [Update]) -> List<Entry> {
  var merged = List<Entry>(), kept = Deque.of(entries)
  for update in updates {
    while kept.first() is some(first) and first.key <= update.key {
      entry = kept.pop_front() else panic("it has a first entry")
      if entry.key != update.key { merged.push(entry) }
    }

    if update.value is some(value) { merged.push(Entry { key: update.key, value }) }
  }

  merged + kept.into_list()
}

fn child_for(children: [Child], key: [u8]) -> Size {
  children[1..].partition_point(child => child.first_key <= key)
}

fn Tree.cached_node(edit self, pointer: Pointer) -> Frozen<Node> {
  if @cache.get(pointer.offset) is some(node) { return node }
  node = Frozen.of(@read_node(pointer))
  @cache[pointer.offset] = node
  node
}

fn Tree.read_node(self, pointer: Pointer) -> Node {
  if @file.read_exact(pointer.offset, pointer.size) is some(encoded)
      and crc.crc32c(0, encoded) == pointer.checksum
      and bytes.try_decode<Node>(encoded) is some(node) {
    return node
  }

  fail Damaged { detail: "{@file.name} can't be read at byte {pointer.offset}" }
}

// Adds nodes to a file, from an offset on.
pub type Writer { file: io.File, pub readonly written_to: Size, buffer: List<u8> = [] }

pub fn Writer.new(take file: io.File, offset: Size) -> Writer {
  Writer { file, written_to: offset }
}

// Puts branches above these nodes until there's one root, and makes all that was added durable.
fn Writer.finish(edit self, take top: List<Child>) -> Pointer? {
  var level = top
  while level.size > 1 { level = @add_branches(level) }
  @flush()
  @file.sync()
  level.first()?.pointer
}

fn Writer.add_leaves(edit self, entries: [Entry]) -> List<Child> {
  var leaves = List<Child>()
  for (from, to) in even_runs(entries.map(entry => entry.key.size + entry.value.size + 4)) {
    pointer = @add(:leaf(copy entries[from..to]), to - from, 0)
    leaves.push(Child { first_key: entries[from].key, pointer })
  }

  leaves
}

fn Writer.add_branches(edit self, children: [Child]) -> List<Child> {
  var branches = List<Child>()
  for (from, to) in even_runs(children.map(child => child.first_key.size + 32)) {
    run = children[from..to]
    entry_count = run.sum(child => Int(child.pointer.entry_count))
    pointer =
      @add(:branch(copy run), entry_count, run.sum(child => Int(child.pointer.subtree_bytes)))
    branches.push(Child { first_key: run[0].first_key, pointer })
  }

  branches
}

// Divides items of these sizes into runs that each about fill a node. Every run but the last has
// two items or more, so that each level is narrower than the one below, however long the keys are.
fn even_runs(sizes: [Int]) -> List<(Size, Size)> {
  if sizes.is_empty() { return [] }
  total = sizes.sum()
  share = total.ceil_div(total.ceil_div(node_bytes))
  var runs = List<(Size, Size)>(), from = 0, filled = 0
  for at, size in sizes {
    filled += size
    if (filled >= share and at > from) or at == sizes.size - 1 {
      runs.push((from, at + 1))
      (from, filled) = (at + 1, 0)
    }
  }

  runs
}

fn Writer.add(edit self, node: Node, entry_count: Size, bytes_below: Size) -> Pointer {
  encoded = bytes.encode(node)
  offset = @written_to + @buffer.size
  @buffer.extend(encoded)
  if @buffer.size >= flush_bytes { @flush() }
  Pointer {
    offset,
    size: encoded.size,
    checksum: crc.crc32c(0, encoded),
    entry_count,
    subtree_bytes: bytes_below + encoded.size,
  }
}

fn Writer.flush(edit self) {
  @file.write_at(@written_to, @buffer)
  @written_to += @buffer.size
  @buffer.clear()
}
