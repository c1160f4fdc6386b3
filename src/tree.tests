import system { FakeDisk }

with Fs, Disk, FileInfo, FileControl = FakeDisk.new()

fn empty_tree() -> Tree { Tree.new(io.open_to_write("tree"), none) }

fn Tree.updated(self, updates: [Update]) -> Tree {
  var out = Writer.new(io.open_to_write("tree"), @file.size())
  root = @write_updated(updates, edit out)
  Tree.new(io.open("tree"), root)
}

fn Tree.entries(self, from: [u8], to: [u8]) -> List<(List<u8>, List<u8>)> {
  var found = List<(List<u8>, List<u8>)>()
  @scan(from, to, (key, value) => found.push((key, value)))
  found
}

type Slot = Int where 0 <= it < 40

// These keys are so long that a few of them make a deep tree. Some are longer than a node.
fn long_key(slot: Int) -> List<u8> {
  List.filled(if slot % 7 == 0 { 5000 } else { 900 }, u8(slot))
}

// Sets or removes every `stride`th slot of a run.
data Batch { from: Slot, to: Slot, stride: Stride, value: u8? }
type Stride = Int where 1 <= it <= 3
type Batches = List<Batch> where it.size <= 8

test "a tree agrees with a plain list" (batches: Batches, from: Slot, length: Slot) {
  var tree = empty_tree(), model = List<u8?>.filled(40, none)
  for batch in batches {
    var updates = List<Update>()
    for slot in min(batch.from, batch.to)..=max(batch.from, batch.to) by batch.stride {
      updates.push(Update { key: long_key(slot), value: batch.value.map(byte => [byte]) })
      model[slot] = batch.value
    }

    tree = tree.updated(updates)
  }

  var expected = List<(List<u8>, List<u8>)>()
  for slot, value in model {
    expect tree.get(long_key(slot)) == value.map(byte => List.filled(1, byte))
    if from <= slot < from + length and value is some(byte) {
      expected.push((long_key(slot), [byte]))
    }
  }

  expect tree.entries(long_key(from), long_key(from + length)) == expected
  expect tree.count(long_key(from), long_key(from + length)) == expected.size
}

fn numbered(count: Size) -> List<Update> {
  List.filled_by(count, n => Update { key: u32(n).be_bytes(), value: copy "{n}".bytes })
}

test "one change to a large tree writes one path, and leaves the old tree as it was" {
  var before = empty_tree().updated(numbered(50_000))
  size = before.file.size()
  key = u32(777).be_bytes()
  var after = before.updated([Update { key, value: none }])
  expect after.file.size() - size < 4 * node_bytes
  expect before.get(key) == copy "777".bytes
  expect after.get(key) is none
  expect after.count([], [255]) == 49_999
}

test "a changed byte is reported" (position: u16) {
  root = empty_tree().updated(numbered(1000)).root
  var contents = io.read("tree")
  contents[Int(position) % contents.size] ^= 1
  io.save("tree", contents)
  expect Tree.new(io.open("tree"), root).entries([], [255]) fails Damaged { .. }
}

test "a copy has every entry, and no waste, however many pieces it's written in" {
  count = each(0, 1, 1000, 3 * flush_bytes / 1000)
  updates = List.filled_by(count, n => Update {
    key: u32(n).be_bytes(),
    value: List.filled(1000, u8(n % 256)),
  })

  original = empty_tree().updated(updates)
  var out = Writer.new(io.open_to_write("copy"), 0)
  root = original.write_copy(edit out)
  var copied = Tree.new(io.open("copy"), root)
  expect copied.entries([], [255]) == original.entries([], [255])
  expect copied.count([], [255]) == count

  // The store goes by this size when it decides whether to copy again.
  expect (root?.subtree_bytes else 0) == copied.file.size()
}
