// Finds clues by their source. This is only kept in memory, for the length of one command.
import ./clues { Clue, ClueId, SourceKey }

pub type Credits { by_source: Map<SourceKey, Set<ClueId>> = Map() }

pub fn Credits.new() -> Credits { Credits {} }

pub spec fn Credits.has(self, source: SourceKey, id: ClueId) -> Bool {
  @by_source.get(source) is some(ids) and ids.has(id)
}

pub fn Credits.add(edit self, id: ClueId, clue: Clue) {
  claim every key: SourceKey {
    every other: ClueId {
      @has(key, other) == ((old self).has(key, other) or (other == id and clue.source_key() == key))
    }
  }

  source = clue.source_key() else return
  _ = @by_source.get_or_insert(source, Set()).add(id)
}

pub fn Credits.remove(edit self, id: ClueId, clue: Clue) {
  claim every key: SourceKey {
    every other: ClueId {
      @has(key, other)
        == ((old self).has(key, other) and not (other == id and clue.source_key() == key))
    }
  }

  source = clue.source_key() else return
  if edit @by_source.get(source) is some(ids) { _ = ids.swap_remove(id) }
}

pub fn Credits.clues_from(self, source: SourceKey) -> List<ClueId> {
  claim every id: ClueId { result.has(id) == @has(source, id) }

  if @by_source.get(source) is some(ids) { ids.keys().sorted() } else { [] }
}
