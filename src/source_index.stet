// Finds clues by their source. This is only kept in memory, for the length of one command.
import ./clues { Clue, ClueId, SourceKey }

pub type SourceIndex { by_source: Map<SourceKey, Set<ClueId>> = Map() }

pub fn SourceIndex.new() -> SourceIndex { SourceIndex {} }

pub spec fn SourceIndex.has(self, source: SourceKey, id: ClueId) -> Bool {
  @by_source.get(source) is some(ids) and ids.has(id)
}

pub fn SourceIndex.add(edit self, id: ClueId, clue: Clue) {
  claim every key: SourceKey {
    every other: ClueId {
      @has(key, other) == ((old self).has(key, other) or (other == id and clue.source_key() == key))
    }
  }

  source = clue.source_key() else return
  _ = @by_source.get_or_insert(source, Set()).add(id)
}

pub fn SourceIndex.remove(edit self, id: ClueId, clue: Clue) {
  claim every key: SourceKey {
    every other: ClueId {
      @has(key, other)
        == ((old self).has(key, other) and not (other == id and clue.source_key() == key))
    }
  }

  source = clue.source_key() else return
  if edit @by_source.get(source) is some(ids) { _ = ids.swap_remove(id) }
}

pub fn SourceIndex.clues_from(self, source: SourceKey) -> List<ClueId> {
  claim every id: ClueId { result.has(id) == @has(source, id) }

  if @by_source.get(source) is some(ids) { ids.keys().sorted() } else { [] }
}
