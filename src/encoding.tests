import ./tree { Change }

pub fn section_of(change: Change) -> Section {
  Section.all.first_where(it => it.prefix == change.key[0]) else panic("every key is in a section")
}
