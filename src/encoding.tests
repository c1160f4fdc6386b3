import ./tree { Update }

pub fn section_of(update: Update) -> Section {
  Section.all.first_where(it => it.prefix == update.key[0]) else panic("every key is in a section")
}
