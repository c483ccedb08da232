// The layout of a compound index. A key has all of a title's fields, in the index's order, and then
// its id. The name, length and score are beside it, so a search needs nothing but the index.
import ./keys
import ./nodes { Entry }
import ./titles { Field, Order, Title }

pub type Index { pub readonly columns: List<Field> }
  claim every field: Field { @columns.has(field) }

pub Index is Shown {
  fn text(self) -> Text { @columns.map(field => field.name).join(",") }
}

// The fields that `order` leaves out follow it, in their usual order.
pub fn Index.starting_with(order: Order) -> Index {
  Index { columns: order.fields + Field.all.filter(field => not order.fields.has(field)) }
}

// Only an available title has an entry, so no search can meet a hidden or withdrawn one.
pub fn Index.entry_for(self, title: Title) -> Entry? {
  claim (result is none) == (title.status is :hidden | :withdrawn)
  claim if result is some(entry) { @is_entry_for(entry, title) }

  if title.status is not :available { return none }

  var key = List<u8>()
  for at, field in @columns {
    invariant key == keys.joined(@texts_for(title)[..at])

    key.append(keys.part(title.value_of(field)))
  }

  key.append(keys.part(title.id))
  Entry { key, value: title.name.bytes, measure: title.minutes, score: title.score }
}

pub fn Index.title_of(self, entry: Entry) -> Title {
  claim every title: Title {
    if @is_entry_for(entry, title) { result == title }
  }

  texts = keys.texts_of(entry.key)
  prove every title: Title {
    if @is_entry_for(entry, title) { texts == @texts_for(title) }
  } by {
    keys.is_read_one_way(texts, @texts_for(title))
  }

  Title {
    id: texts[@columns.size],
    name: entry.value.utf8() else panic("an entry's value is a title's name"),
    genre: texts[@position(:genre)],
    author: texts[@position(:author)],
    series: texts[@position(:series)],
    narrator: texts[@position(:narrator)],
    language: texts[@position(:language)],
    minutes: entry.measure,
    status: :available,
    score: entry.score,
  }
}

fn Index.position(self, field: Field) -> Int {
  @columns.find(field) else panic("an index has every field")
}

pub spec fn Index.texts_for(self, title: Title) -> [Text] {
  opaque

  claim result.size == @columns.size + 1 and result[@columns.size] == title.id
  claim every at, field in @columns { result[at] == title.value_of(field) }

  values: [Text] = @columns.map(field => copy title.value_of(field))
  values + [title.id]
}

pub spec fn Index.key_for(self, title: Title) -> [u8] { keys.joined(@texts_for(title)) }

pub spec fn Index.is_entry_for(self, entry: Entry, title: Title) -> Bool {
  title.status is :available
    and entry.key == @key_for(title)
    and entry.value == title.name.bytes
    and entry.measure == title.minutes
    and entry.score == title.score
}

// Whether each entry is that of one of the titles, which has to be available.
pub spec fn Index.has_only(self, entries: [Entry], titles: [Title]) -> Bool {
  every entry in entries {
    any title in titles { @is_entry_for(entry, title) }
  }
}

pub spec fn Index.lists(self, entries: [Entry], title: Title) -> Bool {
  any entry in entries { @is_entry_for(entry, title) }
}

// Whether the entries are those of all the available titles, and of no others.
pub spec fn Index.has_exactly(self, entries: [Entry], titles: [Title]) -> Bool {
  @has_only(entries, titles) and every title in titles {
    if title.status is :available { @lists(entries, title) }
  }
}

test "an entry reads back as its title" (title: Title, fields: List<Field>) {
  index = Index.starting_with(Order { fields: Set.of(fields).keys() })
  available = Title { ..title, status: :available }
  expect index.title_of(try index.entry_for(available)) == available
}
