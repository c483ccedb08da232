// The titles in a store: one tree by id, and one for each index, which is named by its columns.
import bytes
import ./batches
import ./index { Index }
import ./nodes { Contents, Entry }
import ./store { Store }
import ./titles { Order, Status, Title, usual_order }
import ./tree { Change, Tree }

const titles_tree = "titles"

pub type CatalogError =
  | no_such_title(Text)
  | no_such_index(Index)
  | index_differs(Index)
  | unreadable

pub CatalogError is Shown {
  fn text(self) -> LogLine {
    match self {
      :no_such_title(id) => "no title has the id {id}"
      :no_such_index(layout) => "there's no index on {layout}"
      :index_differs(layout) => "the index on {layout} doesn't agree with the titles"
      :unreadable => "the catalog isn't in a format that this version can read"
    }
  }
}

pub fn create(folder: Path) {
  var trees = Map<Text, Tree>()
  trees[titles_tree] = Tree {}
  trees[Index.starting_with(usual_order).text()] = Tree {}
  store.create(folder, trees)
}

pub fn title_count(db: Store) -> Int { db.trees[titles_tree].entry_count() }

pub fn get(edit db: Store, id: Str) -> Title {
  find(edit db, id) else fail CatalogError.no_such_title(id)
}

// Adds or replaces titles. If several have one id, the last wins.
pub fn put(edit db: Store, take batch: List<Title>) {
  batches.keep_last_of_each(edit batch, title => title.id.bytes)
  before = batch.filter_map(title => find(edit db, title.id))
  replace_titles(edit db, before, batch)
}

pub fn mark(edit db: Store, ids: [Text], status: Status) {
  before = ids.map(id => get(edit db, id))
  replace_titles(edit db, before, before.map(title => Title { ..title, status }))
}

pub fn remove(edit db: Store, ids: [Text]) {
  before = ids.map(id => get(edit db, id))
  replace_titles(edit db, before, [])
}

pub fn indexes(db: Store) -> List<Index> {
  claim if succeeds { are_indexes(result, db) }

  names = db.trees.keys().filter(name => name != titles_tree)
  names.map(name => layout_named(name) else fail CatalogError.unreadable)
}

fn layout_named(name: Str) -> Index? {
  claim if result is some(layout) { layout.text() == name and name != titles_tree }

  layout = Index.starting_with(try Order.read(name))
  if layout.text() == name and name != titles_tree { layout } else { none }
}

pub fn index_tree(db: Store, layout: Index) -> Tree { db.trees[layout.text()] }

// Builds an index from the titles, afresh if it's already there.
pub fn add_index(edit db: Store, layout: Index) {
  var changes = List<Change>()
  for entry in entries_for(edit db, layout, _ => true) { changes.push(:put(entry)) }
  db.trees[layout.text()] = Tree {}
  db.change_tree(layout.text(), changes)
}

pub fn drop_index(edit db: Store, layout: Index) {
  if not db.trees.has(layout.text()) { fail CatalogError.no_such_index(layout) }

  db.trees.retain((name, _) => name != layout.text())
}

// Reads every title, and returns the wanted entries of those that an index with this layout has.
pub fn entries_for(edit db: Store, layout: Index, is_wanted: fn(Entry) -> Bool) -> List<Entry> {
  claim db.file.follows(old db.file) and identical(db.trees, old db.trees)
  claim every contents: Contents {
    every titles: List<Title> {
      if succeeds and db.file.holds(contents) and has_titles(db.trees, contents, titles) {
        layout.has_only(result, titles) and every title in titles {
          if title.status is :available {
            layout.lists(result, title)
              or any entry: Entry { layout.is_entry_for(entry, title) and not is_wanted(entry) }
          }
        }
      }
    }
  }

  var entries = List<Entry>(), scan = db.trees[titles_tree].scan()
  spec var seen: List<Entry> = []
  while scan.next(edit db.file) is some(stored) {
    invariant db.file.follows(old db.file) and identical(db.trees, old db.trees)
    invariant every contents: Contents {
      every titles: List<Title> {
        if db.file.holds(contents) and has_titles(db.trees, contents, titles) {
          scan.is_sound(contents)
            and seen + scan.remaining(contents) == db.trees[titles_tree].entries(contents)
            and layout.has_only(entries, titles)
            and every title in titles {
              if title.status is :available and any record in seen { is_record_of(record, title) } {
                layout.lists(entries, title)
                  or any entry: Entry { layout.is_entry_for(entry, title) and not is_wanted(entry) }
              }
            }
        }
      }
    }

    if layout.entry_for(decode_title(stored)) is some(entry) and is_wanted(entry) {
      entries.push(entry)
    }

    spec seen = seen + [stored]
  }

  entries
}

// Reads every node, and fails unless each index has exactly the available titles.
pub fn verify(edit db: Store) {
  var scan = db.trees[titles_tree].scan()
  while scan.next(edit db.file) is some(stored) { _ = decode_title(stored) }
  for layout in indexes(db) { verify_index(edit db, layout) }
}

fn verify_index(edit db: Store, layout: Index) {
  var expected = entries_for(edit db, layout, _ => true)
  expected.sort_by(entry => entry.key[..])

  var scan = index_tree(db, layout).scan()
  has_each = expected.all(entry => scan.next(edit db.file) == entry)
  if not has_each or scan.next(edit db.file) is not none { fail CatalogError.index_differs(layout) }
}

// Every change to the titles comes through here, so that the indexes change with them.
fn replace_titles(edit db: Store, before: [Title], after: [Title]) {
  var changes = before.map(title => Change.remove(title.id.bytes))
  for title in after {
    changes.push(:put(Entry { key: title.id.bytes, value: bytes.encode(title), measure: 0 }))
  }

  db.change_tree(titles_tree, changes)
  for layout in indexes(db) {
    db.change_tree(layout.text(), index_changes(layout, before, after))
  }
}

fn index_changes(layout: Index, before: [Title], after: [Title]) -> List<Change> {
  var changes = before.filter_map(title => Change.remove((try layout.entry_for(title)).key))
  changes.append(after.filter_map(title => Change.put(try layout.entry_for(title))))
  changes
}

fn find(edit db: Store, id: Str) -> Title? {
  decode_title(try db.trees[titles_tree].get(edit db.file, id))
}

fn decode_title(entry: Entry) -> Title {
  claim every title: Title {
    if is_record_of(entry, title) { succeeds and result == title }
  }

  bytes.try_decode<Title>(entry.value) else fail CatalogError.unreadable
}

spec fn is_record_of(entry: Entry, title: Title) -> Bool {
  entry.key == title.id.bytes and bytes.spells(entry.value, title)
}

spec fn has_records(entries: [Entry], titles: [Title]) -> Bool {
  (every entry in entries {
    any title in titles { is_record_of(entry, title) }
  })
    and (every title in titles {
      any entry in entries { is_record_of(entry, title) }
    })
    and every a in titles {
      every b in titles { a.id != b.id or a == b }
    }
}

// Whether the trees are a sound catalog of these titles, each of whose indexes has an entry for
// every available title and for no other.
pub spec fn has_titles(trees: Map<Text, Tree>, contents: Contents, titles: [Title]) -> Bool {
  trees.has(titles_tree)
    and has_records(trees[titles_tree].entries(contents), titles)
    and every name, stored in trees {
      stored.is_sound(contents)
        and if layout_named(name) is some(layout) {
          layout.has_exactly(stored.entries(contents), titles)
        }
    }
}

pub spec fn are_indexes(layouts: [Index], db: Store) -> Bool {
  (every layout in layouts {
    any name, _ in db.trees { layout_named(name) == layout }
  })
    and every name, _ in db.trees {
      name == titles_tree or any layout in layouts { layout_named(name) == layout }
    }
}
