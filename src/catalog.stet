// The titles in a store, kept in a tree by their ids.
import bytes
import ./nodes { Entry }
import ./store { Store }
import ./titles { Status, Title }
import ./tree { Change, Tree }

const titles_tree = "titles"

pub type CatalogError = no_such_title(Text) | unreadable

pub CatalogError is Shown {
  fn text(self) -> LogLine {
    match self {
      :no_such_title(id) => "no title has the id {id}"
      :unreadable => "the catalog isn't in a format that this version can read"
    }
  }
}

pub fn create(folder: Path) { store.create(folder, Map.of_pairs([(titles_tree, Tree {})])) }

pub fn get(edit db: Store, id: Str) -> Title {
  find(edit db, id) else fail CatalogError.no_such_title(id)
}

// Adds or replaces titles. If several have one id, the last wins.
pub fn put(edit db: Store, batch: [Title]) { replace_titles(edit db, [], batch) }

pub fn mark(edit db: Store, ids: [Text], status: Status) {
  before = ids.map(id => get(edit db, id))
  replace_titles(edit db, before, before.map(title => Title { ..title, status }))
}

pub fn remove(edit db: Store, ids: [Text]) {
  before = ids.map(id => get(edit db, id))
  replace_titles(edit db, before, [])
}

// Every change to the titles comes through here.
fn replace_titles(edit db: Store, before: [Title], after: [Title]) {
  var changes = before.map(title => Change.remove(title.id.bytes))
  for title in after {
    changes.push(:put(Entry { key: title.id.bytes, value: bytes.encode(title), measure: 0 }))
  }

  db.change_tree(titles_tree, changes)
}

fn find(edit db: Store, id: Str) -> Title? {
  decode_title(try db.trees[titles_tree].get(edit db.file, id))
}

fn decode_title(entry: Entry) -> Title {
  bytes.try_decode<Title>(entry.value) else fail CatalogError.unreadable
}
