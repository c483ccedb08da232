// The titles in a store: one tree by id, and one for each index, which is named by its columns.
part proofs/catalog

import bytes
import ./batches
import ./index { Index }
import ./keys
import ./nodes { Contents, Entry }
import ./store { Store }
import ./titles { NewScore, Order, Status, Title, has_unique_ids, usual_order }
import ./tree { Change, Tree }

const titles_tree = "titles"

pub type CatalogError =
  | no_such_title(Text)
  | no_such_index(Index)
  | index_differs(Index)
  | unreadable

pub CatalogError is Shown {
  fn text(self) -> LogLine {
    match self {
      :no_such_title(id) => "no title has the id {id}"
      :no_such_index(layout) => "there's no index on {layout}"
      :index_differs(layout) => "the index on {layout} doesn't agree with the titles"
      :unreadable => "the catalog isn't in a format that this version can read"
    }
  }
}

pub fn create(folder: Path) {
  claim before store.create(_, first) {
    every contents: Contents { has_titles(first, contents, []) }
  }

  var trees = Map<Text, Tree>()
  trees[titles_tree] = Tree {}
  trees[Index.starting_with(usual_order).text()] = Tree {}
  store.create(folder, trees)
}

pub fn title_count(db: Store) -> Int { db.trees[titles_tree].entry_count() }

pub fn get(edit db: Store, id: Str) -> Title {
  find(edit db, id) else fail CatalogError.no_such_title(id)
}

// Adds or replaces titles. If several have one id, the last wins.
pub fn put(edit db: Store, take batch: List<Title>) {
  claim every name: Text { db.trees.has(name) == (old db.trees).has(name) }
  claim every contents: Contents {
    every titles: List<Title> {
      if succeeds and db.file.holds(contents) and has_titles(old db.trees, contents, titles) {
        has_titles(db.trees, contents, after_put(titles, old batch))
      }
    }
  }

  batches.keep_last_of_each(edit batch, title => title.id.bytes)
  var before = List<Title>()
  for at, title in batch {
    invariant db.file.follows(old db.file) and identical(db.trees, old db.trees)
    invariant every contents: Contents {
      every titles: List<Title> {
        if db.file.holds(contents) and has_titles(db.trees, contents, titles) {
          are_found(before, titles, batch[..at].map(given => given.id))
        }
      }
    }

    if find(edit db, title.id) is some(found) { before.push(found) }
  }

  replace_titles(edit db, before, batch)
  proof puts_batch(db.trees, before, batch, old batch)
}

// Changes nothing but scores. If several have one id, the last wins.
pub fn rescore(edit db: Store, take batch: List<NewScore>) {
  claim every name: Text { db.trees.has(name) == (old db.trees).has(name) }
  claim every contents: Contents {
    every titles: List<Title> {
      if succeeds and db.file.holds(contents) and has_titles(old db.trees, contents, titles) {
        has_titles(db.trees, contents, after_rescore(titles, old batch))
      }
    }
  }

  batches.keep_last_of_each(edit batch, line => line.id.bytes)
  ids: List<Text> = batch.map(line => line.id)
  before = get_each(edit db, ids)
  after = List.filled_by(before.size, at => Title { ..before[at], score: batch[at].score })
  replace_titles(edit db, before, after)
  proof rescores_titles(db.trees, before, after, ids, batch, old batch)
}

pub fn mark(edit db: Store, ids: [Text], status: Status) {
  claim every name: Text { db.trees.has(name) == (old db.trees).has(name) }
  claim every contents: Contents {
    every titles: List<Title> {
      if succeeds and db.file.holds(contents) and has_titles(old db.trees, contents, titles) {
        has_titles(db.trees, contents, after_mark(titles, ids, status))
      }
    }
  }

  before = get_each(edit db, ids)
  after = before.map(title => Title { ..title, status })
  replace_titles(edit db, before, after)
  proof marks_titles(db.trees, before, after, ids, status)
}

pub fn remove(edit db: Store, ids: [Text]) {
  claim every name: Text { db.trees.has(name) == (old db.trees).has(name) }
  claim every contents: Contents {
    every titles: List<Title> {
      if succeeds and db.file.holds(contents) and has_titles(old db.trees, contents, titles) {
        has_titles(db.trees, contents, titles.filter(title => not ids.has(title.id)))
      }
    }
  }

  before = get_each(edit db, ids)
  replace_titles(edit db, before, [])
}

fn get_each(edit db: Store, ids: [Text]) -> List<Title> {
  claim db.file.follows(old db.file) and identical(db.trees, old db.trees)
  claim every contents: Contents {
    every titles: List<Title> {
      if succeeds and db.file.holds(contents) and has_titles(old db.trees, contents, titles) {
        are_found(result, titles, ids) and has_ids(result, ids)
      }
    }
  }

  var found = List<Title>()
  for id in ids { found.push(get(edit db, id)) }
  found
}

pub fn indexes(db: Store) -> List<Index> {
  claim if succeeds { are_indexes(result, db) }

  names = db.trees.keys().filter(name => name != titles_tree)
  names.map(name => layout_named(name) else fail CatalogError.unreadable)
}

fn layout_named(name: Str) -> Index? {
  claim if result is some(layout) { layout.text() == name and name != titles_tree }

  layout = Index.starting_with(try Order.read(name))
  if layout.text() == name and name != titles_tree { layout } else { none }
}

fn name_of(layout: Index) -> Text {
  claim layout_named(result) == layout

  name = layout.text()
  if layout_named(name) != layout { panic("a layout's name reads back as that layout") }
  name
}

pub fn index_tree(db: Store, layout: Index) -> Tree { db.trees[layout.text()] }

// Builds an index from the titles, afresh if it's already there.
pub fn add_index(edit db: Store, layout: Index) {
  claim every tree_name: Text {
    if succeeds {
      db.trees.has(tree_name) == ((old db.trees).has(tree_name) or tree_name == layout.text())
    }
  }

  claim every contents: Contents {
    every titles: List<Title> {
      if succeeds and db.file.holds(contents) and has_titles(old db.trees, contents, titles) {
        has_titles(db.trees, contents, titles)
      }
    }
  }

  name = name_of(layout)
  var changes = List<Change>(), entries = entries_for(edit db, layout, _ => true)
  spec all = entries
  for at, entry in take entries {
    invariant changes.size == at and every i in 0..at { changes[i] == :put(all[i]) }

    changes.push(:put(entry))
  }

  spec made = changes
  db.trees[name] = Tree {}
  db.change_tree(name, changes)
  proof builds_index(layout, db.trees[name], made, all)
}

pub fn drop_index(edit db: Store, layout: Index) {
  claim every tree_name: Text {
    if succeeds {
      db.trees.has(tree_name) == ((old db.trees).has(tree_name) and tree_name != layout.text())
    }
  }

  claim every contents: Contents {
    every titles: List<Title> {
      if succeeds and db.file.holds(contents) and has_titles(old db.trees, contents, titles) {
        has_titles(db.trees, contents, titles)
      }
    }
  }

  name = name_of(layout)
  if not db.trees.has(name) { fail CatalogError.no_such_index(layout) }

  db.trees.retain((other, _) => other != name)
}

// Reads every title, and returns the wanted entries of those that an index with this layout has.
pub fn entries_for(edit db: Store, layout: Index, is_wanted: fn(Entry) -> Bool) -> List<Entry> {
  claim db.file.follows(old db.file) and identical(db.trees, old db.trees)
  claim every contents: Contents {
    every titles: List<Title> {
      if succeeds and db.file.holds(contents) and has_titles(db.trees, contents, titles) {
        layout.has_only(result, titles) and every title in titles {
          if title.status is :available {
            layout.lists(result, title)
              or any entry: Entry { layout.is_entry_for(entry, title) and not is_wanted(entry) }
          }
        }
      }
    }
  }

  var entries = List<Entry>(), scan = db.trees[titles_tree].scan()
  spec var seen: List<Entry> = []
  while scan.next(edit db.file) is some(stored) {
    invariant every contents: Contents {
      every titles: List<Title> {
        if db.file.holds(contents) and has_titles(db.trees, contents, titles) {
          scan.is_sound(contents)
            and seen + scan.remaining(contents) == db.trees[titles_tree].entries(contents)
            and layout.has_only(entries, titles)
            and every title in titles {
              if title.status is :available and any record in seen { is_record_of(record, title) } {
                layout.lists(entries, title)
                  or any entry: Entry { layout.is_entry_for(entry, title) and not is_wanted(entry) }
              }
            }
        }
      }
    }

    if layout.entry_for(decode_title(stored)) is some(entry) and is_wanted(entry) {
      entries.push(entry)
    }

    spec seen = seen + [stored]
  }

  entries
}

// Reads every node, and fails unless each index has exactly the available titles.
pub fn verify(edit db: Store) {
  var scan = db.trees[titles_tree].scan()
  while scan.next(edit db.file) is some(stored) { _ = decode_title(stored) }
  for layout in indexes(db) { verify_index(edit db, layout) }
}

fn verify_index(edit db: Store, layout: Index) {
  var expected = entries_for(edit db, layout, _ => true)
  expected.sort_by(entry => entry.key[..])

  var scan = index_tree(db, layout).scan()
  has_each = expected.all(entry => scan.next(edit db.file) == entry)
  if not has_each or scan.next(edit db.file) is not none { fail CatalogError.index_differs(layout) }
}

// Every change to the titles comes through here, so that the indexes change with them.
fn replace_titles(edit db: Store, before: [Title], after: [Title]) {
  claim every name: Text { db.trees.has(name) == (old db.trees).has(name) }
  claim db.file.follows(old db.file)
  claim every contents: Contents {
    every titles: List<Title> {
      if succeeds
          and db.file.holds(contents)
          and has_titles(old db.trees, contents, titles)
          and can_replace(titles, before, after) {
        has_titles(db.trees, contents, replaced(titles, before, after))
      }
    }
  }

  layouts = indexes(db)
  change_records(edit db, before, after)
  for at, layout in layouts {
    invariant db.file.follows(old db.file)
    invariant every name: Text { db.trees.has(name) == (old db.trees).has(name) }
    invariant every later in at..layouts.size {
      db.trees.get(layouts[later].text()) == (old db.trees).get(layouts[later].text())
    }

    invariant every contents: Contents {
      every titles: List<Title> {
        if db.file.holds(contents)
            and has_titles(old db.trees, contents, titles)
            and can_replace(titles, before, after) {
          now = replaced(titles, before, after)
          is_table_of(db.trees[titles_tree], contents, now) and every done in 0..at {
            is_index_of(db.trees[layouts[done].text()], layouts[done], contents, now)
          }
        }
      }
    }

    change_index(edit db, layout, before, after)
  }
}

fn change_records(edit db: Store, before: [Title], after: [Title]) {
  claim db.has_changed_only(old db, titles_tree)
  claim every contents: Contents {
    every titles: List<Title> {
      if succeeds
          and db.file.holds(contents)
          and is_table_of(old db.trees[titles_tree], contents, titles)
          and can_replace(titles, before, after) {
        is_table_of(db.trees[titles_tree], contents, replaced(titles, before, after))
      }
    }
  }

  var changes = before.map(title => Change.remove(title.id.bytes))
  for title in after {
    changes.push(:put(Entry { key: title.id.bytes, value: bytes.encode(title), measure: 0 }))
  }

  spec made = changes
  db.change_tree(titles_tree, changes)
  proof changes_records(db.trees[titles_tree], old db.trees[titles_tree], made, before, after)
}

fn change_index(edit db: Store, layout: Index, before: [Title], after: [Title]) {
  claim db.has_changed_only(old db, layout.text())
  claim every contents: Contents {
    every titles: List<Title> {
      if succeeds
          and db.file.holds(contents)
          and is_index_of(old db.trees[layout.text()], layout, contents, titles)
          and can_replace(titles, before, after) {
        is_index_of(db.trees[layout.text()], layout, contents, replaced(titles, before, after))
      }
    }
  }

  changes = index_changes(layout, before, after)
  spec made = changes
  db.change_tree(layout.text(), changes)
  proof changes_index(
    layout,
    db.trees[layout.text()],
    old db.trees[layout.text()],
    made,
    before,
    after,
  )
}

fn index_changes(layout: Index, before: [Title], after: [Title]) -> List<Change> {
  claim are_index_changes(result, layout, before, after)

  var changes = before.filter_map(title => Change.remove((try layout.entry_for(title)).key))
  changes.append(after.filter_map(title => Change.put(try layout.entry_for(title))))
  changes
}

pub fn find(edit db: Store, id: Str) -> Title? {
  claim db.file.follows(old db.file) and identical(db.trees, old db.trees)
  claim every contents: Contents {
    every titles: List<Title> {
      if succeeds and db.file.holds(contents) and has_titles(old db.trees, contents, titles) {
        (if result is some(found) { titles.has(found) and found.id == id })
          and every title in titles {
            if title.id == id { result == title }
          }
      }
    }
  }

  decode_title(try db.trees[titles_tree].get(edit db.file, id))
}

fn decode_title(entry: Entry) -> Title {
  claim every title: Title {
    if is_record_of(entry, title) { succeeds and result == title }
  }

  bytes.try_decode<Title>(entry.value) else fail CatalogError.unreadable
}

spec fn is_record_of(entry: Entry, title: Title) -> Bool {
  entry.key == title.id.bytes and bytes.spells(entry.value, title)
}

spec fn has_records(entries: [Entry], titles: [Title]) -> Bool {
  (every entry in entries {
    any title in titles { is_record_of(entry, title) }
  })
    and (every title in titles {
      any entry in entries { is_record_of(entry, title) }
    })
    and has_unique_ids(titles)
}

// Whether the trees are a sound catalog of these titles, each of whose indexes has an entry for
// every available title and for no other.
pub spec fn has_titles(trees: Map<Text, Tree>, contents: Contents, titles: [Title]) -> Bool {
  trees.has(titles_tree)
    and has_records(trees[titles_tree].entries(contents), titles)
    and every name, stored in trees {
      stored.is_sound(contents)
        and if layout_named(name) is some(layout) {
          layout.has_exactly(stored.entries(contents), titles)
        }
    }
}

pub spec fn are_indexes(layouts: [Index], db: Store) -> Bool {
  (every layout in layouts {
    any name, _ in db.trees { layout_named(name) == layout }
  })
    and (every j in 0..layouts.size {
      every i in 0..j { layouts[i].text() != layouts[j].text() }
    })
    and every name, _ in db.trees {
      name == titles_tree or any layout in layouts { layout_named(name) == layout }
    }
}

// The titles that the batch doesn't mention, and the last version in it of each of the others.
pub spec fn after_put(titles: [Title], batch: [Title]) -> [Title] {
  titles.filter(title => not batch.any(given => given.id == title.id))
    + batch.filter(title => batch.last_where(given => given.id.bytes == title.id.bytes) == title)
}

pub spec fn after_rescore(titles: [Title], batch: [NewScore]) -> [Title] {
  titles.map(title => rescored(title, batch))
}

spec fn rescored(title: Title, batch: [NewScore]) -> Title {
  last = batch.last_where(line => line.id.bytes == title.id.bytes) else return title
  Title { ..title, score: last.score }
}

pub spec fn after_mark(titles: [Title], ids: [Text], status: Status) -> [Title] {
  titles.map(title => if ids.has(title.id) { Title { ..title, status } } else { title })
}

// Compacting the file leaves the catalog sound, with the same titles.
pub proof fn survives_compaction(
  copies: Map<Text, Tree>,
  originals: Map<Text, Tree>,
  from: Contents,
  to: Contents,
  titles: [Title],
) {
  require has_titles(originals, from, titles) and store.are_copies(copies, originals, from, to)
  claim has_titles(copies, to, titles)
}
