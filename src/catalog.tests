import io
import system { FakeDisk }
import ./nodes { Damaged }
import ./titles { Field }

with Fs, Disk, FileInfo, FileControl = FakeDisk.new()

fn title_by(author: Str, status: Status) -> Title {
  Title { id: "a", name: "A", genre: "g", author, minutes: 1, status }
}

test "only the last version in a batch is indexed" {
  create("db")
  store.change("db", (edit db) => {
    put(edit db, [title_by("Ann", :available), title_by("Bo", :hidden)])
    expect index_tree(db, Index.starting_with(usual_order)) == Tree {}
  })
}

test "verify notices an entry that's missing, extra or out of date, in any index" {
  layouts = Field.all.map(field => Index.starting_with(Order { fields: [field] }))
  layout = each(layouts)
  entry = try layout.entry_for(title_by("Ann", :available))
  stray = try layout.entry_for(title_by("Bo", :available))
  fault = each(
    Change.remove(entry.key),
    Change.put(stray),
    Change.put(Entry { ..entry, measure: 2 }),
    Change.put(Entry { ..entry, score: 2 }),
  )
  create("db")
  store.change("db", (edit db) => {
    for added in layouts { add_index(edit db, added) }
    put(edit db, [title_by("Ann", :available)])
    expect verify(edit db) succeeds
    db.change_tree(layout.text(), [fault])
    expect verify(edit db) fails CatalogError.index_differs(_)
  })
}

test "damage anywhere in a tall tree is found, and no change covers it up" (
  at: u32,
  has_index: Bool,
) {
  batch = List.filled_by(40, n => Title {
    ..title_by("Ann", :available),
    id: "t{n}",
    name: "x".repeat(999),
  })

  create("db")
  store.change("db", (edit db) => {
    if not has_index { drop_index(edit db, Index.starting_with(usual_order)) }
    put(edit db, batch)
  })

  // Generated numbers lean toward small ones, so this scatters them over the file.
  var contents = io.read("db/nodes.0")
  position = Int(at) * 7919 % contents.size
  contents[position] ^= 1
  io.save("db/nodes.0", contents)

  var reader = store.open_to_read("db")
  expect verify(edit reader) fails Damaged { .. }
  ids = batch.map(title => title.id)
  expect store.change("db", (edit db) => mark(edit db, ids, :hidden)) fails Damaged { .. }
  expect store.open_to_read("db").trees == reader.trees
}

test "every layout is known by its name" {
  var fields = List<Field>()
  for _ in Field.all {
    fields.push(each(Field.all.filter(field => not fields.has(field))))
  }

  layout = Index.starting_with(Order { fields })
  expect layout_named(layout.text()) == layout
}

test "a tree whose name isn't a layout's is refused" {
  create("db")
  var db = store.open_to_read("db")
  db.trees[each("genre", "shelves")] = Tree {}
  expect indexes(db) fails CatalogError.unreadable
}

test "a put doesn't read one huge title again for each title beside it" {
  huge = Title { ..title_by("Ann", :available), name: "x".repeat(9_000_000) }
  batch = List.filled_by(10, n => Title { ..title_by("Ann", :available), id: "t{n}" })
  create("db")
  store.change("db", (edit db) => {
    put(edit db, [huge])
    put(edit db, batch)
    expect db.file.reads == 2  // The titles have one node, and so has the index.
  })
}
