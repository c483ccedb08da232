// The terms and lemmas which show that every index changes with the titles.
part of catalog

spec fn is_table_of(stored: Tree, contents: Contents, titles: [Title]) -> Bool {
  stored.is_sound(contents) and has_records(stored.entries(contents), titles)
}

spec fn is_index_of(stored: Tree, layout: Index, contents: Contents, titles: [Title]) -> Bool {
  stored.is_sound(contents) and layout.has_exactly(stored.entries(contents), titles)
}

// Whether `found` has just those of the titles that have one of the ids.
spec fn are_found(found: [Title], titles: [Title], ids: [Text]) -> Bool {
  (every title in found { titles.has(title) and ids.has(title.id) }) and every title in titles {
    if ids.has(title.id) { found.has(title) }
  }
}

// Whether `before` has the present version of each title in `after`, and only present versions.
spec fn can_replace(titles: [Title], before: [Title], after: [Title]) -> Bool {
  has_unique_ids(titles)
    and has_unique_ids(after)
    and (every title in before { titles.has(title) })
    and every title in titles {
      every given in after {
        if given.id == title.id { before.has(title) }
      }
    }
}

spec fn replaced(titles: [Title], before: [Title], after: [Title]) -> [Title] {
  opaque

  claim every title: Title {
    result.has(title) == (after.has(title) or (titles.has(title) and not before.has(title)))
  }

  titles.filter(title => not before.has(title)) + after
}

spec fn has_same(a: [Title], b: [Title]) -> Bool {
  (every title in a { b.has(title) }) and every title in b { a.has(title) }
}

proof fn depends_on_members(trees: Map<Text, Tree>, a: [Title], b: [Title]) {
  require has_same(a, b)
  claim every contents: Contents {
    if has_titles(trees, contents, a) { has_titles(trees, contents, b) }
  }
}

spec fn are_record_changes(changes: [Change], before: [Title], after: [Title]) -> Bool {
  changes.size == before.size + after.size
    and (every at, title in before { changes[at] is :remove(key) and key == title.id.bytes })
    and every at, title in after {
      changes[before.size + at] is :put(entry) and is_record_of(entry, title)
    }
}

spec fn are_index_changes(
  changes: [Change],
  layout: Index,
  before: [Title],
  after: [Title],
) -> Bool {
  tree.removes_first(changes)
    and (every change in changes {
      match change {
        :remove(key) => any title in before { key == layout.key_for(title) }
        :put(entry) => any title in after { layout.is_entry_for(entry, title) }
      }
    })
    and (every title in before {
      if title.status is :available {
        any change in changes { change is :remove(key) and key == layout.key_for(title) }
      }
    })
    and every title in after {
      if title.status is :available {
        any change in changes { change is :put(entry) and layout.is_entry_for(entry, title) }
      }
    }
}

proof fn records_follow(
  now: [Entry],
  earlier: [Entry],
  changes: [Change],
  titles: [Title],
  before: [Title],
  after: [Title],
) {
  require has_records(earlier, titles) and can_replace(titles, before, after)
  require are_record_changes(changes, before, after) and tree.is_changed(now, earlier, changes)
  claim has_records(now, replaced(titles, before, after))

  prove every at, change in changes {
    if at < before.size {
      change is :remove(key) and key == before[at].id.bytes
    } else {
      change is :put(entry) and is_record_of(entry, after[at - before.size])
    }
  }

  tree.removes_and_puts(now, earlier, changes)
  prove every entry in now {
    any title in replaced(titles, before, after) { is_record_of(entry, title) }
  }
}

// A title's old entry is removed, and no other title's is, since a key ends with its title's id.
proof fn index_follows(
  layout: Index,
  now: [Entry],
  earlier: [Entry],
  changes: [Change],
  titles: [Title],
  before: [Title],
  after: [Title],
) {
  require layout.has_exactly(earlier, titles) and can_replace(titles, before, after)
  require are_index_changes(changes, layout, before, after)
    and tree.is_changed(now, earlier, changes)
  claim layout.has_exactly(now, replaced(titles, before, after))

  prove every a: Title {
    every b: Title {
      if layout.key_for(a) == layout.key_for(b) { a.id == b.id }
    }
  } by {
    keys.is_read_one_way(layout.texts_for(a), layout.texts_for(b))
  }

  tree.removes_and_puts(now, earlier, changes)
  prove layout.has_only(now, replaced(titles, before, after))
}

proof fn changes_records(
  now: Tree,
  earlier: Tree,
  changes: [Change],
  before: [Title],
  after: [Title],
) {
  require are_record_changes(changes, before, after)
  claim every contents: Contents {
    every titles: List<Title> {
      if has_records(earlier.entries(contents), titles)
          and can_replace(titles, before, after)
          and tree.is_changed(now.entries(contents), earlier.entries(contents), changes) {
        has_records(now.entries(contents), replaced(titles, before, after))
      }
    }
  } by {
    records_follow(now.entries(contents), earlier.entries(contents), changes, titles, before, after)
  }
}

proof fn changes_index(
  layout: Index,
  now: Tree,
  earlier: Tree,
  changes: [Change],
  before: [Title],
  after: [Title],
) {
  require are_index_changes(changes, layout, before, after)
  claim every contents: Contents {
    every titles: List<Title> {
      if layout.has_exactly(earlier.entries(contents), titles)
          and can_replace(titles, before, after)
          and tree.is_changed(now.entries(contents), earlier.entries(contents), changes) {
        layout.has_exactly(now.entries(contents), replaced(titles, before, after))
      }
    }
  } by {
    index_follows(
      layout,
      now.entries(contents),
      earlier.entries(contents),
      changes,
      titles,
      before,
      after,
    )
  }
}

proof fn builds_index(layout: Index, built: Tree, changes: [Change], entries: [Entry]) {
  require changes.size == entries.size and every at, entry in entries { changes[at] == :put(entry) }
  claim every contents: Contents {
    every titles: List<Title> {
      if layout.has_exactly(entries, titles)
          and has_unique_ids(titles)
          and tree.is_changed(built.entries(contents), [], changes) {
        layout.has_exactly(built.entries(contents), titles)
      }
    }
  } by {
    index_follows(layout, built.entries(contents), [], changes, [], [], titles)
  }
}

// Whether replacing `before` with `after` is allowed, and leaves the titles that are `expected`.
spec fn leads_to(
  trees: Map<Text, Tree>,
  titles: [Title],
  before: [Title],
  after: [Title],
  expected: [Title],
) -> Bool {
  can_replace(titles, before, after) and every contents: Contents {
    if has_titles(trees, contents, replaced(titles, before, after)) {
      has_titles(trees, contents, expected)
    }
  }
}

proof fn puts_batch(trees: Map<Text, Tree>, before: [Title], kept: [Title], batch: [Title]) {
  require every title in batch {
    any other in kept { other.id.bytes == title.id.bytes }
  }

  require every title in kept {
    batch.last_where(given => given.id.bytes == title.id.bytes) == title
  }

  claim every titles: List<Title> {
    if has_unique_ids(titles) and are_found(before, titles, kept.map(given => given.id)) {
      leads_to(trees, titles, before, kept, after_put(titles, batch))
    }
  } by {
    prove every title in kept { batch.has(title) }
    prove has_unique_ids(kept)
    prove every title in titles {
      before.has(title) == batch.any(given => given.id == title.id)
    }

    prove every title in batch {
      kept.has(title) == (batch.last_where(given => given.id.bytes == title.id.bytes) == title)
    }

    depends_on_members(trees, replaced(titles, before, kept), after_put(titles, batch))
  }
}

proof fn marks_titles(
  trees: Map<Text, Tree>,
  before: [Title],
  after: [Title],
  ids: [Text],
  status: Status,
) {
  require after == before.map(title => Title { ..title, status })
  claim every titles: List<Title> {
    if has_unique_ids(titles) and are_found(before, titles, ids) {
      leads_to(trees, titles, before, after, after_mark(titles, ids, status))
    }
  } by {
    depends_on_members(trees, replaced(titles, before, after), after_mark(titles, ids, status))
  }
}

spec fn has_ids(found: [Title], ids: [Text]) -> Bool {
  found.size == ids.size and every at, title in found { title.id == ids[at] }
}

proof fn rescores_titles(
  trees: Map<Text, Tree>,
  before: [Title],
  after: [Title],
  ids: [Text],
  kept: [NewScore],
  batch: [NewScore],
) {
  require every line in batch {
    any other in kept { other.id.bytes == line.id.bytes }
  }

  require every line in kept {
    batch.last_where(given => given.id.bytes == line.id.bytes) == line
  }

  require ids.size == kept.size and every at, line in kept { ids[at] == line.id }
  require after.size == before.size and before.size <= kept.size
  require every at, title in before { after[at] == Title { ..title, score: kept[at].score } }
  claim every titles: List<Title> {
    if has_unique_ids(titles) and are_found(before, titles, ids) and has_ids(before, ids) {
      leads_to(trees, titles, before, after, after_rescore(titles, batch))
    }
  } by {
    depends_on_members(trees, replaced(titles, before, after), after_rescore(titles, batch))
  }
}
