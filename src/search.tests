import random { Rng }
import system { FakeDisk }
import ./nodes { Span }
import ./plans { Filter }
import ./titles { Field, NewScore, Order, Score, Status, usual_order }

with Fs, Disk, FileInfo, FileControl = FakeDisk.new()

fn search(query: Query) -> Outcome {
  var db = store.open_to_read("db")
  run(edit db, query)
}

// The rules as SPEC.md words them, checked against a plain list of titles.

fn value_in(title: Title, field: Field) -> Text {
  [title.genre, title.author, title.series, title.narrator, title.language][Int(field)]
}

fn values_in(title: Title, fields: [Field]) -> List<Text> {
  fields.map(field => value_in(title, field))
}

fn is_match(title: Title, filter: Filter) -> Bool {
  title.status is :available
    and filter.minutes.low <= title.minutes <= filter.minutes.high
    and filter.values.all(((field, _)) => filter.values.has((field, value_in(title, field))))
}

fn expect_rules(outcome: Outcome, query: Query, model: [Title]) {
  fields = query.variety.fields
  matches = model.filter(title => is_match(title, query.filter))
  columns = outcome.index else Index.starting_with(query.variety).columns
  by_key = matches.sorted_by(title => (values_in(title, columns), title.id[..]))
  in_order = in_turns(by_key, fields, query)
  skipped = in_order.first_items(query.skip)
  listed = skipped + outcome.titles
  expect listed == in_order.first_items(query.skip + query.count)

  remaining = matches.filter(title => not skipped.has(title))
  expect outcome.titles.size == min(query.count, remaining.size)
  expect Set.of(listed.map(title => title.id)).size == listed.size
  expect outcome.titles.all(title => remaining.has(title))
  expect outcome.probes <= listed.size * (fields.size + 1) + 1
  expect_even(outcome.allocations, fields, outcome.titles, remaining)
  expect_in_turn_order(outcome.allocations, matches, query)
  expect_every_start_even(outcome.titles, fields, remaining)
  expect_every_start_even(listed, fields, matches)
  if has_featured(matches, query) and listed.first() is some(first) {
    expect query.featured_id == first.id
  }

  if query.is_best_first {
    expect_best_first(listed, query, matches)
  } else {
    expect outcome.entries_read <= listed.size + refused_runs(query.filter, columns, model)
  }
}

// Counts the runs of an index that the filter refuses, each of which should take just one jump. A
// run's titles agree up to their first refused field, and there lie between the same two choices.
fn refused_runs(filter: Filter, columns: [Field], model: [Title]) -> Int {
  var runs = Set<(List<Text>, Int)>()
  for title in model.filter(title => is_match(title, Filter { minutes: filter.minutes })) {
    for at, field in columns {
      choices = filter.values.filter(pair => pair.0 == field).map(pair => pair.1)
      value = value_in(title, field)
      if not choices.is_empty() and not choices.has(value) {
        runs.add((values_in(title, columns[..at]), choices.count(choice => choice < value)))
        break
      }
    }
  }

  runs.size
}

fn expect_even(allocations: [Allocation], fields: [Field], chosen: [Title], matches: [Title]) {
  field = fields.first() else {
    expect allocations.is_empty()
    return
  }

  expect allocations.map(branch => branch.value).sorted()
    == Set.of(chosen.map(title => value_in(title, field))).keys().sorted()
  for value, matches_here in matches.group_by(title => value_in(title, field)) {
    chosen_here = chosen.filter(title => value_in(title, field) == value)
    has_unused = chosen_here.size < matches_here.size
    if has_unused {
      expect allocations.all(sibling => sibling.places < chosen_here.size + 2)
    }

    branch = allocations.first_where(each_branch => each_branch.value == value) else continue
    expect branch.field == field and branch.places == chosen_here.size
    expect not (branch.ran_out and has_unused)
    expect_even(branch.branches, fields[1..], chosen_here, matches_here)
  }
}

// As each title is listed, no sibling of its branch that has an unused match is left two behind.
fn expect_every_start_even(chosen: [Title], fields: [Field], matches: [Title]) {
  for depth in 1..=fields.size {
    branches = matches.group_by(title => values_in(title, fields[..depth]))
    var places = Map<List<Text>, Int>()
    for title in chosen {
      path = values_in(title, fields[..depth])
      places.increment(path)
      for sibling, matches_there in branches {
        places_there = places.get(sibling) else 0
        if sibling[..depth - 1] == path[..depth - 1] and places_there < matches_there.size {
          expect places[path] < places_there + 2
        }
      }
    }
  }
}

// Each title is the best that's left in its lowest branch, and in any branch above that in which it
// opens a child, it's as good as any match in the children that have no place yet. The featured
// title is the one exception.
fn expect_best_first(listed: [Title], query: Query, matches: [Title]) {
  fields = query.variety.fields
  for depth in 0..=fields.size {
    var waiting = matches.group_by(title => path_of(title, fields)[..=depth].join("/"))
    for title in listed {
      path = path_of(title, fields)
      if waiting.swap_remove(path[..=depth].join("/")) is none { continue }
      if query.featured_id == title.id { continue }

      for _, sibling in waiting {
        if path_of(sibling[0], fields)[..depth] == path[..depth] {
          expect sibling.all(other => other.score <= title.score)
        }
      }
    }
  }
}

fn path_of(title: Title, fields: [Field]) -> List<Text> { values_in(title, fields) + [title.id] }

fn expect_in_turn_order(allocations: [Allocation], matches: [Title], query: Query) {
  field = allocations.first()?.field else return
  branches = matches.group_by(title => value_in(title, field))
  values = allocations.map(branch => branch.value)
  expect values == turn_order(branches, query).filter(value => values.has(value))
  for branch in allocations {
    expect_in_turn_order(branch.branches, branches[branch.value], query)
  }
}

fn turn_order(branches: Map<Text, List<Title>>, query: Query) -> List<Text> {
  var values = branches.keys().sorted()
  if query.is_best_first {
    values.sort_by(value => -best_first(branches[value])[0].score)
  }

  values.sorted_by(value => not has_featured(branches[value], query))
}

fn has_featured(matches: [Title], query: Query) -> Bool {
  matches.any(title => query.featured_id == title.id)
}

fn best_first(matches: [Title]) -> List<Title> { matches.sorted_by(title => -title.score) }

// The order that NOTES.md promises: branches take turns, and the lowest keep their order in a tie.
fn in_turns(matches: [Title], fields: [Field], query: Query) -> List<Title> {
  field = fields.first() else {
    usual: List<Title> = if query.is_best_first { best_first(matches) } else { matches }
    return usual.sorted_by(title => query.featured_id != title.id)
  }

  branches = matches.group_by(title => value_in(title, field))
  queues = turn_order(branches, query).map(value => in_turns(branches[value], fields[1..], query))

  var listed = List<Title>()
  for turn in 0..matches.size {
    for queue in queues {
      if turn < queue.size { listed.push(queue[turn]) }
    }
  }

  listed
}

// There are few values, so that titles share branches, and each is a prefix of the next.
fn random_value(edit rng: Rng) -> Text {
  ["", "a", "a\u{0}", "a\u{0}é"][rng.below(1 + rng.below(4))]
}

// Most scores are tied with many others.
fn random_score(edit rng: Rng) -> Score {
  rng.below(if rng.chance(0.8) { 3 } else { 1000 })
}

fn random_title(edit rng: Rng) -> Title {
  Title {
    id: "t{rng.below(120)}",
    name: "x".repeat(rng.below(1500)),  // Long names spread the titles over many nodes.
    genre: random_value(edit rng),
    author: random_value(edit rng),
    series: random_value(edit rng),
    narrator: random_value(edit rng),
    language: random_value(edit rng),
    minutes: rng.below(10),
    status: if rng.chance(0.7) { :available } else { Status.all[rng.below(3)] },
    score: random_score(edit rng),
  }
}

fn random_order(edit rng: Rng) -> Order {
  size = 1 + rng.below(1 + rng.below(5))
  Order { fields: rng.sample(Field.all, size) }
}

fn random_query(edit rng: Rng) -> Query {
  values = List.filled_by(rng.below(4), _ => (Field.all[rng.below(5)], random_value(edit rng)))
  minutes = if rng.chance(0.5) { Span {} } else { Span { low: rng.below(5), high: rng.below(12) } }
  variety = if rng.chance(0.3) { usual_order } else { random_order(edit rng) }
  skip = if rng.chance(0.5) { 0 } else { rng.below(20) }
  Query {
    filter: Filter { values, minutes },
    skip,
    count: rng.below(40),
    variety,
    is_best_first: rng.chance(0.5),
  }
}

// The featured id is often a match's. Otherwise its title may be missing, hidden or filtered out.
fn with_and_without_feature(query: Query, model: [Title], edit rng: Rng) -> List<Query> {
  matches = model.filter(title => is_match(title, query.filter))
  var id = "t{rng.below(120)}"
  if rng.chance(0.7) and rng.choice(matches) is some(title) { id = title.id }
  [query, Query { ..query, featured_id: id }]
}

fn make_random_change(edit db: Store, edit model: Map<Text, Title>, edit rng: Rng) {
  ids = rng.sample(model.keys(), min(model.size, 5))
  match rng.below(7) {
    0 => {
      catalog.remove(edit db, ids)
      model.retain((id, _) => not ids.has(id))
    }
    1 => {
      status = Status.all[rng.below(3)]
      catalog.mark(edit db, ids, status)
      for id in ids { model[id].status = status }
    }
    2 => catalog.add_index(edit db, Index.starting_with(random_order(edit rng)))
    3 => {
      batch = (ids + ids).map(id => NewScore { id, score: random_score(edit rng) })
      catalog.rescore(edit db, batch)
      for line in batch { model[line.id].score = line.score }
    }
    else => {
      batch = List.filled_by(rng.below(60), _ => random_title(edit rng))
      catalog.put(edit db, batch)
      for title in batch { model[title.id] = title }
    }
  }
}

test "searches keep the rules, whatever has been done to the catalog" (seed: u16) {
  var rng = random.new(seed), model = Map<Text, Title>()
  catalog.create("db")
  for _ in 0..6 {
    store.change("db", (edit db) => make_random_change(edit db, edit model, edit rng))
    for _ in 0..4 {
      for query in with_and_without_feature(random_query(edit rng), model.values(), edit rng) {
        expect_rules(search(query), query, model.values())
      }
    }
  }
}

test "consecutive pages of any sizes give every match exactly once" (seed: u16) {
  var rng = random.new(seed)
  batch = List.filled_by(60, n => Title { ..random_title(edit rng), id: "t{n}" })
  catalog.create("db")
  store.change("db", (edit db) => catalog.put(edit db, batch))

  for drawn in with_and_without_feature(random_query(edit rng), batch, edit rng) {
    var query = Query { ..drawn, skip: 0 }, ids = List<Text>()
    while query.skip <= batch.size {
      query.count = rng.below(15)
      for title in search(query).titles { ids.push(title.id) }
      query.skip += query.count
    }

    matches = batch.filter(title => is_match(title, query.filter))
    expected: List<Text> = matches.map(title => title.id)
    expect ids.sorted() == expected.sorted()
  }
}

// Returns an index that fits the query, with the other fields in any order and pinned ones
// anywhere.
fn random_fitting_index(query: Query, edit rng: Rng) -> Index {
  pinned = Field.all.filter(field => {
    Set.of(query.filter.values.filter(pair => pair.0 == field)).size == 1
  })

  var fields = query.variety.fields.filter(field => not pinned.has(field))
  for field in rng.sample(Field.all, 5) {
    if not (fields.has(field) or pinned.has(field)) { fields.push(field) }
  }

  for field in pinned { fields.insert(rng.below(fields.size + 1), field) }
  Index.starting_with(Order { fields })
}

test "each branch gets the same places from any index, or from none" (seed: u16) {
  var rng = random.new(seed)
  batch = List.filled_by(80, n => Title { ..random_title(edit rng), id: "t{n}" })
  catalog.create("db")
  store.change("db", (edit db) => {
    catalog.drop_index(edit db, Index.starting_with(usual_order))
    catalog.put(edit db, batch)
    for _ in 0..4 {
      for query in with_and_without_feature(random_query(edit rng), batch, edit rng) {
        unindexed = run(edit db, query)
        layout = random_fitting_index(query, edit rng)
        catalog.add_index(edit db, layout)
        indexed = run(edit db, query)
        catalog.drop_index(edit db, layout)

        expect unindexed.index is none and indexed.index == layout.columns
        expect indexed.allocations == unindexed.allocations and indexed.probes == unindexed.probes
        expect_rules(indexed, query, batch)
      }
    }
  })
}

test "a short search reads little of a large index" (seed: u16) {
  var rng = random.new(seed)
  layout = Index.starting_with(random_order(edit rng))
  batch = List.filled_by(1500, n => Title { ..random_title(edit rng), id: "t{n}" })
  catalog.create("db")
  store.change("db", (edit db) => {
    catalog.drop_index(edit db, Index.starting_with(usual_order))
    catalog.add_index(edit db, layout)
    catalog.put(edit db, batch)
  })

  height = (try catalog.index_tree(store.open_to_read("db"), layout).root).summary.height
  for _ in 0..10 {
    // The length has just one limit, since a subtree may have titles on both sides of two.
    minutes = if rng.chance(0.5) {
      Span { low: rng.below(12) }
    } else {
      Span { high: rng.below(9) }
    }

    filter = Filter { ..random_query(edit rng).filter, minutes }
    variety = Order { fields: layout.columns[..1 + rng.below(5)] }
    query = Query { filter, count: rng.below(6), variety }
    outcome = search(query)
    expect_rules(outcome, query, batch)

    // A seek either lands on an entry or ends a probe that finds nothing.
    seeks = outcome.entries_read + outcome.probes - outcome.titles.size
    expect outcome.index == layout.columns and outcome.nodes_read <= seeks * (2 * height + 1)
  }
}

// One author has 3,000 short mysteries, the next 3,000 long ones, and the last three a short one.
fn create_lopsided_catalog() {
  catalog.create("db")
  batch = List.filled_by(6003, n => Title {
    id: "t{n}",
    name: "Title {n}",
    genre: "mystery",
    author: if n < 6000 { "A{n / 3000}" } else { "B{n}" },
    narrator: if n % 3000 == 0 { "rare" } else { "common" },
    minutes: if n / 3000 == 1 { 600 } else { 60 },
    status: :available,
  })

  store.change("db", (edit db) => catalog.put(edit db, batch))
}

test "a search jumps over a prolific author, and over titles that are too long" {
  create_lopsided_catalog()
  short = Filter { minutes: Span { high: 180 } }
  outcome = search(Query { filter: short, count: 6, variety: usual_order })
  expect outcome.allocations[0].branches.map(branch => branch.places) == [3, 1, 1, 1]
  expect outcome.entries_read == 6 and outcome.nodes_read <= 6
}

test "a search jumps to a filtered value that's below the order of variety" {
  create_lopsided_catalog()
  rare = Filter { values: [(:narrator, "rare")] }
  outcome = search(Query { filter: rare, count: 6, variety: usual_order })
  expect outcome.titles.map(title => title.id) == ["t0", "t3000", "t6000"]
  expect outcome.entries_read <= 7 and outcome.nodes_read <= 6
}

test "a featured title is cheap, however far down it stood" {
  create_lopsided_catalog()
  short = Filter { minutes: Span { high: 180 } }
  for is_best_first in [false, true] {
    outcome = search(Query {
      filter: short,
      count: 6,
      variety: usual_order,
      is_best_first,
      featured_id: "t999",
    })

    expect outcome.titles.map(title => title.id) == ["t999", "t6000", "t6001", "t6002", "t1", "t10"]
    expect outcome.nodes_read <= 6 and (is_best_first or outcome.entries_read == 5)
  }
}

type Scoring = unscored | equal | scattered | one_author | long_titles | by_length | other_genre

fn Scoring.score_of(self, title: Title, edit rng: Rng) -> Score {
  match self {
    :unscored => 0
    :equal => 7
    :scattered => rng.below(9999)
    :one_author => rng.below(9999) + 9999 * Int(title.author == "M")
    :long_titles => rng.below(9999) + 9999 * Int(title.minutes > 180)
    :by_length => title.minutes
    :other_genre => rng.below(9999) + 9999 * Int(title.genre != "m")
  }
}

test "a few of the best titles take a few paths down the index, whatever the scores" {
  scoring = each(Scoring.all)
  var rng = random.new(1)
  batch = List.filled_by(20_000, n => {
    title = Title {
      id: "{n}",
      name: "",
      genre: if n % 5 == 0 { "h" } else { "m" },
      author: if n % 2 == 0 { "M" } else { "{["A", "Z"][rng.below(2)]}{rng.below(1000)}" },
      minutes: rng.below(900),
      status: :available,
    }

    Title { ..title, score: scoring.score_of(title, edit rng) }
  })

  catalog.create("db")
  store.change("db", (edit db) => catalog.put(edit db, batch))
  for filter in [Filter {}, Filter { values: [(:genre, "m")], minutes: Span { high: 180 } }] {
    outcome = search(Query { filter, count: 4, variety: usual_order, is_best_first: true })

    // The index has over 100 leaves, and author M has half of them.
    expect outcome.titles.size == 4 and outcome.nodes_read <= 15
  }
}
