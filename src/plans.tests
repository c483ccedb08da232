fn order(text: Str) -> Order { Order.read(text) else panic("that's an order") }

fn index_on(text: Str) -> Index { Index.starting_with(order(text)) }

fn query(variety: Str, take values: List<(Field, Text)>) -> Query {
  Query { filter: Filter { values }, count: 1, variety: order(variety) }
}

fn key_of(words: Str) -> List<u8> { words.words().list().flat_map(word => keys.part(word)) }

test "an index fits if it starts with the order of variety, pinned fields aside" {
  usual = index_on("genre,author,series")
  expect Plan.of(query("genre,author", []), usual) is not none
  expect Plan.of(query("author", []), usual) is none
  expect Plan.of(query("author", [(:genre, "a")]), usual) is not none
  expect Plan.of(query("author,genre", [(:genre, "a"), (:genre, "a")]), usual) is not none
  expect Plan.of(query("author", [(:genre, "a"), (:genre, "b")]), usual) is none
}

test "the best index has the filtered fields first" {
  indexes = [index_on("genre"), index_on("narrator,genre"), index_on("narrator,author")]
  expect Plan.best(query("genre", [(:narrator, "n")]), indexes)?.layout == indexes[1]

  two_languages = query("genre", [(:language, "en"), (:language, "fr")])
  expect Plan.best(two_languages, [indexes[0], index_on("genre,language")])?.layout
    == index_on("genre,language")
}

test "of two indexes that are equally good, the earlier is used" {
  both = query("genre", [(:narrator, "n"), (:language, "en")])
  indexes = [index_on("language"), index_on("narrator"), index_on("narrator,language")]
  expect Plan.best(both, indexes[..2])?.layout == indexes[0]
  expect Plan.best(both, indexes)?.layout == indexes[2]
}

test "a key that doesn't match says how far to jump" {
  plan = try Plan.of(query("genre", [(:author, "d"), (:author, "b")]), index_on("genre,author"))
  expect plan.jump_from(key_of("g a s n l id")) == key_of("g b")
  expect plan.jump_from(key_of("g b s n l id")) is none
  expect plan.jump_from(key_of("g c s n l id")) == key_of("g d")
  expect plan.jump_from(key_of("g e s n l id")) == keys.past(key_of("g"))
}

test "a key is cut at each level's column" {
  plan = try Plan.of(query("author,genre,series", [(:genre, "g")]), index_on("genre,author"))
  pieces = plan.pieces_of(key_of("g a s n l id"))
  expect pieces == [key_of("g a"), key_of(""), key_of("s"), key_of("n l id")]
  expect [0, 1, 2].map(level => plan.label(level, pieces[level])) == ["a", "g", "s"]
}
