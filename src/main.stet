// The `varied` command: its arguments, and what each subcommand calls.
import cli
import io
import json
import ./catalog
import ./index { Index }
import ./nodes { Span }
import ./outcomes { Outcome }
import ./plans { Filter, Query }
import ./report
import ./search
import ./store { Store }
import ./titles { Field, Minutes, NewScore, Order, Status, Title, usual_order }

// A command puts and removes entries only through functions that are proved to keep indexes right.
claim never uses Store.change_tree except [
  catalog.put,
  catalog.rescore,
  catalog.mark,
  catalog.remove,
  catalog.add_index,
]

// Files are changed only through an open folder, since a path may come to name another catalog.
claim never uses files except [
  files.read,
  io.make_folders,
  io.Folder.open_to_edit,
  io.Folder.lock,
  io.Folder.open_to_write,
  io.Folder.create_new,
  io.Folder.save,
  io.Folder.remove,
  io.Folder.sync,
  io.File.lock,
  io.File.write_at,
  io.File.resize,
  io.File.sync,
]

// Answers are printed by a call that fails if they're lost, so that the command fails too.
claim never uses Console except [cli.read, cli.report, io.with_stdout]

// Keeps a catalog of audiobooks in FOLDER, and searches it for varied results.
data Arguments { folder: cli.File, command: Command }

type Command =
  | create                          // make an empty catalog
  | search(Search)                  // find matches that are spread evenly over an order of variety
  | put(file: cli.File?)            // add or replace titles, from JSON Lines
  | score(file: cli.File?)          // change titles' scores, from JSON Lines
  | get(id: Text)                   // print a title as JSON, whatever its status
  | mark(status: Status, ids: Ids)  // make titles available, hidden or withdrawn
  | remove(ids: Ids)                // delete titles
  | add_index(fields: Order)        // index the titles by fields such as narrator,author
  | drop_index(fields: Order)       // delete an index
  | info                            // count the titles, and list the indexes
  | verify                          // read the whole catalog, and report any damage

type Ids = List<Text> where it.size > 0

Arguments is cli.Cli { folder as "FOLDER", command as "COMMAND" }

data Search {
  count: Size = 20,           // how many titles to return
  skip: Size = 0,             // how many titles to pass over first
  best: Bool,                 // put the highest scores first
  feature: Text?,             // put this title first, if it matches
  vary: Order = usual_order,  // the order of variety
  genre: List<Text>,          // only this genre
  author: List<Text>,         // only this author
  series: List<Text>,         // only this series
  narrator: List<Text>,       // only this narrator
  language: List<Text>,       // only this language
  min_minutes: Minutes = 0,   // only titles at least this long
  max_minutes: Minutes?,      // only titles at most this long
  json: Bool,                 // print JSON
  ids: Bool,                  // print only the titles' ids
} where not (json and ids), "--ids can't be used with --json"

Search is cli.Cli {
  count as "-n --count"
  skip as "--skip COUNT"
  feature as "--feature ID"
  vary as "--vary FIELDS"
}

fn Search.query(self) -> Query {
  var values = List<(Field, Text)>()
  for value in @genre { values.push((:genre, value)) }
  for value in @author { values.push((:author, value)) }
  for value in @series { values.push((:series, value)) }
  for value in @narrator { values.push((:narrator, value)) }
  for value in @language { values.push((:language, value)) }

  minutes = Span { low: @min_minutes, high: @max_minutes else Int.max_value() }
  Query {
    filter: Filter { values, minutes },
    skip: @skip,
    count: @count,
    variety: @vary,
    is_best_first: @best,
    featured_id: @feature,
  }
}

fn Search.format(self, outcome: Outcome) -> Text {
  if @json { return json.encode_deep(outcome) + "\n" }
  if @ids { report.ids(outcome) } else { report.text(outcome) }
}

fn run(folder: Path, command: Command) {
  match command {
    :create => catalog.create(folder)
    :search(options) => {
      var db = store.open_to_read(folder)
      print(options.format(search.run(edit db, options.query())))
    }
    :put(file) => {
      batch = titles.read_lines<Title>(io.reader_or_stdin(file?.path()))
      store.change(folder, (edit db) => catalog.put(edit db, batch))
    }
    :score(file) => {
      batch = titles.read_lines<NewScore>(io.reader_or_stdin(file?.path()))
      store.change(folder, (edit db) => catalog.rescore(edit db, batch))
    }
    :get(id) => {
      var db = store.open_to_read(folder)
      print(json.encode(catalog.get(edit db, id)) + "\n")
    }
    :mark(status, ids) => store.change(folder, (edit db) => catalog.mark(edit db, ids, status))
    :remove(ids) => store.change(folder, (edit db) => catalog.remove(edit db, ids))
    :add_index(fields) => {
      store.change(folder, (edit db) => catalog.add_index(edit db, Index.starting_with(fields)))
    }
    :drop_index(fields) => {
      store.change(folder, (edit db) => catalog.drop_index(edit db, Index.starting_with(fields)))
    }
    :info => print_info(store.open_to_read(folder))
    :verify => {
      var db = store.open_to_read(folder)
      catalog.verify(edit db)
      print("the catalog is sound\n")
    }
  }
}

fn print_info(db: Store) {
  print(catalog.title_count(db).with_noun("title", "titles") + "\n")
  for layout in catalog.indexes(db) {
    available = catalog.index_tree(db, layout).entry_count()
    print("index {layout}: {available.with_commas()} available\n")
  }
}

fn print(text: Str) { io.with_stdout(add => add(text)) }

fn main() -> u8 {
  arguments = cli.read<Arguments>("varied") catch e { return cli.report(e) }
  run(arguments.folder.path(), arguments.command) catch e { return io.report(1, "varied: {e}") }

  0
}
