// The `varied` command: its arguments, and what each subcommand calls.
import cli
import io
import json
import ./catalog
import ./index { Index }
import ./store { Store }
import ./titles { Order, Status }

// Keeps a catalog of audiobooks in FOLDER, and searches it for varied results.
data Arguments { folder: cli.File, command: Command }

type Command =
  | create                          // make an empty catalog
  | put(file: cli.File?)            // add or replace titles, from JSON Lines
  | get(id: Text)                   // print a title as JSON, whatever its status
  | mark(status: Status, ids: Ids)  // make titles available, hidden or withdrawn
  | remove(ids: Ids)                // delete titles
  | add_index(fields: Order)        // index the titles by fields such as narrator,author
  | drop_index(fields: Order)       // delete an index
  | info                            // count the titles, and list the indexes
  | verify                          // read the whole catalog, and report any damage

type Ids = List<Text> where it.size > 0

Arguments is cli.Cli { folder as "FOLDER", command as "COMMAND" }

fn run(folder: Path, command: Command) {
  match command {
    :create => catalog.create(folder)
    :put(file) => {
      batch = titles.read_lines(io.reader_or_stdin(file?.path()))
      store.change(folder, (edit db) => catalog.put(edit db, batch))
    }
    :get(id) => {
      var db = store.open_to_read(folder)
      Console.print(json.encode(catalog.get(edit db, id)))
    }
    :mark(status, ids) => store.change(folder, (edit db) => catalog.mark(edit db, ids, status))
    :remove(ids) => store.change(folder, (edit db) => catalog.remove(edit db, ids))
    :add_index(fields) => {
      store.change(folder, (edit db) => catalog.add_index(edit db, Index.starting_with(fields)))
    }
    :drop_index(fields) => {
      store.change(folder, (edit db) => catalog.drop_index(edit db, Index.starting_with(fields)))
    }
    :info => print_info(store.open_to_read(folder))
    :verify => {
      var db = store.open_to_read(folder)
      catalog.verify(edit db)
      Console.print("the catalog is sound")
    }
  }
}

fn print_info(db: Store) {
  Console.print(catalog.title_count(db).with_noun("title", "titles"))
  for layout in catalog.indexes(db) {
    available = catalog.index_tree(db, layout).entry_count()
    Console.print("index {layout}: {available.with_commas()} available")
  }
}

fn main() -> u8 {
  arguments = cli.read<Arguments>("varied") catch e { return cli.report(e) }
  run(arguments.folder.path(), arguments.command) catch e { return io.report(1, "varied: {e}") }

  0
}
