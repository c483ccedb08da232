// The `varied` command: its arguments, and what each subcommand calls.
import cli
import io
import json
import ./catalog
import ./store
import ./titles { Status }

// Keeps a catalog of audiobooks in FOLDER, and searches it for varied results.
data Arguments { folder: cli.File, command: Command }

type Command =
  | create                          // make an empty catalog
  | put(file: cli.File?)            // add or replace titles, from JSON Lines
  | get(id: Text)                   // print a title as JSON, whatever its status
  | mark(status: Status, ids: Ids)  // make titles available, hidden or withdrawn
  | remove(ids: Ids)                // delete titles

type Ids = List<Text> where it.size > 0

Arguments is cli.Cli { folder as "FOLDER", command as "COMMAND" }

fn run(folder: Path, command: Command) {
  match command {
    :create => catalog.create(folder)
    :put(file) => {
      batch = titles.read_lines(io.reader_or_stdin(file?.path()))
      store.change(folder, (edit db) => catalog.put(edit db, batch))
    }
    :get(id) => {
      var db = store.open_to_read(folder)
      Console.print(json.encode(catalog.get(edit db, id)))
    }
    :mark(status, ids) => store.change(folder, (edit db) => catalog.mark(edit db, ids, status))
    :remove(ids) => store.change(folder, (edit db) => catalog.remove(edit db, ids))
  }
}

fn main() -> u8 {
  arguments = cli.read<Arguments>("varied") catch e { return cli.report(e) }
  run(arguments.folder.path(), arguments.command) catch e { return io.report(1, "varied: {e}") }

  0
}
