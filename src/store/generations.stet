// The files of nodes, `nodes.N`. N is a file's generation, which rises by one with each move.
part of store

const nodes_prefix = "nodes."

fn nodes_name(generation: Int) -> Text { "{nodes_prefix}{generation}" }

fn generations_in(home: Home) -> List<Int> {
  home.folder().list_names().filter_map(name => generation_of(name))
}

fn generation_of(file_name: Str) -> Int? { (try file_name.strip_prefix(nodes_prefix)).to_int() }

// An interrupted `create` leaves only an empty first file, so any other shows there was a manifest.
fn has_used_nodes(home: Home) -> Bool {
  entries = home.folder().list() catch io.Error { reason: :missing, .. } { return false }
  entries.any(entry => {
    generation_of(entry.name) is some(generation) and (generation > 0 or entry.stat.size > 0)
  })
}

fn Store.next_file(self, home: Home) -> NodeFile {
  new_node_file(home, @generation + 1, replacing: home.resolve(nodes_name(@generation)))
}

// The file gets the owner and permissions of the one that it's `replacing`.
fn new_node_file(home: Home, generation: Int, replacing: Str?) -> NodeFile {
  name = nodes_name(generation)
  home.folder().remove(name, durable: false)
  file = home.folder().create_new(name, replacing)
  file.lock()  // Other writers then leave it alone. See `Home.reserve`.
  home.folder().sync()
  NodeFile.new(file, 0)
}

// No compaction gets further than the next number, so any higher one is the user's.
fn Store.remove_next_file(self, home: Home) {
  name = nodes_name(@generation + 1)
  if home.folder().exists(name) { home.folder().remove(name) }
}

// The latest goes first, so that they don't pile up behind one that can't be removed.
fn Store.remove_earlier_files(self, home: Home) {
  for generation in reverse generations_in(home).sorted() {
    if generation < @generation { home.folder().remove(nodes_name(generation)) }
  }
}
