// A search's outcome as text for a person.
import unicode
import ./outcomes { Allocation, Outcome }
import ./printable { printable }
import ./titles { Order, Title }

const max_aligned_chars = 120

pub fn text(outcome: Outcome) -> Text {
  if outcome.titles.is_empty() { return summary(outcome) }

  var out = title_table(outcome.titles) + "\n"
  add_tree(edit out, outcome.allocations, "")
  out + "\n" + summary(outcome)
}

pub fn ids(outcome: Outcome) -> Text {
  var out = ""
  for title in outcome.titles {
    out.add(printable(title.id, marks: :kept))
    out.add("\n")
  }

  out
}

// A row with a very long cell is laid out by itself, so that the others aren't padded to match.
fn title_table(titles: [Title]) -> Text {
  narrow_rows = titles.filter_map(title => if is_narrow(title) { row_of(title) } else { none })
  aligned = unicode.format_table(narrow_rows, [:left, :left, :left, :right])
  var aligned_lines = aligned.split('\n'), out = ""
  for title in titles {
    if is_narrow(title) {
      out.add(aligned_lines.next() else panic("a table has a line for each row"))
      out.add("\n")
    } else {
      out.add(unicode.format_table([row_of(title)], []))
    }
  }

  out
}

fn row_of(title: Title) -> List<Text> {
  [
    printable(title.id, marks: :replaced),
    printable(title.name, marks: :left_out),
    printable(title.author, marks: :left_out),
    "{title.minutes} min",
  ]
}

fn is_narrow(title: Title) -> Bool {
  cells = [title.id[..], title.name[..], title.author[..]]
  cells.all(cell => cell.char_count() <= max_aligned_chars)
}

fn add_tree(edit out: Text, branches: [Allocation], indent: Str) {
  for branch in branches {
    value = if branch.value.is_empty() { "(none)" } else { branch.value[..] }
    out.add("{indent}{branch.field.name} {printable(value, marks: :replaced)}: {branch.places}")
    out.add(if branch.ran_out { ", ran out\n" } else { "\n" })
    add_tree(edit out, branch.branches, indent + "  ")
  }
}

fn summary(outcome: Outcome) -> Text {
  found = outcome.titles.size.with_noun("title", "titles")
  probes = outcome.probes.with_noun("probe", "probes")
  fields = outcome.index
    else return "{found} from {probes}\nread every title, as no index fits this order; see add-index\n"

  entries = outcome.entries_read.with_noun("entry", "entries")
  nodes = outcome.nodes_read.with_noun("node", "nodes")
  "{found} from {probes}\nlanded on {entries} in {nodes} of the index {Order { fields }}\n"
}
