// A search's outcome as text for a person.
import printf
import unicode
import ./search { Allocation, Outcome }
import ./titles { Order }

pub fn text(outcome: Outcome) -> Text {
  if outcome.titles.is_empty() { return summary(outcome) }

  rows: List<List<Text>> =
    outcome.titles.map(title => { [title.id, title.name, title.author, "{title.minutes} min"] })

  var out = unicode.format_table(rows, [:left, :left, :left, :right]) + "\n"
  add_tree(edit out, outcome.allocations, "")
  out + "\n" + summary(outcome)
}

fn add_tree(edit out: Text, branches: [Allocation], indent: Str) {
  for branch in branches {
    value = if branch.value.is_empty() { "(none)" } else { branch.value[..] }
    out.add("{indent}{branch.field.name} {printf.replace_control_chars(value)}: {branch.places}")
    out.add(if branch.ran_out { ", ran out\n" } else { "\n" })
    add_tree(edit out, branch.branches, indent + "  ")
  }
}

fn summary(outcome: Outcome) -> Text {
  found = outcome.titles.size.with_noun("title", "titles")
  probes = outcome.probes.with_noun("probe", "probes")
  fields = outcome.index
    else return "{found} from {probes}\nread every title, as no index fits this order; see add-index\n"

  entries = outcome.entries_read.with_noun("entry", "entries")
  nodes = outcome.nodes_read.with_noun("node", "nodes")
  "{found} from {probes}\nlanded on {entries} in {nodes} of the index {Order { fields }}\n"
}
