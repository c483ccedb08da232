// A search's outcome as text for a person.
import printf
import unicode
import ./search { Allocation, Outcome }
import ./titles { Order, Title }

const max_aligned_chars = 120

pub fn text(outcome: Outcome) -> Text {
  if outcome.titles.is_empty() { return summary(outcome) }

  var out = title_table(outcome.titles) + "\n"
  add_tree(edit out, outcome.allocations, "")
  out + "\n" + summary(outcome)
}

// Scripts pass these ids back to other commands, so direction marks are kept.
pub fn ids(outcome: Outcome) -> Text {
  var out = ""
  for title in outcome.titles {
    for char in title.id.chars {
      is_kept = char is '\u{200E}' | '\u{200F}' | '\u{61C}' or not char.is_unsafe_to_print()
      out.push_char(if is_kept { char } else { '\u{FFFD}' })
    }

    out.add("\n")
  }

  out
}

// A row with a very long cell is laid out by itself, so that the others aren't padded to match.
fn title_table(titles: [Title]) -> Text {
  // A table leaves out direction marks, which would make an id look like another.
  rows: List<List<Text>> = titles.map(title => {
    [printf.replace_control_chars(title.id), title.name, title.author, "{title.minutes} min"]
  })

  aligned = unicode.format_table(rows.filter(row => is_narrow(row)), [:left, :left, :left, :right])
  var aligned_lines = aligned.split('\n'), out = ""
  for row in rows {
    if is_narrow(row) {
      out.add(aligned_lines.next() else panic("a table has a line for each row"))
      out.add("\n")
    } else {
      out.add(unicode.format_table([row], []))
    }
  }

  out
}

fn is_narrow(row: [Text]) -> Bool { row.all(cell => cell.char_count() <= max_aligned_chars) }

fn add_tree(edit out: Text, branches: [Allocation], indent: Str) {
  for branch in branches {
    value = if branch.value.is_empty() { "(none)" } else { branch.value[..] }
    out.add("{indent}{branch.field.name} {printf.replace_control_chars(value)}: {branch.places}")
    out.add(if branch.ran_out { ", ran out\n" } else { "\n" })
    add_tree(edit out, branch.branches, indent + "  ")
  }
}

fn summary(outcome: Outcome) -> Text {
  found = outcome.titles.size.with_noun("title", "titles")
  probes = outcome.probes.with_noun("probe", "probes")
  fields = outcome.index
    else return "{found} from {probes}\nread every title, as no index fits this order; see add-index\n"

  entries = outcome.entries_read.with_noun("entry", "entries")
  nodes = outcome.nodes_read.with_noun("node", "nodes")
  "{found} from {probes}\nlanded on {entries} in {nodes} of the index {Order { fields }}\n"
}
