import random
import ./titles { Title }

fn outcome_of(titles: [Title]) -> Outcome {
  Outcome { titles, allocations: [], probes: 0, entries_read: 0, nodes_read: 0, index: none }
}

test "each title has its own line, whole and in order, with little padding" (seed: u16) {
  var rng = random.new(seed)
  titles = List.filled_by(1 + rng.below(6), n => {
    sizes = List.filled_by(3, _ => if rng.chance(0.8) { rng.below(250) } else { rng.below(5000) })
    Title {
      id: "t{n}" + "x".repeat(sizes[0]),
      name: "N" + "é".repeat(sizes[1]),
      genre: "g",
      author: "A" + "z".repeat(sizes[2]),
      minutes: n,
      status: :available,
    }
  })

  printed = text(outcome_of(titles))
  lines = printed.lines()
  for at, title in titles {
    expect lines[at].words().list().join(" ") == "{title.id} {title.name} {title.author} {at} min"
    expect not lines[at].contains(" ".repeat(250))
  }

  expect lines[titles.size].is_empty()
}

test "every character of an id is printed, as itself or else as U+FFFD" {
  // Ids of the first size are lined up in the text, and those of the second are too long for that.
  id_chars = each(100, 1000)
  for start in 0..=0x10FFFF by id_chars {
    var id = "", in_ids = "", in_text = ""
    for code in start..start + id_chars {
      char = Char.of(u32(code)) else continue
      shown = if char.is_unsafe_to_print() { '\u{FFFD}' } else { char }
      id.push_char(char)
      in_text.push_char(shown)
      in_ids.push_char(if code is 0x200E | 0x200F | 0x61C { char } else { shown })
    }

    if id.is_empty() { continue }

    title = Title { id, name: "N", genre: "g", author: "A", minutes: 1, status: :available }
    expect ids(outcome_of([title])) == "{in_ids}\n"
    expect text(outcome_of([title])).starts_with("{in_text}  N  A  1 min\n")
  }
}
