import random
import ./titles { Title }

fn outcome_of(titles: [Title]) -> Outcome {
  Outcome { titles, allocations: [], probes: 0, entries_read: 0, nodes_read: 0, index: none }
}

test "each title has its own line, whole and in order, with little padding" (seed: u16) {
  var rng = random.new(seed)
  titles = List.filled_by(1 + rng.below(6), n => {
    sizes = List.filled_by(3, _ => if rng.chance(0.8) { rng.below(250) } else { rng.below(5000) })
    Title {
      id: "t{n}" + "x".repeat(sizes[0]),
      name: "N" + "é".repeat(sizes[1]),
      genre: "g",
      author: "A" + "z".repeat(sizes[2]),
      minutes: n,
      status: :available,
    }
  })

  printed = text(outcome_of(titles))
  lines = printed.lines()
  for at, title in titles {
    expect lines[at].words().list().join(" ") == "{title.id} {title.name} {title.author} {at} min"
    expect not lines[at].contains(" ".repeat(250))
  }

  expect lines[titles.size].is_empty()
}

test "every character is printed as itself or as U+FFFD, but for a name's direction marks" {
  // Texts of the first size are lined up in the table, and those of the second are too long.
  size = each(100, 1000)
  for start in 0..=0x10FFFF by size {
    var given = "", in_ids = "", in_text = "", in_name = ""
    for code in start..start + size {
      char = Char.of(u32(code)) else continue
      is_mark = code is 0x200E | 0x200F | 0x61C
      shown = if char.is_unsafe_to_print() { '\u{FFFD}' } else { char }
      given.push_char(char)
      in_text.push_char(shown)
      in_ids.push_char(if is_mark { char } else { shown })
      if not is_mark { in_name.push_char(shown) }
    }

    if given.is_empty() { continue }

    var outcome = outcome_of([
      Title { id: given, name: given, genre: given, author: given, minutes: 1, status: :available },
    ])
    outcome.allocations = [
      Allocation { field: :genre, value: given, places: 1, ran_out: false, branches: [] },
    ]

    expect ids(outcome) == "{in_ids}\n"
    expect text(outcome)
      .starts_with("{in_text}  {in_name}  {in_name}  1 min\n\ngenre {in_text}: 1\n")
  }
}
