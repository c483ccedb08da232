import random
import ./titles { Title }

test "each title has its own line, whole and in order, with little padding" (seed: u16) {
  var rng = random.new(seed)
  titles = List.filled_by(1 + rng.below(6), n => {
    sizes = List.filled_by(3, _ => if rng.chance(0.8) { rng.below(250) } else { rng.below(5000) })
    Title {
      id: "t{n}" + "x".repeat(sizes[0]),
      name: "N" + "é".repeat(sizes[1]),
      genre: "g",
      author: "A" + "z".repeat(sizes[2]),
      minutes: n,
      status: :available,
    }
  })

  outcome = Outcome {
    titles,
    allocations: [],
    probes: 0,
    entries_read: 0,
    nodes_read: 0,
    index: none,
  }

  printed = text(outcome)
  lines = printed.lines()
  for at, title in titles {
    expect lines[at].words().list().join(" ") == "{title.id} {title.name} {title.author} {at} min"
    expect not lines[at].contains(" ".repeat(250))
  }

  expect lines[titles.size].is_empty()
}
