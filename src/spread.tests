// In these tests each letter is a name, so "ax1" is match 1 in branch x of branch a.
fn address_of(word: Str) -> Address { word.bytes.map(letter => Name { rank: 0, piece: [letter] }) }

fn select(words: [Text], levels: Size, wanted: Size) -> Selection {
  select_from(words.sorted().map(word => address_of(word)), levels, wanted)
}

fn select_from(matches: [Address], levels: Size, wanted: Size) -> Selection {
  var selection = Selection.new(levels, wanted)
  while not selection.is_finished() {
    probe = selection.next_probe()
    selection.record(matches.first_where(address => probe.covers(address)))
  }

  selection
}

fn Selection.words(self) -> List<Text> {
  @chosen.map(address => address.map(name => name.piece.utf8_lossy()).join(""))
}

test "every branch gets a place before any gets a second" {
  expect select(["a1", "a2", "a3", "b1", "b2", "c1"], 1, 4).words() == ["a1", "b1", "c1", "a2"]
}

test "places are spread at every level" {
  selection = select(["ax1", "ax2", "ay1", "bx1", "bx2", "bz1"], 2, 4)
  expect selection.words() == ["ax1", "bx1", "ay1", "bz1"]
}

test "a branch that runs out leaves its places to its siblings" {
  selection = select(["a1", "b1", "b2", "b3", "b4", "c1", "c2", "c3", "c4"], 1, 7)
  expect selection.root.children.map(child => child.places) == [1, 3, 3]
  expect selection.root.children.map(child => child.is_exhausted()) == [true, false, false]
}

test "a lower rank goes first in every round, whatever the keys" {
  var matches = ["b1", "b2", "a1", "a2"].map(word => address_of(word))
  for edit address in matches[..2] { address[0].rank = -1 }
  expect select_from(matches, 1, 4).words() == ["b1", "a1", "b2", "a2"]
}

test "no places take no probes, and no matches take one" {
  expect select(["a1"], 1, 0).probes == 0
  expect select([], 1, 5).probes == 1
}

type Letter = a | b | c

test "a selection is full, even and cheap" (triples: List<[Letter; 3]>, number: u8) {
  words = Set.of(triples.map(triple => triple.map(letter => letter.name).join(""))).keys()
  wanted = Int(number) % (words.size + 2)
  selection = select(words, 2, wanted)
  chosen = selection.words()

  expect chosen.size == min(wanted, words.size) and Set.of(chosen).size == chosen.size
  expect chosen.all(word => words.has(word))
  expect selection.probes <= 3 * chosen.size + 1
  for unused in words.filter(word => not chosen.has(word)) {
    for level in 0..2 {
      places = chosen.count(word => word.starts_with(unused.first_bytes(level + 1)))
      for sibling in Letter.all {
        prefix = "{unused.first_bytes(level)}{sibling.name}"
        expect chosen.count(word => word.starts_with(prefix)) <= places + 1
      }
    }
  }
}
