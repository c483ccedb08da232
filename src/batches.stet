// Putting a batch in the order of its keys, when it may have a key more than once.

// Sorts the items by key, and keeps only the last of those that have the same one.
pub fn keep_last_of_each<T: Copy + Equal>(edit items: List<T>, key: fn(T) -> [u8]) {
  claim every j in 0..items.size {
    every i in 0..j { key(items[i]) < key(items[j]) }
  }

  claim every item in old items {
    any kept in items { key(kept) == key(item) }
  }

  claim every kept in items {
    (old items).last_where(item => key(item) == key(kept)) == kept
  }

  // The sort is stable, and dedup keeps the first of each run.
  items.reverse()
  spec reversed = items
  items.sort_by(key)
  proof keeps_first(items, reversed, key)
  proof dedup_keeps_first(items, key)
  proof reverse_swaps_ends(old items, key)
  items.dedup_by(key)
}

// Whether no earlier item has the same key.
spec fn is_first<T: Exact>(items: [T], at: Int, key: fn(T) -> [u8]) -> Bool {
  0 <= at < items.size and every i in 0..at { key(items[i]) != key(items[at]) }
}

proof fn keeps_first<T: Exact>(items: [T], original: [T], key: fn(T) -> [u8]) {
  require keeps_ties(items, original, (a, b) => key(a) < key(b))
  claim every at, item in items {
    if is_first(items, at, key) {
      any i, first in original { is_first(original, i, key) and identical(first, item) }
    }
  }
}

proof fn dedup_keeps_first<T: Exact>(items: [T], key: fn(T) -> [u8]) {
  require every j in 0..items.size {
    every i in 0..j { key(items[i]) <= key(items[j]) }
  }

  decreases items.size

  spec kept = items.deduped_by(key)
  claim every j in 0..kept.size {
    every i in 0..j { key(kept[i]) < key(kept[j]) }
  }

  claim every item in items {
    any other in kept { key(other) == key(item) }
  }

  claim every other in kept {
    any at, item in items { is_first(items, at, key) and identical(item, other) }
  }

  if items.size > 0 { dedup_keeps_first(items[..items.size - 1], key) }
}

proof fn reverse_swaps_ends<T: Exact>(items: [T], key: fn(T) -> [u8]) {
  claim every at, first in items.reversed() {
    if is_first(items.reversed(), at, key) {
      identical(items.last_where(item => key(item) == key(first)), some(first))
    }
  } by {
    prove every i in items.size - at..items.size {
      identical(items[i], items.reversed()[items.size - 1 - i])
    }
  }
}

test "the last item with each key is kept" {
  var words: List<Text> = ["b1", "a1", "b2", "c1", "a2", "b1"]
  keep_last_of_each(edit words, word => word.bytes[..1])
  expect words == ["a2", "b1", "c1"]
}
