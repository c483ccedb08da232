// The terms and lemmas behind tree_builder's claims.
part of tree_builder

spec fn row_at(rows: [Row<Link>], height: Int) -> [Link] {
  if 0 <= height < rows.size { rows[height].items } else { [] }
}

// The entries below the rows at this height and above.
spec fn linked(rows: [Row<Link>], height: Int, contents: Contents) -> [Entry] {
  decreases rows.size - height

  if height >= rows.size { return [] }
  linked(rows, height + 1, contents) + nodes.entries_below(row_at(rows, height), contents)
}

spec fn Builder.is_same_below(self, earlier: Builder, height: Int) -> Bool {
  @entries.items == earlier.entries.items
    and every lower in 0..height { row_at(@links, lower) == row_at(earlier.links, lower) }
}

// Whether all that had been added is now below the rows at this height and above.
spec fn Builder.has_moved_up(self, earlier: Builder, height: Int, contents: Contents) -> Bool {
  if earlier.is_sound(contents) {
    @is_sound(contents) and linked(@links, height, contents) == earlier.added(contents)
  }
}

proof fn has_same_rows(a: [Row<Link>], b: [Row<Link>], height: Int) {
  require every higher in height..max(a.size, b.size) { row_at(a, higher) == row_at(b, higher) }
  decreases max(a.size, b.size) - height
  claim every contents: Contents { linked(a, height, contents) == linked(b, height, contents) }

  if height < max(a.size, b.size) { has_same_rows(a, b, height + 1) }
}

proof fn skips_empty_rows(rows: [Row<Link>], height: Size) {
  require every lower in 0..height { row_at(rows, lower).is_empty() }
  decreases height
  claim every contents: Contents { linked(rows, 0, contents) == linked(rows, height, contents) }

  if height > 0 { skips_empty_rows(rows, height - 1) }
}
