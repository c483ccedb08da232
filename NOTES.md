# Notes

## Open questions

None.

## Rules that must always hold

1. No branch gets two more places than a sibling that still has unused matches. That holds for a
   page alone, and together with the pages before it, whatever the scores or the featured title.
2. I get exactly as many different titles as I asked for whenever that many matches remain after
   those that I skip, and otherwise all that remain.
3. A hidden or withdrawn title never uses up a place, and nor does one that my filter rules out,
   even if it's the featured one.
4. A search jumps through the index: its probes grow with the titles that I skip and ask for, and
   not with the titles that match.
5. A change is saved whole or not at all, and once it's reported as saved, neither a crash nor
   another command running at the same time loses it.
6. A damaged file is reported, and never gives me a wrong answer.
7. With `--best`, no branch gets its first place before a sibling that has a higher-scoring match,
   and no title comes before a higher-scoring match in its own lowest branch. The featured title's
   place is the one exception.
8. While the catalog is unchanged, consecutive pages of any sizes give every match exactly once, so
   long as they feature the same id, or none.
9. A featured title that's shown has the first place of the first page, and appears nowhere else.
10. A change never harms another catalog, however folders are switched or copied.

## Other rules

Searching:

- Titles are listed in the order that they got their places. Siblings keep one order of turns in
  every round, which only matches can affect. A featured title uses its branch's first turn at every
  level, and the other siblings keep their order.
- Within the lowest branch, titles are taken in the order of the index's remaining fields and then
  their ids, after their scores with `--best`. So adding an index may change which are chosen, but
  not any branch's places.
- A field that a title leaves out is empty. It shows as "(none)", and `--series ''` matches it. So an
  author's titles that have no series are one branch, and together get one series' share.
- Values are compared and sorted by their exact bytes, so "Mystery" and "mystery" are two genres.
- A search that matches nothing succeeds, even if its least length is above its greatest.
- A featured title costs one probe, and adds nothing to the counts of entries and nodes.
  `--feature ''` counts as featuring a missing title.
- With an index that fits, the best twenty of all titles, or of short mysteries, come without
  reading every match or visiting every author.

Printing:

- A page's tree lists siblings in the order of their turns, so if a page begins in the middle of a
  round, its first title may not be in its first branch. A branch is marked as having run out only if
  the search found that out, by offering it another place.
- In a search's text, a title whose id, name or author has over 120 characters is printed whole, but
  isn't lined up with the others.
- A search's text and `--ids` replace control characters with U+FFFD. `--ids` prints the direction
  marks U+200E, U+200F and U+061C exactly. The text shows each as U+FFFD in an id and in the tree, and
  leaves it out of a listed title's name and author. JSON has the exact values.

Changing titles and indexes:

- Hidden and withdrawn titles are treated alike, and either can be made available again.
- `put` replaces a title whole, including its status and its score. If a batch for `put` or `score`
  repeats an id, the last line wins. Blank lines are skipped.
- One bad line or unknown field refuses a whole `put` or `score`, and one unknown id a whole
  `score`, `mark` or `remove`.
- An index has all five fields. Those that aren't named follow in the order genre, author, series,
  narrator, language, so `genre` and `genre,author` name the same index.

Files:

- Writers wait for each other. A reader never waits, and sees the catalog as it was at one moment.
- A change that fails with a disk error may still have been saved, whole.
- Each change first frees the room that a failed or killed one took. If the compaction after a change
  fails, the change still succeeds, with a warning, and the next one tries again.
- While a hard link gives the file of nodes another name, a change starts with a compaction, even if
  it's then refused, and fails if there's no room for one. If the file is damaged, it's copied whole
  instead, so that an index can still be repaired.
- If the manifest is lost and the nodes remain, every command reports damage and changes nothing,
  even `create`. A catalog that never held a title leaves no such trace, and can be created again.
- The catalog's files keep their mode and group through changes and compactions. They keep their
  owner too, unless a different user, other than root, makes the change.
