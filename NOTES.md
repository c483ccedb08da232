# Notes

## Open questions

None.

## Rules that must always hold

1. No branch gets two more places than a sibling that still has unused matches. That holds for a
   page alone, and together with the pages before it, whatever the scores or the featured title.
2. I get exactly as many different titles as I asked for whenever that many matches remain after
   those that I skip, and otherwise all that remain.
3. A hidden or withdrawn title never uses up a place, and nor does one that my filter rules out,
   even if it's the featured one.
4. A search jumps through the index: its probes grow with the titles that I skip and ask for, and
   not with the titles that match.
5. A change is saved whole or not at all, and once it's reported as saved, neither a crash nor
   another command running at the same time loses it.
6. A damaged file is reported, and never gives me a wrong answer.
7. With `--best`, no branch gets its first place before a sibling that has a higher-scoring match,
   and no title comes before a higher-scoring match in its own lowest branch. The featured title's
   place is the one exception.
8. While the catalog is unchanged, consecutive pages of any sizes give every match exactly once, so
   long as they feature the same id, or none.
9. A featured title that's shown has the first place of the first page, and appears nowhere else.
10. Without `--feature`, featuring plays no part in a search's answer or its speed.
11. A change never harms another catalog, however folders are switched or copied.

## Other rules

- Titles are listed in the order that they got their places, so any start of the list is even too.
- Siblings take turns in the order of their names. With `--best` they go in the order of their
  highest-scoring matches, and by name in a tie. They keep that order in every round.
- A featured title uses its branch's first turn, at every level. Its branches go first in every
  round, also with `--best`, and their siblings keep their order.
- A title that's hidden, withdrawn or filtered out lifts no branch. Featuring it, or an id that no
  title has, such as `--feature ''`, gives the titles of a search without the option.
- A featured title costs one probe. It's found by its id, so it adds nothing to the counts of the
  index's entries and nodes.
- Within the lowest branch, titles are taken in the order of the index's remaining fields and then
  their ids, after their scores with `--best`. So adding an index may change which are chosen, but
  not any branch's places.
- An author's titles that have no series are one branch, so together they get one series' share.
- A filter that few titles pass may read most of the index.
- A search that no index fits is answered. It reads every title, and says so.
- With an index that fits, the best twenty of all titles, or of short mysteries, come without
  reading every match or visiting every author. But `--best` may read most of the index if
  `--min-minutes`, or a field that's late in the index, rules out the highest scores.
- With a million titles and an index that fits, twenty short mysteries take milliseconds, however
  far down the featured title stood.
- Values are compared and sorted by their exact bytes, so "Mystery" and "mystery" are two genres.
- A field that a title leaves out is empty. It shows as "(none)", and `--series ''` matches it.
- The tree of allocations has only the branches that got a place on the page. One is marked as
  having run out only if the search found that out, by offering it another place, so it has nothing
  for a later page.
- A page's tree lists siblings in the order that they keep in every round. So if a page begins in the
  middle of a round, its first title may not be in its first branch.
- In a search's text, a title whose id, name or author has over 120 characters is printed whole, but
  isn't lined up with the others.
- A search's text and `--ids` replace control characters with U+FFFD. JSON has the exact values.
- `--ids` prints the direction marks U+200E, U+200F and U+061C exactly. The text shows each as U+FFFD
  in an id and in the tree, and leaves it out of a listed title's name and author.
- A search that matches nothing succeeds, even if its least length is above its greatest.
- Hidden and withdrawn titles are treated alike, and either can be made available again.
- `put` replaces a title whole, including its status and its score. If a batch for `put` or `score`
  repeats an id, the last line wins. Blank lines are skipped.
- One bad line or unknown field refuses a whole `put` or `score`, and one unknown id a whole
  `score`, `mark` or `remove`.
- An index has all five fields. Those that aren't named follow in the order genre, author, series,
  narrator, language, so `genre` and `genre,author` name the same index.
- Adding an index that's already there rebuilds it from the titles, which repairs a damaged one.
- Writers wait for each other. A reader never waits, and sees the catalog as it was at one moment.
  But one that's slow may report damage if its catalog was copied by hard links during a change, and
  both are then changed before it ends. Neither is damaged, and running it again works.
- A change goes to the catalog that has the folder's name when its turn comes. If another catalog
  takes that name later, the change is still saved in the first one.
- A copy by hard links is a separate catalog. While its file of nodes has another name, a change
  starts with a compaction, even if it's then refused, and fails if there's no room for one. If the
  file is damaged, it's copied whole instead, so that an index can still be repaired.
- If the manifest is lost and the nodes remain, every command reports damage and changes nothing,
  even `create`. A catalog that never held a title leaves no such trace, and can be created again.
- A change that fails with a disk error may still have been saved, whole.
- A change compacts the file once over half of it is unused. If that fails, the change still
  succeeds, with a warning, and the next one tries again. A compaction needs room for a second copy
  of what's in use.
- Each change first frees the room that a failed or killed one took.
- The catalog's files keep their mode and group through changes and compactions. They keep their
  owner too, unless a different user, other than root, makes the change.
