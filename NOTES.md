# Notes

## Open questions

- **Who gets a place when there aren't enough to go round?** SPEC.md doesn't say, and gives titles
  no rank. For now the branch whose name sorts first does, so a search always gives the same answer,
  and favors the start of the alphabet.
- **Are an author's titles that have no series one branch, or one branch each?** For now they're one
  branch, so together they get the share of one series.
- **May a filter that few titles pass read most of the index?** SPEC.md only asks not to read every
  match, so for now it may. With a million titles, two searches that found nothing read the whole
  index in one probe: one with both limits on length (70 ms), and one for an unknown language
  (330 ms). The alternative is to record each subtree's lengths and values in its link, which would
  make the index larger and change its format.
- **Should a search be refused if no index fits it?** For now it reads every title, and says so.

## Rules that must always hold

1. No branch gets two more places than a sibling that still has unused matches.
2. I get exactly as many different titles as I asked for whenever that many match, and otherwise
   every title that matches.
3. A hidden or withdrawn title never uses up a place, and nor does one that my filter rules out.
4. A search jumps through the index: its probes grow with the titles that I ask for, and not with
   the titles that match.
5. A change is saved whole or not at all, and once it's reported as saved, neither a crash nor
   another command running at the same time loses it.
6. A damaged file is reported, and never gives me a wrong answer.

## Other rules

- Titles are listed in the order that they got their places, so any start of the list is even too.
- Within the lowest branch, titles are taken in the order of the index's remaining fields and then
  their ids. So adding an index may change which are chosen, but not any branch's places.
- Values are compared and sorted by their exact bytes, so "Mystery" and "mystery" are two genres.
- A field that a title leaves out is empty. It shows as "(none)", and `--series ''` matches it.
- The tree of allocations has only the branches that got a place. One is marked as having run out
  only if the search found that out, by offering it another place.
- In a search's text, a title whose id, name or author has over 120 characters is printed whole, but
  isn't lined up with the others.
- A search's text replaces control characters with U+FFFD. JSON has the exact values.
- A search that matches nothing succeeds, even if its least length is above its greatest.
- Hidden and withdrawn titles are treated alike, and either can be made available again.
- `put` replaces a title whole, including its status. If a batch repeats an id, the last line wins.
- One bad line or unknown field refuses a whole `put`, and one unknown id a whole `mark` or
  `remove`.
- An index has all five fields. Those that aren't named follow in the order genre, author, series,
  narrator, language, so `genre` and `genre,author` name the same index.
- Adding an index that's already there rebuilds it from the titles, which repairs a damaged one.
- Writers wait for each other. A reader never waits, and sees the catalog as it was at one moment.
- If the manifest is lost and the nodes remain, every command reports damage and changes nothing,
  even `create`. A catalog that never held a title leaves no such trace, and can be created again.
- A change that fails with a disk error may still have been saved, whole.
- A change compacts the file once over half of it is unused. If that fails, the change still
  succeeds, with a warning, and the next one tries again. A compaction needs room for a second copy
  of what's in use.
- Each change first frees the room that a failed or killed one took. That removes any other file in
  the folder that's named `nodes.` and a number.
- The catalog's files keep their mode and group through changes and compactions. They keep their
  owner too, unless a different user, other than root, makes the change.
