# Reviews

## 2027-01-08, at 14e1fec

Three bugs were found. None involves `--feature`, or which titles a search chooses.

### Bugs, worst first

**1. A refused change to a hard-linked copy destroys the original catalog.**

    varied live create
    varied live put sample/titles.jsonl
    cp -al live snap
    echo '{"id":"m01","score":5}' | varied live score
    varied snap remove nosuch
    varied live get m01

The last command should print m01 with a score of 5, as it does before the `remove`. That score was
reported as saved, and the `remove` named another folder and was refused. Instead it exits with 1:
`"live/nodes.0" is damaged, in the part that starts at byte 2550`. The score is lost, and no title
in `live` can be read. The `remove` said only "no title has the id nosuch". The documents neither
promise that such a copy works nor warn against it.

**2. `--ids` can print a withdrawn title's id in place of the one that was chosen.** Put these. The
second id ends in an invisible left-to-right mark, as pasted text may.

    {"id":"m01","name":"Old","genre":"g","author":"a","minutes":1,"status":"withdrawn"}
    {"id":"m01\u200e","name":"New","genre":"g","author":"a","minutes":1,"status":"available"}

`search --ids` should print the second id exactly, or with U+FFFD for the mark, which is the only
change that NOTES.md allows. It prints plain `m01`, and so does the text. So
`varied data remove $(varied data search --ids)` succeeds, and deletes the wrong title. An id that's
just U+200F prints as an empty line.

**3. Scores that rise with length can make a search without `--best` over ten times slower.** Put
these million titles, and run `search --skip 900000`.

    awk 'BEGIN { for (n = 0; n < 1000000; n++) { m = 1 + n * 7919 % 4999
      printf "{\"id\":\"t%d\",\"name\":\"T\",\"genre\":\"G%d\",\"author\":\"A%d\",", n, n % 10, n % 101
      printf "\"minutes\":%d,\"status\":\"available\",\"score\":%d}\n", m, m } }'

It should take about 3.3 s and read 6,552 nodes, as it does if the scores are 0 or random. README.md
says that without `--best` scores play no part, and the ticket for scores added "as fast". It gives
the right titles, but takes 45 s and reads 991,921 nodes. Even `--best` takes only 6 s.
`--skip 20000` takes 1.1 s in place of 0.1 s, and the first page 11 ms in place of 3 ms. With 10
genres, 7 authors, 3 series and 3,000 narrators, and such scores, `--skip 900000` took 108 s.

### For the owner to decide

Each of these was tried. They follow from the rules as written, or from gaps that the documents name.

- **A featured title lifts its branches in later rounds too** (the open question in NOTES.md). In the
  sample, score m01 900 and m06 800. `--genre mystery --best --feature m10` then starts the second
  round with Ben Okoro's m08, which scores 0, ahead of m06.
- **A change between pages can make a member miss a title,** with no warning. In the sample,
  `--genre mystery --feature m11 -n 3` gives m11, m01 and m10. Hide m11, and `--skip 3` never shows m06.
- **A backup with a name such as `nodes.20270108` is deleted** without a word by the next change, if
  it's in the catalog's folder.
- **An older manifest that's copied back hides the changes since,** if there was no compaction in
  between. `verify` calls the catalog sound.
- **A file of nodes that has lost just its last byte can't be used at all.** Only the index was hit,
  but `get` fails, and so does `add-index`, which NOTES.md says repairs a damaged index.
- **`verify` passes a wrong summary.** With the least length in the manifest raised, and its checksum
  made to fit, `--max-minutes 120` found none of the sample's four matches. Chance damage wouldn't
  pass the checksum.
- **The slow searches that the documents name,** with a million titles: a language that no title has
  took 0.6 s, no fitting index 1.6 s, and `--best --min-minutes 2000` 2 s if short titles score best.

### What held

- About 96,000 random searches, half of them featuring a match, among 8,000 random changes, agreed
  with a separate model in their titles, order, trees and use of an index. They had ties, hidden
  titles, odd and long text, the largest counts and lengths, and all the filters.
- In three catalogs of a million titles, twenty short mysteries took 1 to 10 ms with a featured title.
  300 searches without `--feature` gave the same bytes as the build before it, as fast.
- Three writers and two readers at once, with 4,600 changes, 200 kills and 1,500 compactions, lost
  nothing and saw no half of a change.
- Each of 600 flipped bits and shortened files was reported, or left the answer unchanged.
- Missing, empty and repeated values for `--feature`, bad JSON, the catalog from before scores, a
  linked folder, a catalog inside another, and piping the program into itself all behaved. A file
  that's a symbolic link out of the folder is refused.

Power losses and failing disks weren't tried.
