# Reviews

## 2027-01-08, at 14e1fec

Three bugs were found. None involves `--feature`, or which titles a search chooses.

### Bugs, worst first

**1. A refused change to a hard-linked copy destroys the original catalog.**

    varied live create
    varied live put sample/titles.jsonl
    cp -al live snap
    echo '{"id":"m01","score":5}' | varied live score
    varied snap remove nosuch
    varied live get m01

The last command should print m01 with a score of 5, as it does before the `remove`. That score was
reported as saved, and the `remove` named another folder and was refused. Instead it exits with 1:
`"live/nodes.0" is damaged, in the part that starts at byte 2550`. The score is lost, and no title
in `live` can be read. The `remove` said only "no title has the id nosuch". The documents neither
promise that such a copy works nor warn against it.

**2. `--ids` can print a withdrawn title's id in place of the one that was chosen.** Put these. The
second id ends in an invisible left-to-right mark, as pasted text may.

    {"id":"m01","name":"Old","genre":"g","author":"a","minutes":1,"status":"withdrawn"}
    {"id":"m01\u200e","name":"New","genre":"g","author":"a","minutes":1,"status":"available"}

`search --ids` should print the second id exactly, or with U+FFFD for the mark, which is the only
change that NOTES.md allows. It prints plain `m01`, and so does the text. So
`varied data remove $(varied data search --ids)` succeeds, and deletes the wrong title. An id that's
just U+200F prints as an empty line.

**3. Scores that rise with length can make a search without `--best` over ten times slower.** Put
these million titles, and run `search --skip 900000`.

    awk 'BEGIN { for (n = 0; n < 1000000; n++) { m = 1 + n * 7919 % 4999
      printf "{\"id\":\"t%d\",\"name\":\"T\",\"genre\":\"G%d\",\"author\":\"A%d\",", n, n % 10, n % 101
      printf "\"minutes\":%d,\"status\":\"available\",\"score\":%d}\n", m, m } }'

It should take about 3.3 s and read 6,552 nodes, as it does if the scores are 0 or random. README.md
says that without `--best` scores play no part, and the ticket for scores added "as fast". It gives
the right titles, but takes 45 s and reads 991,921 nodes. Even `--best` takes only 6 s.
`--skip 20000` takes 1.1 s in place of 0.1 s, and the first page 11 ms in place of 3 ms. With 10
genres, 7 authors, 3 series and 3,000 narrators, and such scores, `--skip 900000` took 108 s.

### For the owner to decide

Each of these was tried. They follow from the rules as written, or from gaps that the documents name.

- **A featured title lifts its branches in later rounds too** (the open question in NOTES.md). In the
  sample, score m01 900 and m06 800. `--genre mystery --best --feature m10` then starts the second
  round with Ben Okoro's m08, which scores 0, ahead of m06.
- **A change between pages can make a member miss a title,** with no warning. In the sample,
  `--genre mystery --feature m11 -n 3` gives m11, m01 and m10. Hide m11, and `--skip 3` never shows m06.
- **A backup with a name such as `nodes.20270108` is deleted** without a word by the next change, if
  it's in the catalog's folder.
- **An older manifest that's copied back hides the changes since,** if there was no compaction in
  between. `verify` calls the catalog sound.
- **A file of nodes that has lost just its last byte can't be used at all.** Only the index was hit,
  but `get` fails, and so does `add-index`, which NOTES.md says repairs a damaged index.
- **`verify` passes a wrong summary.** With the least length in the manifest raised, and its checksum
  made to fit, `--max-minutes 120` found none of the sample's four matches. Chance damage wouldn't
  pass the checksum.
- **The slow searches that the documents name,** with a million titles: a language that no title has
  took 0.6 s, no fitting index 1.6 s, and `--best --min-minutes 2000` 2 s if short titles score best.

### What held

- About 96,000 random searches, half of them featuring a match, among 8,000 random changes, agreed
  with a separate model in their titles, order, trees and use of an index. They had ties, hidden
  titles, odd and long text, the largest counts and lengths, and all the filters.
- In three catalogs of a million titles, twenty short mysteries took 1 to 10 ms with a featured title.
  300 searches without `--feature` gave the same bytes as the build before it, as fast.
- Three writers and two readers at once, with 4,600 changes, 200 kills and 1,500 compactions, lost
  nothing and saw no half of a change.
- Each of 600 flipped bits and shortened files was reported, or left the answer unchanged.
- Missing, empty and repeated values for `--feature`, bad JSON, the catalog from before scores, a
  linked folder, a catalog inside another, and piping the program into itself all behaved. A file
  that's a symbolic link out of the folder is refused.

Power losses and failing disks weren't tried.

## 2027-01-08, second review, at 324eaad

This looked where the review above didn't, and found one more bug. The code hasn't changed since that
review, so its three bugs still stand.

### Bug

**4. If a new catalog takes the folder's name during a change, the change destroys the new catalog,
sometimes without a word.** That happens if a rebuilt catalog goes live during a long `put` or the
nightly `score`. The `until` line waits for the `put` to start writing.

    seq -f '{"id":"t%.0f","name":"T","genre":"g","author":"a","minutes":1,"status":"available"}' 1000000 > big
    varied live create
    varied live put big; varied live put big
    varied next create
    varied next put sample/titles.jsonl
    touch mark; varied live put big &
    until [ live/nodes.0 -nt mark ]; do sleep 0.01; done
    mv live old; mv next live
    wait
    varied live get m01

The `put` should be saved whole in one of the two catalogs, or fail. Either way the last command
should print m01, which was reported as saved and which no command removed (rule 5 in NOTES.md).
Instead the `put` exits with 0 and prints nothing, and `get` says "no title has the id m01". All 16
titles of the new catalog are gone, along with their file. `live` has the old catalog's titles, and
`verify` calls it sound.

Without the third line, the `put` also exits with 0, but neither catalog has its titles. `old` has 0
titles, and `get`, `info` and `verify` say that `"live/nodes.0" is damaged`. A `score` of a million
titles left the same damage.

Both outcomes came on every try, and also where `live` is a symbolic link that's switched by
`ln -sfn next live`. The documents don't warn against either way of switching. Switching under
`flock live` was safe.

### For the owner to decide

- **One damaged byte among the titles can't be mended, and keeps a title on show.** In a new catalog
  of the sample, write X over byte 100 of nodes.0. `mark withdrawn m01`, `remove m01` and putting the
  whole sample again all report damage, while searches go on listing m01. In a larger catalog other
  titles can still be changed, but every compaction fails, with a warning, so the file keeps growing.
- **The index that README.md advises for `--narrator` can lose to an older one.** With a million
  titles, all in English, add the index `language` and then `narrator`. A narrator with one title
  takes 7 nodes and 1 ms. With `--language en` too, the search uses `language`, and takes 8,524 nodes
  and 68 ms, or 150 ms with `--best`. If `narrator` was added first, it's the one that's used.
- **A backup folder named `nodes.20270108` inside the catalog keeps old files from being removed.**
  After 20 compactions, seven old copies of the nodes were left. There is a warning.

### What held

- **Failing disks:** about 2,100 runs of `create`, `put`, `score`, `remove`, `add-index`, `drop-index`,
  `search` and `verify`, in which strace made a system call fail once, fail from then on, or kill the
  program. Each left the catalog as it was before or after, none falsely reported success, and the
  next change left no stray file. The only panics came from failing `fcntl` on the standard streams,
  which no disk does.
- **Text:** every Unicode character went through `put` and came back exactly in `--json`. None broke
  the text. Bug 2 is about just three of them: U+061C, U+200E and U+200F. Authors' names of 5 MB worked.
- **Input:** null, repeated and misspelled fields, Latin-1, UTF-16, half a surrogate pair and deep
  nesting were refused at the right line. Byte-order marks, CR LF, commas in names, ids that look like
  options, closed standard streams and odd folder names behaved, except that `varied new/. create`
  fails if `new` isn't there yet.
- **`--best` in eight catalogs of a million titles,** with one author, 500,000 authors, one author
  with the highest scores, star ratings, few scores, and random or rising ones. The best twenty took
  under 10 ms, and `--skip 900000` at most 22 s and 1.6 GB, with an index or without.
- **Wear:** 20,000 single puts and then 19,990 single removals left a sound catalog of under 2 KB. A
  catalog of 200,000 titles from the build before scores answered just as a new one did, through
  2,000 changes and three compactions.
- **Readers and copies:** 3,000 searches ran without error while a link was switched between two
  catalogs. Of 50 copies by `cp -a` beside a writer, three failed in `cp`, and the rest were sound.

Real power losses, and commands run by other users, weren't tried.
