# varied

`varied` is a command that keeps a catalog of audiobooks in a folder, and searches it for varied
results. A member who asks for twenty short mysteries shouldn't get twenty by one author. So a search
spreads its places evenly over an *order of variety*, such as genre, then author, then series. It
finds each genre, author and series by jumping through an index, so it needn't read every match.

## A first search

From the top of this project, build the program, load the sample and ask for seven short mysteries:

    stet build -o tmp/varied
    tmp/varied data create
    tmp/varied data put sample/titles.jsonl
    tmp/varied data search --genre mystery --max-minutes 180 -n 7

```text
m01  The Locked Orangery  Ada Quill   150 min
m10  Last Ferry Out       Ben Okoro   120 min
m11  La clé du phare      Célia Roux  130 min
m06  Crumbs of Evidence   Ada Quill    95 min
m08  Fog on Pier Six      Ben Okoro   170 min
m02  Death at Low Tide    Ada Quill   165 min
m07  Steeped in Lies      Ada Quill   110 min

genre mystery: 7
  author Ada Quill: 4
    series Inspector Moss: 2
    series Tea Room: 2
  author Ben Okoro: 2, ran out
    series (none): 1, ran out
    series Harbor Nights: 1, ran out
  author Célia Roux: 1, ran out
    series (none): 1, ran out

7 titles from 15 probes
landed on 9 entries in 1 node of the index genre,author,series,narrator,language
```

The answer lists the titles, and then the *tree of allocations*, which shows how many places each
*branch* got. Ada Quill gets four only because the other two authors ran out. The last two lines say
what the search cost: how many *probes*, or questions, it put to the index, how many of the index's
entries it landed on, and how many *nodes*, or blocks of the catalog's file, it read.

## Titles

The command `put` reads JSON Lines, with one title on each line:

```json
{"id":"m20","name":"Low Water","genre":"mystery","author":"Ben Okoro","minutes":140,"status":"available"}
```

A title needs those six fields, and may also have a `series`, `narrator`, `language` and `score`. Its
status is `available`, `hidden` or `withdrawn`, and a search finds only available titles. A score is a
whole number from 0, its default, to 1,000,000,000, and higher is better.

## Commands

Each is run as `varied FOLDER COMMAND`. It exits with 1 if it fails, and 2 for a wrong command line.

| Command | What it does |
|-|-|
| `create` | Makes an empty catalog, with an index on genre, author and series |
| `search [OPTIONS]` | Prints a selection, its tree of allocations and the number of probes |
| `put [FILE]` | Adds or replaces titles, from JSON Lines in a file or on standard input |
| `score [FILE]` | Changes only scores, from JSON Lines such as `{"id":"m01","score":870}` |
| `get ID` | Prints a title, whatever its status |
| `mark STATUS ID...` | Makes titles `available`, `hidden` or `withdrawn` |
| `remove ID...` | Deletes titles |
| `add-index FIELDS`, `drop-index FIELDS` | Builds or deletes an index, as in `narrator,author` |
| `info` | Counts the titles and lists the indexes |
| `verify` | Reads the whole catalog, and checks each index against the titles |

A search takes these options:

- `-n COUNT` says how many titles to show, which is 20 by default.
- `--vary FIELDS` sets the order of variety, which is `genre,author,series` by default.
- `--genre`, `--author`, `--series`, `--narrator` and `--language` each allow only the value that's
  given. Repeat one to allow any of several values.
- `--min-minutes` and `--max-minutes` limit the length, and include their limits.
- `--skip COUNT` gives a later page, so `--skip 20 -n 20` has titles 21 to 40 of `-n 40`. The tree and
  the count of titles cover only the page, and the probes include those for skipped titles.
- `--best` puts the highest scores first, and is just as varied. Sibling branches take their turns in
  the order of their highest-scoring matches, and by name in a tie. Without it, they go by name, and
  scores play no part.
- `--feature ID` gives that title the first place, whatever its score. It counts toward `-n` and
  `--skip`, so give the same id with each page. Its branches then have the first turn in every round,
  which keeps each page even. If the title is missing, hidden, withdrawn or filtered out, the option
  changes nothing. If the option is repeated, the last counts.
- `--json` prints the same answer as one line of JSON, and `--ids` prints only the ids, one to a line.

## Looking after a catalog

**Indexes.** An index *fits* a search if it starts with the order of variety, leaving aside fields
that the filter pins to one value. If none fits, the search reads every title and says so. Add an
index for each order or filter that's often used: `narrator,genre,author,series` suits
`--narrator NAME`. Adding an index that's already there rebuilds it from the titles.

**Files.** The folder has a *file of nodes*, such as `nodes.0`, which holds the titles and indexes,
and a small `manifest`, which says what's current. A change adds nodes to the end of the file. Once
over half of it is unused, the change copies the rest to a file with the next number, and removes the
old one. That's a *compaction*, and it needs room for a second copy of what's in use.

**Backups.** To back up a catalog, copy its whole folder. Even a copy made by `cp -al` is a separate
catalog, though the first change to either may take the time and room of a compaction. A change may
remove anything in the folder that's named `nodes.` and a number, up to one above the number in use.
It leaves higher numbers alone, such as a backup named `nodes.20270108`.

**Switching.** A rebuilt catalog can be switched in at any time, by `mv` or by a symbolic link. A
change that's already writing stays in the old catalog, and one that's waiting its turn goes to the
new one.

## Limits

These limits can affect your answers or your data:

- A change between pages can make a member miss a title.
- A damaged index can be rebuilt by `add-index`. Damaged titles or a shortened file of nodes can't be
  repaired, so keep a copy. A damaged title can't be withdrawn, and searches may still list it.
- An older manifest that's copied back can hide later changes, while `verify` says that the catalog
  is sound.
- A folder with something in it, named as the next file of nodes, blocks compaction. It also blocks
  changes while the catalog shares its file with a copy.
- A slow reader may report damage if its catalog was copied by hard links during a change, and both
  are then changed before it ends. Neither is damaged, and running it again works.
- The text and `--ids` can print two different ids alike. `--json` has the exact ones.
- A catalog from before scores works as it is. Once this build has changed it, a build from before
  scores takes it for a damaged one.

These can make a search slow:

- A filter that few titles pass may read most of the index. That happens with a rare value in a field
  that's late in the index, which another index can mend, and when few titles lie between
  `--min-minutes` and `--max-minutes`.
- `--best` may read most of the index if `--min-minutes`, or a field that's late in the index, rules
  out the titles that score highest.
- With the indexes `language` and then `narrator`, a search by both uses `language`. Adding
  `narrator,language` mends that.
- A page costs as much as all the pages up to it.

These times are all from one machine and one catalog of a million titles:

| Job | Time | Memory |
|-|-|-|
| Find 20 titles, plainly or with `--best` or `--feature` | under 10 ms | under 20 MB |
| Find 20 titles when no index fits | 1 s | 0.2 GB |
| Find the best 20 when no index fits | 1.4 s | 0.5 GB |
| Find the last page with `--best` | 8 s | 1 GB |
| List every title | 16 s | 0.8 GB |
| Load every title | 2.3 s | 0.8 GB |
| Change every score | 4.3 s | 1.1 GB |

## What's proved, and what's tested

In short, it's proved that a search chooses the right titles and that a change keeps the indexes
right. Reading input, printing answers and surviving crashes are only tested.

Call a catalog *sound* if its trees are in order, their summaries of lengths and scores are right,
and each index has an entry for every available title and for no other.

**Proved of a change** (src/catalog.stet):

- A new catalog is sound, and stays so through `put`, `score`, `mark`, `remove`, `add-index`,
  `drop-index` and compaction. So a title that's hidden, withdrawn, replaced or removed leaves no old
  entry in any index.
- `put`, `score`, `mark` and `remove` change the titles that they're given, as asked, and no others.
  `add-index`, `drop-index` and compaction change no title.
- `add-index` adds just its own index, and `drop-index` drops just its own. No other change adds or
  drops one.
- A commit syncs its nodes before it saves its manifest.
- Files are written and removed only through an open folder or file, and never by a path
  (src/main.stet).

**Proved of a search** of a sound catalog, with any index or with none (src/rules.stet and
src/pages.stet). Its *list* is the titles that it skips, and then its page.

- The list has only available titles that match the filter, and none twice. It has as many as were
  to be skipped and shown, or else every match.
- No branch gets two more places than a sibling that still has unused matches, in the whole list, in
  any start of it, or on the page alone.
- A featured title that's available and matches the filter has the first place of the first page, and
  appears nowhere else. Featuring a title that's missing, hidden, withdrawn or filtered out gives the
  titles that the same index gives without `--feature`.
- Siblings keep one order in every round. The featured title's branch is first, and the rest follow
  in the index's order. With `--best`, the rest go by their highest-scoring matches, and the index's
  order settles ties.
- With `--best`, no branch gets its first place before a sibling that has a higher-scoring match,
  and no title comes before a higher-scoring match in its own lowest branch. The featured title's
  place is the one exception.
- Consecutive pages of any sizes give every match exactly once, so long as the catalog, the index
  that's used and every option but `--skip` and `-n` stay the same.
- The tree of allocations has just the branches of the page's titles, each with its value and its
  places on the page. A branch that's marked as having run out has no match for a later page.

**Proved of the counts that a search reports,** for a list of k titles over d levels of variety:

- It takes at most k × (d + 1) + 1 probes.
- Without `--best`, if it filters by nothing but length, it lands on just k entries, or at most k
  with `--feature`.
- Without `--best`, if an index fits and the length has one limit at most, it reads at most
  2 × (probes + entries) nodes in all for each level of that index's tree. With `--feature`, each
  probe counts twice.

These aren't limits on time. The counts of probes and entries leave out reading every title when no
index fits, and those of entries and nodes leave out looking up the featured id. A long list may
read the same nodes many times, and so read far more than the whole index.

**Where the proofs stop:**

- They assume that a place in the file always gives back the node that was put there, and that a
  command starts from the trees that the last one committed. Writing and reading nodes and the
  manifest is only tested, and so is copying a damaged file that another catalog shares.
- They're about commands that succeed. That a valid command does succeed is only tested.
- They begin after the command line and the JSON Lines have been read, and end before the answer is
  printed.

**Only tested:**

- That keys sort as names do, that the tree lists siblings in the order of their turns, and that
  every index gives a branch the same places. Random changes and searches are compared with a plain
  list.
- That `--best` reads little of the index, with no filter or for one genre's short titles. That's
  tried with scores that are equal, that favor one author and that rise with length.
- That without `--best`, scores don't change how many nodes a search reads from an index.
- That a search without `--feature` answers as it did before that option came.
- That without `--best`, a search with a filter on a field lands at most once on each run of entries
  that it rules out, that trees stay shallow, and that the counts of entries and nodes are right.
  Nothing limits the nodes that are read for a length with both limits.
- That a change is saved whole and isn't lost. Changes are tried with simulated kills, power losses
  and failing disks, and beside other commands.
- That a change harms no other catalog. Folders are switched, and copied by hard links, before each
  of a change's file operations.
- That damage is reported, which is tried with changed bytes, short files and lost files.
- That the room which an interrupted change took is freed, that backups with higher numbers are left
  alone, that files keep their permissions, and that a catalog from an earlier build can still be
  used.
- How each character of an id, a name or a branch is printed.
- That a search uses an index whenever one fits, which one it picks, and that each page picks the
  same one.
- What `get`, `info` and `verify` say. `verify` compares entries, and doesn't check the summaries by
  which a search skips subtrees.

**Checked at run time,** so that the command stops if one is wrong:

- The checksum of each node and of the manifest, whenever one is read from its file.
- That each probe's answer is in the branch that was asked for, and past the children that are
  already known. The proof that no title is listed twice relies on this check.
- That an index's name reads back as its fields.

## How it works

To read the code, start with src/rules.stet, which states what a search has to return, and then
src/search.stet, which has the loop.

A probe asks the index for a branch's first match past the children that are already known. Each
branch gives a place to every child that it can discover, and then its children take turns until
they run out (src/spread.stet). Their ranks set the order of those turns (src/ranks.stet). To answer
a probe (src/probers.stet), the search jumps past values that the filter rules out (src/plans.stet)
and subtrees whose titles are all too long or too short (src/tree.stet).

With `--best`, a probe asks for the best match outside the known children. Each link in an index
limits its subtree's scores up to any length (src/peaks.stet), and the search opens the subtree that
may score highest (src/best_first.stet).

A featured title is looked up by its id, which answers the first probe (src/feature.stet). Later
probes find its branches' siblings on each side of them, so it doesn't matter how far down it stood.

Titles and indexes are copy-on-write B+ trees in one append-only file, with a checksum for each
node. A change takes effect when the manifest is replaced (src/store.stet). A command holds its
folder open, and writes only to a file that no other catalog shares (src/home.stet).

A module's tests are beside it. Those in src/commands/ run whole commands on a simulated machine, and
the scripts in test/ run the built program. To check everything, run `stet prove --thorough` and then
`stet test --thorough --scripts`.
