# varied

`varied` keeps a catalog of audiobooks in a folder, and searches it for a limited number of titles
that are spread evenly over a hierarchy, such as genre, then author, then series. It finds the
branches by jumping through a compound index, so it doesn't read every match.

    stet build -o tmp/varied
    tmp/varied data create
    tmp/varied data put sample/titles.jsonl
    tmp/varied data search --genre mystery --max-minutes 180 -n 7

```text
m01  The Locked Orangery  Ada Quill   150 min
m10  Last Ferry Out       Ben Okoro   120 min
m11  La clé du phare      Célia Roux  130 min
m06  Crumbs of Evidence   Ada Quill    95 min
m08  Fog on Pier Six      Ben Okoro   170 min
m02  Death at Low Tide    Ada Quill   165 min
m07  Steeped in Lies      Ada Quill   110 min

genre mystery: 7
  author Ada Quill: 4
    series Inspector Moss: 2
    series Tea Room: 2
  author Ben Okoro: 2, ran out
    series (none): 1, ran out
    series Harbor Nights: 1, ran out
  author Célia Roux: 1, ran out
    series (none): 1, ran out

7 titles from 15 probes
landed on 9 entries in 1 node of the index genre,author,series,narrator,language
```

Ada Quill gets four places only because the other two authors ran out.

## Commands

Each is run as `varied FOLDER COMMAND`. It exits with 1 if it fails, and 2 for a wrong command line.

| Command | What it does |
|-|-|
| `create` | Makes an empty catalog, with an index on genre, author and series |
| `search [OPTIONS]` | Prints a selection, its tree of allocations and the number of probes |
| `put [FILE]` | Adds or replaces titles, from JSON Lines in a file or on standard input |
| `get ID` | Prints a title, whatever its status |
| `mark STATUS ID...` | Makes titles `available`, `hidden` or `withdrawn` |
| `remove ID...` | Deletes titles |
| `add-index FIELDS`, `drop-index FIELDS` | Builds or deletes an index, as in `narrator,author` |
| `info` | Counts the titles and lists the indexes |
| `verify` | Reads the whole catalog, and checks each index against the titles |

A title needs an `id`, `name`, `genre`, `author`, `minutes` and `status`, and may have a `series`,
`narrator` and `language`. A search takes these options:

- `-n COUNT`, which is 20 by default.
- `--vary FIELDS`, the order of variety, which is `genre,author,series` by default.
- `--genre`, `--author`, `--series`, `--narrator` and `--language`. Repeat one to allow any of
  several values.
- `--min-minutes` and `--max-minutes`, which include their limits.
- `--json`, for the same answer as one line of JSON.

## How it works

A *probe* asks the index for a branch's first match past the children that are already known. Each
branch gives a place to every child that it can discover, and then its children take turns until
they run out (src/spread.stet). Within a probe, the search jumps past values that the filter rules
out (src/plan.stet) and subtrees whose titles are all too long or too short (src/tree.stet).

An index fits a search if it starts with the order of variety, leaving aside fields that the filter
pins to one value. If none fits, the search reads every title and says so. A rare value in a field
that's late in the index can make one probe take many jumps, which shows in the entries that it
landed on. For both, add an index: `narrator,genre,author,series` suits `--narrator NAME`.

Titles and indexes are copy-on-write B+ trees in one append-only file, with a checksum for each
node. A change takes effect when a small manifest is replaced (src/store.stet).

With a million titles on one test machine, a search for 20 took 2 ms, or 1.2 s with no fitting
index. Loading them took 4 s and 0.8 GB of memory, and asking for all of them 10 s and 1 GB.

## What's proved, and what's tested

Proved for any hierarchy, provided that each probe is answered with the first match that it covers:

- No branch gets two more places than a sibling that still has unused matches.
- A finished selection has exactly the requested number of matches, or else all of them, and none
  twice.
- Choosing k titles over d levels takes at most k × (d + 1) + 1 probes.

It's also proved that no index entry is made for a hidden or withdrawn title, and that a commit
syncs its nodes before it saves its manifest.

The rest is only tested. That includes answering the probes from the index, applying the filter,
removing a title's entry when it's hidden later, and printing the answer. Random changes and
searches are checked against a plain list. Changes are tried with simulated kills, power losses and
failing disks, and beside other commands. Checksums are tested at run time, whenever a node or the
manifest is read from its file.
