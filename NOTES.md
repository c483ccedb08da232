# Notes

## Open questions

- **Who gets a place when there aren't enough to go round?** SPEC.md doesn't say, and gives titles
  no rank. For now the branch whose name sorts first does, so a search always gives the same answer,
  and favors the start of the alphabet.
- **Are an author's titles that have no series one branch, or one branch each?** For now they're one
  branch, so together they get the share of one series.

## Rules that must always hold

1. No branch gets two more places than a sibling that still has unused matches.
2. I get exactly as many different titles as I asked for whenever that many match, and otherwise
   every title that matches.
3. A hidden or withdrawn title never uses up a place, and nor does one that my filter rules out.
4. A search jumps through the index: its probes grow with the titles that I ask for, and not with
   the titles that match.
5. A change is saved whole or not at all, and once it's reported as saved, neither a crash nor
   another command running at the same time loses it.
6. A damaged file is reported, and never gives me a wrong answer.
