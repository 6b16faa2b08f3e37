# Notes

## Rules that must always hold
1. Every pairing that qualifies is on my poster with its true count, inside a grid or as a curve, and never both. No other pairing is, whichever grids I choose.
2. A grid is never less dense than I asked for, even one that I chose.
3. Every ingredient that I list after a title is counted whole, or else the line is refused. Only `--bare`, `--pantry` and the limits in README.md may shorten a name, join it to another or leave it out. An ingredient always counts once in a recipe, however often and in however many ways the recipe spells it.
4. A curve meets the row or the column of its own ingredient, at both ends.
5. Nothing is hidden: no grid or name covers another, and no curve runs through one.
6. Saving only ever replaces an empty file or an earlier poster, and never an input or a pantry.
7. My pairings don't depend on which of README.md's commas, colons, brackets and apostrophes I type, on closing full stops, on the order of my recipes or my pantry's lines, or on how my pantry is split into files.
8. The list from `--names` shows every spelling in my recipes exactly once, and its ingredients and counts are those behind the poster.
9. A grid that I chose has exactly the ingredients that I named. If it can't, there's no poster.
10. Every filled cell shows its count, in the grids and in the key.

## Other rules

### Options, files and refusals
- If an option other than `--pantry` or `--grid` is given twice, the last counts.
- Only one reason is given for a refusal. Unless it's only found on saving, it comes with no hint or warning, and is the first of these:
  1. A bad option.
  2. A file that's both recipes and a pantry. Only regular files are compared, and standard input only if the recipes come from it.
  3. For each pantry and then each file of recipes, as it's opened: an input that can't be found, an `--out` that's this input or can't be looked at, an input that can't be read, and a bad line, in that order.
  4. An `--out` that mustn't be replaced or can't be written.
  5. A `--grid` that can't be met.
- `--out` is checked by beginning a save and abandoning it, so a folder that can't be written to is found early too. A pipe, a device or a full disk may only fail at the end.
- No option makes `--out` replace a file that's neither empty nor a poster. A pipe doesn't say where its text came from, so any such file could be the recipes (rule 6).

### Lines and names
- A line with a title and no ingredients is an error. So is one with a comma between two colons, all outside brackets, as in "Pie: flour, filling: apples". Two identical lines are two recipes, and a file that's named twice counts twice.
- Any of Unicode's line breaks ends a recipe, but the line number in an error only counts LF and CR.
- A closing bracket with none open is an ordinary character, as in "1) Pesto: basil, garlic". A title's brackets have to be closed too, but a comment's aren't checked.
- The kinds of comma, colon and bracket also count alike inside a name, so "egg (raw; cold)" is "egg （raw, cold）".
- A space beside a bracket or a comma tells two names apart, like any other, so "番茄（熟，切丁）" is "番茄(熟,切丁)" but not "番茄 (熟, 切丁)".
- Closing full stops go with any spaces among or before them, and aren't drawn. Others stay, as in "st. agur" and "egg (2 oz.)". A name that's left empty is skipped like a stray comma, so a line of just "..." is an error, as one of just "," is.
- Control characters count as invisible, apart from tabs and line breaks.
- Turkish ı and İ count as i, since a capital I could stand for either ı or i.
- A name is drawn as it was first typed, with the same marks and apostrophes, but in lower case and without control characters or direction marks. That goes for a shortened name too. A joined plural is drawn as its singular was first typed, and a pantry's ingredient as the pantry first types it.

### `--bare`, `--pantry` and `--names`
- Fillers are compared as names are, so case and invisible characters don't matter. One may end in any number of `.` or `。`.
- The fractions in a number are Unicode's single characters, such as ½ and ⅜, and those typed with its fraction slash, as in 1⁄2. A unit is only joined after its number.
- "clove" is a filler if "garlic" is a word of the name once the asides are gone. A pantry's fillers aren't units, so they take no "s" and no number.
- A plural goes wherever its singular does: on to that one's own singular, to its title in the pantry, or out.
- A pantry's title with a colon outside brackets isn't one name. `-` and `~` are only special as titles, and a word may be both a filler and a name.
- A pantry's ingredient that no recipe uses is in neither the list nor the heading's count.
- The list's counts have no thousands separator, and with no recipes it's empty.

### Grids
- A grid has the same ingredients down and across, so a pairing fills its cell on both sides of the diagonal.
- A threshold that's met exactly is met. The percentage in a grid's corner is rounded down.
- A dense group needn't become a grid, unless it's chosen with `--grid`. An ingredient is drawn once, so the search picks among groups that overlap. The pairings of a group that's passed over are curves, as is a cluster of two.
- The search only keeps an ingredient in a cluster if it's paired with the density's share of the others, so grids are usually denser than was asked. It passes over a group that's dense enough only as a whole, such as a ring of four (66%) at the default 60%.
- A chosen grid only has to be dense enough as a whole. One of its ingredients may have all its pairings outside it, and at `--density 0` it may have no filled cell.
- The search clusters the remaining ingredients by their pairings with each other, as if the chosen ones weren't there.
- In a `--grid`, a colon or a `#` is a part of a name, and a line break is a space. The same grid given twice is refused, since its names are in two grids.
- The order of the names in a `--grid` doesn't matter. The order of the `--grid` options may change the colors and the layout.

### The poster
- The same input and options always give the same poster. Reordering the recipes may change the layout and the choice among equally good clusters.
- An ingredient with no qualifying pairing isn't drawn. The heading says how many are paired.
- With no qualifying pairing at all, the poster says so, a hint goes to standard error, and the exit code is 0.
- Shading and curve width are at their fullest for the top 2% of pairings.
- A count that's too wide for its cell, such as "999k", is set in smaller type. Two of the key's cells may have the same number, once it's rounded.
