# Notes

## Open questions about the spec
None.

## Rules that must always hold
1. Every pairing that qualifies is on my poster, inside a grid or as a curve, and never both. No other pairing is.
2. A grid is never less dense than I asked for, even one that I chose.
3. An ingredient that I list twice in one recipe counts once, however many ways the recipe spells it.
4. A curve meets the row or the column of its own ingredient, at both ends.
5. Nothing is hidden: no grid or name covers another, and no curve runs through one.
6. Saving only ever replaces an empty file or an earlier poster, and never an input or a pantry.
7. Every ingredient that I list after a title is counted whole and once, or else the line is refused. That gives way only to `--bare`, `--pantry` and the limits in README.md.
8. My pairings are the same whichever of README.md's commas, colons, brackets and apostrophes I type, with or without closing full stops.
9. The list from `--names` shows every spelling in my recipes exactly once, and its ingredients and counts are those behind the poster.
10. Reordering my recipes or my pantry's lines never changes my pairings.
11. Without `--bare` or `--pantry`, no name is shortened, joined to another or left out.
12. A grid that I chose has exactly the ingredients that I named. If it can't, there's no poster.
13. Choosing grids never changes my pairings or their counts.
14. Splitting my pantry into several, in any order, never changes my pairings.
15. Every filled cell shows its count, in the grids and in the key.

## Other rules
- A grid has the same ingredients down and across, so a pairing fills its cell on both sides of the diagonal.
- A dense group needn't become a grid, unless it's chosen with `--grid`. An ingredient is drawn once, so the search picks among groups that overlap, and it passes over one that's dense enough only as a whole, such as a ring of four (66%) at the default 60%. Their pairings are then curves.
- A grid has at least three ingredients. A cluster of two is drawn as a curve.
- The search only keeps an ingredient in a cluster if it's paired with the density's share of the others, so grids are usually denser than was asked.
- A threshold that's met exactly is met. The percentage in a grid's corner is rounded down.
- An ingredient with no qualifying pairing isn't drawn. The heading says how many are paired.
- With no qualifying pairing at all, the poster says so, a hint goes to standard error, and the exit code is 0.
- Names are drawn in lower case. Turkish ı and İ count as i, since a capital I could stand for either ı or i.
- A title ends at the line's last colon outside brackets, so a name can only hold a colon or a comma inside them.
- A space beside a bracket or a comma tells two names apart, like any other, so "番茄（熟，切丁）" is "番茄(熟,切丁)" but not "番茄 (熟, 切丁)".
- A closing bracket with none open is an ordinary character, as in "1) Pesto: basil, garlic". A title's brackets have to be closed too, but a comment's aren't checked.
- The kinds of comma, colon and bracket also count alike inside a name, so "egg (raw; cold)" is "egg （raw, cold）". A name is drawn with the marks and the apostrophes that it was first typed with.
- Closing full stops go with any spaces among or before them, and aren't drawn. Others stay, as in "st. agur" and "egg (2 oz.)". A name that's left empty is skipped like a stray comma, so a line of just "..." is an error, as one of just "," is.
- Any of Unicode's line breaks ends a recipe, but the line number in an error only counts LF and CR.
- Control characters count as invisible, apart from tabs and line breaks. A name is drawn as it was first typed, but without control characters or direction marks.
- A line with a title and no ingredients is an error. So is one with a comma between two colons, all outside brackets, as in "Pie: flour, filling: apples". Two identical lines are two recipes, and a file that's named twice counts twice.
- Shading and curve width are at their fullest for the top 2% of pairings.
- A count that's too wide for its cell, such as "999k", is set in smaller type. Two of the key's cells may have the same number, once it's rounded.
- No option makes `--out` replace a file that's neither empty nor a poster. A pipe doesn't say where its text came from, so any such file could be the recipes (rule 6).
- The same input and options always give the same poster. Reordering the recipes may change the layout and the choice among equally good clusters.
- Fillers are compared as names are, so case and invisible characters don't matter. One may end in any number of `.` or `。`.
- The fractions in a number are Unicode's single characters, such as ½ and ⅜, and those typed with its fraction slash, as in 1⁄2. A unit is only joined after its number.
- "pinches" and "bunches" are units of their own. No other unit takes "es", so "tines" stays.
- "clove" is a filler if "garlic" is a word of the name once the asides are gone. A pantry's fillers aren't units, so they take no "s" and no number.
- A plural goes wherever its singular does: on to that one's own singular, to its title in the pantry, or out.
- A shortened name is drawn as it was first typed, and a joined plural as its singular was. A pantry's ingredient is drawn as the pantry first types it.
- A pantry's title with a colon outside brackets isn't one name. `-` and `~` are only special as titles, and a word may be both a filler and a name.
- A pantry's ingredient that no recipe uses is in neither the list nor the heading's count.
- `--pantry` and `--grid` add up. If any other option is given twice, the last counts.
- A file that's both recipes and a pantry is refused before any input is read, so that comes before a bad line. Only regular files are compared, and standard input only if the recipes come from it.
- The list's counts have no thousands separator, and with no recipes it's empty.
- A chosen grid only has to be dense enough as a whole. One of its ingredients may have all its pairings outside it, and at `--density 0` it may have no filled cell.
- The search clusters the remaining ingredients by their pairings with each other, as if the chosen ones weren't there.
- The order of the names in a `--grid` doesn't matter. The order of the `--grid` options may change the colors and the layout.
- In a `--grid`, a colon or a `#` is a part of a name, and a line break is a space. A bracket that's left open is refused. So is the same grid given twice, since its names are in two grids.
- `--out` is checked after the recipes are read, by beginning a save and abandoning it, so a folder that can't be written to is found early too. A pipe, a device or a full disk may only fail at the end. An `--out` that's one of the inputs, or can't be looked at, is refused as the input is opened, before its lines are read.
- The grids are checked after the recipes and `--out`, so a bad line is reported first, and then a bad `--out`. Only one reason is given for a refusal, with no hint or warning.
