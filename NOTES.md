# Notes

## Open questions about the spec
- **Is "Pie: water 1:2, salt" a long title, or a bad line?** With no comma between its colons, it can't be told from "Soup: the sequel: tofu". So its title is "Pie: water 1", though a cook may see the lost water as a breach of rule 7. README.md says how to write it. The alternative is to refuse every line with two colons outside brackets.
- **Does a space beside a bracket or a comma tell two names apart?** It does, like any other space in a name. Chinese marks are usually typed without one, so "番茄（熟，切丁）" is "番茄(熟,切丁)" but not "番茄 (熟, 切丁)". The alternative is to ignore those spaces.

## Rules that must always hold
1. Every pairing that qualifies is on my poster, inside a grid or as a curve, and never both. No other pairing is.
2. A grid is never less dense than I asked for.
3. An ingredient that I list twice in one recipe counts once.
4. A curve meets the row or the column of its own ingredient, at both ends.
5. Nothing is hidden: no grid or name covers another, and no curve runs through one.
6. Saving a poster never replaces a file of recipes that I gave the command.
7. Every ingredient that I list after a title is counted whole and once, or else the line is refused.
8. My pairings are the same whichever of README.md's commas, colons, brackets and apostrophes I type, with or without closing full stops.

## Other rules
- A grid has the same ingredients down and across, so a pairing fills its cell on both sides of the diagonal.
- A dense group needn't become a grid. An ingredient is drawn once, so the search picks among groups that overlap, and it passes over one that's dense enough only as a whole, such as a ring of four (66%) at the default 60%. Their pairings are then curves.
- A grid has at least three ingredients. A cluster of two is drawn as a curve.
- The search only keeps an ingredient in a cluster if it's paired with the density's share of the others, so grids are usually denser than was asked.
- A threshold that's met exactly is met. The percentage in a grid's corner is rounded down.
- An ingredient with no qualifying pairing isn't drawn. The heading says how many are paired.
- With no qualifying pairing at all, the poster says so, a hint goes to standard error, and the exit code is 0.
- Plurals, synonyms and amounts aren't understood, so "tomato" and "tomatoes" are two ingredients.
- Names are drawn in lower case. Turkish ı and İ count as i, since a capital I could stand for either ı or i.
- A title ends at the line's last colon outside brackets, so a name can only hold a colon or a comma inside them.
- A closing bracket with none open is an ordinary character, as in "1) Pesto: basil, garlic". A title's brackets have to be closed too, but a comment's aren't checked.
- The kinds of comma, colon and bracket also count alike inside a name, so "egg (raw; cold)" is "egg （raw, cold）". A name is drawn with the marks and the apostrophes that it was first typed with.
- Closing full stops go with any spaces among or before them, and aren't drawn. Others stay, as in "st. agur" and "egg (2 oz.)". A name that's left empty is skipped like a stray comma, so a line of just "..." is an error, as one of just "," is.
- Any of Unicode's line breaks ends a recipe, but the line number in an error only counts LF and CR.
- Control characters count as invisible, apart from tabs and line breaks. A name is drawn as it was first typed, but without control characters or direction marks.
- A line with a title and no ingredients is an error. So is one with a comma between two colons, all outside brackets, as in "Pie: flour, filling: apples". Two identical lines are two recipes, and a file that's named twice counts twice.
- Shading and curve width are at their fullest for the top 2% of pairings. A count of 1,000 or more doesn't fit in a cell, and is only in its tooltip.
- No option makes `--out` replace a file that's neither empty nor a poster. A pipe doesn't say where its text came from, so any such file could be the recipes (rule 6).
- The same input and options always give the same poster. Reordering the recipes may change the layout and the choice among equally good clusters, but never the pairings.
