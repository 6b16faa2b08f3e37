# Reviews

## 2027-01-08, at 4fefe49 (with `--grid`)
**No bug found.**

### What I tried
- 1,500 made-up posters, read back by their geometry: stars, chains, very long names, and densities from 0 to 100. 438 had chosen grids, and 685 others were rightly refused. I also looked at the sample's poster with the ticket's grid.
- 6,000 lines of odd names (invisible characters, brackets, full stops, ß, İ, emoji), with and without `--bare`, pasting each list from `--names` into `--grid`. Also empty, overlapping and non-UTF-8 requests.
- Amounts, plurals and pantries as cooks write them, and each limit that README.md gives.
- `--out` onto the recipes or the pantry: named, linked, piped in and appended to. A refused `--grid` keeps the earlier poster. Also a file cut short, one named twice, UTF-16, a full disk, and a poster read as recipes.
- A million recipes (5 s), a full grid of 2,000 (10 s, 2.5 GB), a sparse one of 3,614 (15 s), and 11,000 curves (5 s).

### For the owner to decide
None of these breaks a stated rule, but each could hurt a user. The worst is first.
1. **`--out` replaces a drawing that isn't a poster.** With `<svg xmlns="http://www.w3.org/2000/svg"><circle r="4"/></svg>` in logo.svg, `-o logo.svg` replaces it without a word. README.md takes any file that begins with `<svg ` for a poster. Should it keep other drawings?
2. **A second `--pantry` silently cancels the first.** With `tomato: passata` in one and `-: salt` in the other, passata stays passata. NOTES.md says so, but README.md doesn't, and files of recipes and `--grid` do add up. Should two add up, or be refused?
3. **A bad `--out` is only reported once the poster is drawn.** 999 lines of `salt, iN` with `-n 1 --overlap 0` run for 11 s before a missing folder, or a file that isn't a poster, is reported. The work is then lost, and README.md gives 12 minutes for a very crowded poster. Should it be checked first too?
4. **Many grids are slow, with no warning,** since that only counts curves. 5,000 lines of `aN, bN, cN` with `-n 1` take 77 s in silence, and 10,000 separate recipes of nine take about 2½ minutes. Should they warn too?
5. **`--bare` can give a wrong ingredient, by its own rules.** `garlic, 3 cloves` adds the spice "cloves". With `-: pepper` in the pantry, "2 peppers" is left out too. Only `--names` shows either. Should README.md warn of these two?
6. **Square brackets and quotes protect nothing.** `Pie: apples [peeled, cored]` has "apples [peeled" and "cored]", and a spreadsheet's `"basil"` isn't basil. Should they be read, or listed among README.md's limits?

NOTES.md's question is still open: a chosen grid below `--density` is refused, so allowing it lowers the bar for every grid.

The limits that the owner has already settled behave as README.md says: a late colon, `#1 chili`, a wrapped line, "2 pound cakes", and runs of broad letters. Two unlikely kinds of name can't be pasted from `--names` into `--grid`: one with a Greek question mark (U+037E), and one with a second dot (U+0307) on İ.
