# Reviews

## 2027-01-08, at 4fefe49 (with `--grid`)
**No bug found.**

### What I tried
- 1,500 made-up posters, read back by their geometry: stars, chains, very long names, and densities from 0 to 100. 438 had chosen grids, and 685 others were rightly refused. I also looked at the sample's poster with the ticket's grid.
- 6,000 lines of odd names (invisible characters, brackets, full stops, ß, İ, emoji), with and without `--bare`, pasting each list from `--names` into `--grid`. Also empty, overlapping and non-UTF-8 requests.
- Amounts, plurals and pantries as cooks write them, and each limit that README.md gives.
- `--out` onto the recipes or the pantry: named, linked, piped in and appended to. A refused `--grid` keeps the earlier poster. Also a file cut short, one named twice, UTF-16, a full disk, and a poster read as recipes.
- A million recipes (5 s), a full grid of 2,000 (10 s, 2.5 GB), a sparse one of 3,614 (15 s), and 11,000 curves (5 s).

### For the owner to decide
None of these breaks a stated rule, but each could hurt a user. The worst is first.
1. **`--out` replaces a drawing that isn't a poster.** With `<svg xmlns="http://www.w3.org/2000/svg"><circle r="4"/></svg>` in logo.svg, `-o logo.svg` replaces it without a word. README.md takes any file that begins with `<svg ` for a poster. Should it keep other drawings?
2. **A second `--pantry` silently cancels the first.** With `tomato: passata` in one and `-: salt` in the other, passata stays passata. NOTES.md says so, but README.md doesn't, and files of recipes and `--grid` do add up. Should two add up, or be refused?
3. **A bad `--out` is only reported once the poster is drawn.** 999 lines of `salt, iN` with `-n 1 --overlap 0` run for 11 s before a missing folder, or a file that isn't a poster, is reported. The work is then lost, and README.md gives 12 minutes for a very crowded poster. Should it be checked first too?
4. **Many grids are slow, with no warning,** since that only counts curves. 5,000 lines of `aN, bN, cN` with `-n 1` take 77 s in silence, and 10,000 separate recipes of nine take about 2½ minutes. Should they warn too?
5. **`--bare` can give a wrong ingredient, by its own rules.** `garlic, 3 cloves` adds the spice "cloves". With `-: pepper` in the pantry, "2 peppers" is left out too. Only `--names` shows either. Should README.md warn of these two?
6. **Square brackets and quotes protect nothing.** `Pie: apples [peeled, cored]` has "apples [peeled" and "cored]", and a spreadsheet's `"basil"` isn't basil. Should they be read, or listed among README.md's limits?

NOTES.md's question is still open: a chosen grid below `--density` is refused, so allowing it lowers the bar for every grid.

The limits that the owner has already settled behave as README.md says: a late colon, `#1 chili`, a wrapped line, "2 pound cakes", and runs of broad letters. Two unlikely kinds of name can't be pasted from `--names` into `--grid`: one with a Greek question mark (U+037E), and one with a second dot (U+0307) on İ.

## 2027-01-08, at b2c34d4 (the same code, looking where the first review didn't)
**No bug found.**

### What I tried
- Every character of Unicode 14, apart from line breaks, opening brackets, colons and most private ones, in 13 places in a name: plain, and with `--bare` and a pantry. No name came out empty or was listed twice. With them in names and in `--title`, the SVG is still well formed.
- The search, on 1,000 made-up sets of pairings. It found exactly the planted clusters in all 500 that had them, kept no weakly paired row, and left no triangle of tags. In 927 with a `--grid`, the order of its names changed nothing, and the other grids were those found without its ingredients.
- Pointing at every cell and curve of five posters in Chromium, with up to 604 curves. Each can show its own count. I also looked at Hebrew and Arabic names.
- About 40 odd command lines, such as `-`, empty values, `60%`, the largest `-n`, and an unquoted `--grid`.
- Saving: 40 runs onto one poster at once, an interrupt, a limit on file size, recipes put at `--out` during the drawing, a dangling link, a named pipe, a private poster, and closed or full standard streams. No recipes or earlier poster were lost.
- Collections with a few staples and many rare ingredients, of 300 to 200,000 recipes. With 80,000 curves the warning comes within a second, and with 2½ million in about a minute. I stopped those runs at the warning.

### For the owner to decide
These are in addition to the six above, which are still open, as is NOTES.md's question. None breaks a stated rule. The worst is first.

7. **With `--bare`, one misspelling can take a whole plural, and lose its pairings.** The first three lines below pair tomato with basil. Add the fourth, and no pair qualifies, since every "tomatoes" now joins "tomatoe". That's README.md's order, "s" before "es". Naming `tomato` in the pantry doesn't help, but `tomato: tomatoe` does. Should a plural prefer the pantry's singular, or the commoner one?

       Sauce: 3 tomatoes, basil
       Sauce: 2 tomatoes, basil
       Salad: 1 tomato, basil
       Soup: 1 tomatoe, leek

8. **The pantry is counted as recipes too, if a wildcard takes it in.** `tmp/main examples/*.txt --pantry examples/pantry.txt` says "97 recipes" where there are 93, and adds to the counts of tomato and 5 spice, with no warning. Should a file that's given as both be refused?
9. **`--bare` joins pantry names that differ only in their brackets.** With `pepper (black), pepper (red)` in the pantry, "1 tsp pepper (black)" and "1 pepper (red)" are both "pepper". NOTES.md says so, but README.md says that a pantry's name is never shortened, and gives only the limit on plurals. Should it give this one too?
10. **A mistyped `-:` makes an ingredient.** With the dash of a word processor, `–: salt, water` doesn't leave those out, but merges them into an ingredient called "–". Should other dashes count as `-`?
11. **Curves can run along each other, well short of the warning.** On the sample with `-n 1 --overlap 0` (260 curves), those from tomato, basil and parmesan to eggplant share one track for most of their way, among others. On paper, it's hard to tell which end goes with which. README.md only says that curves may cross. Should it say this too?
12. **One huge grid is slow, with no warning,** like the many grids of 4. With `--overlap 0 -d 0`, 40,000 made-up recipes took 76 s in silence, for a grid of 4,409 rows on a page 97,000 pixels wide.
13. **Right-to-left text is set as if in an English line.** "2 ביצים" has its number at the wrong end, and so does a Hebrew title's question mark. Names of letters alone are right. Should each text take its own direction?
14. **The key has no scale when the counts are 1,000 or more.** With 1,500 lines of `a, b, c` and 1,200 of `c, d`, its three sample cells have neither a number nor a tooltip. The grid's cells are blank too, as NOTES.md says, so a printed poster has no counts.

## 2027-01-08, the owner's answers
All fourteen are settled. 1, 2, 3, 8 and 14 are mended, and the rest are among README.md's limits. A chosen grid still has to meet `--density`.
