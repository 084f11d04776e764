# Reviews

## 2027-01-09, at 70bae9e

I drove the built page in Chromium, in a window of 1400 by 813 unless another size is given.

These went as they should:

- 80 random matrices with dependents, ranges, unknowns and n/a, against a separate model that tries
  every insect. That covered both lists of pairs, the candidates, and every route of 342 numbered
  keys, one for each choice of "Start with".
- "Start with" on each of the sample's features, and through Undo, a reload and printing, and a
  second tab that renames its feature or gives it a parent.
- Measurements at 0, 0.001 and 999999.999, and cuts between them.
- Files with odd names, formulas, other separators or an unclosed quote, and downloads that were
  opened again. Copying, clearing and pasting the whole grid, also a paste of 500 by 100.
- Replacing the matrix and undoing that, full storage, and a chain of 100 dependents.

### Bugs, worst first

**1. On Identify, Enter records a value that wasn't typed, and can name the wrong group.**

- Open a file whose lines are `Group,Segments`, `Ants,12`, `Wasps,13` and `Midges,15`. On Identify,
  type `3` for Segments and press Enter. It should be refused, as Tab refuses it with "Segments has
  no value “3”", since 3 is neither a value nor the start of one. The page highlights 13 in its list,
  records 13, and says "Only one group fits: Wasps".
- Open `Group,Eyes`, `Ants,hairy` and `Wasps,not hairy`. Type `hairy` and press Enter, which leaves
  the Ants. Do the same again. Nothing should change, as with Tab, since README.md says that a trait
  that's typed in full is recorded as just that. The page adds "not hairy" to the specimen, and says
  "2 groups still fit". Typing `long` twice likewise adds "longer".

**2. A decimal that's typed in a cell is saved as another number.** Open `Group,Length`, `Ants,2.55`,
`Wasps,4` and `Midges,?`, which has no unit. Type `2.5` for the Midges' Length and press Enter. The
cell should have the new value 2.5, as it does if 2.5 is pasted. It's a whole answer, just as a typed
1 isn't taken for 12. The page saves 2.55 with no message, and lists Ants and Midges as look-alikes.
If the column has both 2.55 and 2.56, it refuses 2.5 with "Type a little more".

**3. A column with many values pushes the whole grid off the screen.** Open a file that has
`Group,Length,Tail` and then `G1,1.25,short`, `G2,2.25,short` and so on to G300. The grid should show,
since README.md allows 500 groups and a column of lengths with no unit. The buttons for Length's
values fill the panel, and the grid's height is 0, even after a reload. No cell or heading can be
clicked, so the mouse can't reach the dialog that gives Length a unit. The only way back that I found
is to Tab to the unseen grid and press the right arrow. With 200 groups the grid is 122 pixels high.
On a phone of 390 by 800 it's 37 with 60 groups, and gone with 80.

**4. The key of a large matrix that's mostly unknown freezes the page for a minute.** Open 500 groups
by 100 features, in which each cell is `?` nine times in ten, and otherwise one of 12 values at
random. Click Key. It should take seconds: README.md gives nine for 12 values at this size, and with
no unknowns I measured 1. It took 60 and 67 seconds in two runs, and changing "Start with" took 58
and 53 more. With 97% unknown, that change took 80. With 2 to 8 values and 70% unknown, the key took
17 seconds and the change 25.

### For the owner to decide

Each of these follows README.md or the claims, but could hurt a curator.

- **A decimal comma makes two values, with no warning.** In a file with semicolons and no #unit row,
  the lengths `4,5` and `5,4` are both read as "4 or 5", and the groups look alike. Giving such a
  column a unit turns `2,5` into 2-5 mm, and `1,200` into 1-200 mm. A column that already has its
  unit refuses them.
- **The key may have no lead for a real specimen.** With `Group,Veins`, `Ants,?`, `Wasps,few` and
  `Flies,many`, the key offers only few and many. For a specimen whose veins are n/a, Identify names
  the Ants, but the key's reader is stuck.
- **A dialog doesn't notice cells that another tab fills in.** Open a feature's dialog and remove a
  value that "1 group" has. In another tab, give that value to a second group. Save then makes both
  traits unknown. Delete in a group's dialog likewise takes traits that were just typed elsewhere.
- **A saved matrix that can't be read is out of reach.** With the saved text cut short, the page shows
  the sample and a warning, which goes at the first edit. The text is kept in the browser's storage,
  but the page can't download it.
- **A specimen that was entered on the sample is replaced without asking** when a file is opened,
  and after a reload it's gone for good.
