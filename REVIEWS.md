# Reviews

## 2027-01-09, at 70bae9e

I drove the built page in Chromium, in a window of 1400 by 813 unless another size is given.

These went as they should:

- 80 random matrices with dependents, ranges, unknowns and n/a, against a separate model that tries
  every insect. That covered both lists of pairs, the candidates, and every route of 342 numbered
  keys, one for each choice of "Start with".
- "Start with" on each of the sample's features, and through Undo, a reload and printing, and a
  second tab that renames its feature or gives it a parent.
- Measurements at 0, 0.001 and 999999.999, and cuts between them.
- Files with odd names, formulas, other separators or an unclosed quote, and downloads that were
  opened again. Copying, clearing and pasting the whole grid, also a paste of 500 by 100.
- Replacing the matrix and undoing that, full storage, and a chain of 100 dependents.

### Bugs, worst first

**1. On Identify, Enter records a value that wasn't typed, and can name the wrong group.**

- Open a file whose lines are `Group,Segments`, `Ants,12`, `Wasps,13` and `Midges,15`. On Identify,
  type `3` for Segments and press Enter. It should be refused, as Tab refuses it with "Segments has
  no value “3”", since 3 is neither a value nor the start of one. The page highlights 13 in its list,
  records 13, and says "Only one group fits: Wasps".
- Open `Group,Eyes`, `Ants,hairy` and `Wasps,not hairy`. Type `hairy` and press Enter, which leaves
  the Ants. Do the same again. Nothing should change, as with Tab, since README.md says that a trait
  that's typed in full is recorded as just that. The page adds "not hairy" to the specimen, and says
  "2 groups still fit". Typing `long` twice likewise adds "longer".

**2. A decimal that's typed in a cell is saved as another number.** Open `Group,Length`, `Ants,2.55`,
`Wasps,4` and `Midges,?`, which has no unit. Type `2.5` for the Midges' Length and press Enter. The
cell should have the new value 2.5, as it does if 2.5 is pasted. It's a whole answer, just as a typed
1 isn't taken for 12. The page saves 2.55 with no message, and lists Ants and Midges as look-alikes.
If the column has both 2.55 and 2.56, it refuses 2.5 with "Type a little more".

**3. A column with many values pushes the whole grid off the screen.** Open a file that has
`Group,Length,Tail` and then `G1,1.25,short`, `G2,2.25,short` and so on to G300. The grid should show,
since README.md allows 500 groups and a column of lengths with no unit. The buttons for Length's
values fill the panel, and the grid's height is 0, even after a reload. No cell or heading can be
clicked, so the mouse can't reach the dialog that gives Length a unit. The only way back that I found
is to Tab to the unseen grid and press the right arrow. With 200 groups the grid is 122 pixels high.
On a phone of 390 by 800 it's 37 with 60 groups, and gone with 80.

**4. The key of a large matrix that's mostly unknown freezes the page for a minute.** Open 500 groups
by 100 features, in which each cell is `?` nine times in ten, and otherwise one of 12 values at
random. Click Key. It should take seconds: README.md gives nine for 12 values at this size, and with
no unknowns I measured 1. It took 60 and 67 seconds in two runs, and changing "Start with" took 58
and 53 more. With 97% unknown, that change took 80. With 2 to 8 values and 70% unknown, the key took
17 seconds and the change 25.

### For the owner to decide

Each of these follows README.md or the claims, but could hurt a curator.

- **A decimal comma makes two values, with no warning.** In a file with semicolons and no #unit row,
  the lengths `4,5` and `5,4` are both read as "4 or 5", and the groups look alike. Giving such a
  column a unit turns `2,5` into 2-5 mm, and `1,200` into 1-200 mm. A column that already has its
  unit refuses them.
- **The key may have no lead for a real specimen.** With `Group,Veins`, `Ants,?`, `Wasps,few` and
  `Flies,many`, the key offers only few and many. For a specimen whose veins are n/a, Identify names
  the Ants, but the key's reader is stuck.
- **A dialog doesn't notice cells that another tab fills in.** Open a feature's dialog and remove a
  value that "1 group" has. In another tab, give that value to a second group. Save then makes both
  traits unknown. Delete in a group's dialog likewise takes traits that were just typed elsewhere.
- **A saved matrix that can't be read is out of reach.** With the saved text cut short, the page shows
  the sample and a warning, which goes at the first edit. The text is kept in the browser's storage,
  but the page can't download it.
- **A specimen that was entered on the sample is replaced without asking** when a file is opened,
  and after a reload it's gone for good.

## 2027-01-09, a second review, at f996fb4

The code is as it was for the review above, so I looked elsewhere, and don't repeat its findings. I
drove the built page in Chromium, in a window of 1400 by 813 unless another size is given.

These went as they should:

- 200 random matrices with dependents, ranges, unknowns and n/a, against a separate model that tries
  every insect. That covered the blanks on 501 look-alike cards, and 327 steps of Identify's advice:
  the candidates, each "leaves" count, asking about parents first, and when it gives up.
- Typing with no pause between keys, with an input method and by touch. Leaving a half-typed cell for
  Download, Undo, a dialog or another screen. Pastes with blank lines and stray quotes.
- Double clicks in dialogs, also over the grid's buttons, and a held Enter on an answer.
- A tab that was frozen, or left and reached again by Back, while another tab made an edit.
- 210 edits in a row at 300 by 60, with no growth in memory. Half-unknown matrices of 500 groups, with
  100 measurements or 80 columns of lengths with no unit, where no step took over four seconds.

### Bugs, worst first

**1. An "unknown" in a file's #values cell throws away that whole list, with no message.** Open a file
whose lines are `Group,Tail`, `#values,"short, long, none, unknown"`, `Ants,short`, `Wasps,long` and
`Midges,?`. Tail should have the values short, long and none, as it does if the list ends in `n/a`, or
else the file should be refused. It opens with only short and long, the ones that some group has. So
the key has no "Tail: none" lead to the Midges, Identify says "Tail has no value “none”", and a
download has lost it too. A `?` in the list does the same. If a #present cell names a lost value, the
file is refused with "has to list values of" the parent, though that's just what it lists.

**2. In the key's diagram, a long value covers the group or question that it leads to.** Open this
file, and click Key.

    Group,Pronotum,Wings
    Cockroaches,shield-like and covering the head from above,two pairs
    Bees,collar-like with a rounded lobe short of the tegulae,two pairs
    Flies,collar-like with a rounded lobe short of the tegulae,one pair
    Mantises,elongate and much longer than the mesonotum,two pairs

Each ending and question should be readable, since values have no limit of length, and keys are often
worded like this. The endings show as "oaches" and "s", and the question's name, Wings, is wholly
hidden, so "two pairs" and "one pair" answer nothing. It begins at about 35 characters, and is the
same on a phone of 390 by 800. There, such values also push Identify's answers off the screen's edge.

**3. On a small phone that's held sideways, the sample's grid shows no cells.** Open the page for the
first time at 640 by 360, or 568 by 320. Some rows should show, as they do at 740 by 300. The grid is
43 pixels high, or 10, and its headings, which stay in place, need 74. However it's scrolled, no cell
can be seen or tapped. Unlike bug 3 of the review above, no column has more than five values.

### For the owner to decide

Each of these is allowed by README.md, but could hurt a curator.

- **Other programs' marks for missing data rule a group out.** Open `Group,Tail`, `Ants,short`,
  `Wasps,NA`, `Bees,#N/A` and `Flies,NaN`. There's no message, and a short tail rules out all but the
  Ants. R's `NA` is read as not applicable, Excel's `#N/A` as "#N or A", and `NaN` as a value.
- **A file's values are split or merged with no message.** `1/2 of head` and `1/3 of head` both gain
  the value "1", and the veins `M` and `m` become one value, so such groups are listed as look-alikes.
  `3 or more` becomes "3" and "more".
- **A parent's new value counts as absent.** In the sample, type `reduced` for the Lacewings' Wings.
  Their three wing traits are struck out, and the message says only "New in Wings: reduced". Deleting
  a parent does the opposite: its struck-out traits count again, and the message doesn't say so.
- **Clicking the value that you've begun to type can erase the trait.** In the sample, type `b` for the
  Ichneumon wasps' Antennae and click "beaded", and the cell is beaded. Type `be` and click it, and
  the cell is `?`, since the button was already lit.
- **Tab can't skip a cell.** On the Mantises' Wings, type `one`, Tab, Tab, `hard` and Enter. The second
  Tab leaves the cells, `hard` is lost, and Enter opens the Wings dialog. In the last column or row,
  Tab or Enter stays on the cell, so the next word replaces the one that was just typed.
- **Enter in an empty field on Identify records its first value.** In the sample, click Antennae's
  field and press Enter. The specimen is then "thread", and four groups are ruled out.
- **"m.csv couldn't be opened" stays on the screen** after the file has been mended and has opened,
  until it's closed by hand.
