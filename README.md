# Amber Specimen Trait Matrix

A grid of fossil insect groups and their visible traits. From it, the page builds an identification
key, lists the groups that still can't be told apart, and helps to name a new specimen. It runs in
the browser with no server, and keeps your matrix in the browser's storage.

It's written in Stet, whose pages are experimental, and has been tried only in Chromium. The sample
that it opens with is simplified for teaching, and isn't for naming real fossils.

## Using it

**Matrix.** Click a cell, and type a value or its first letters. Put `,` or "or" between several, `?`
for unknown and `-` for not applicable, or use the buttons under the grid. A new word becomes a new
value. The arrows, Shift, copy, paste, Delete and Undo work as in a spreadsheet. Click a feature's
dots to rate how easily it's seen, and its name to edit its values or give it a parent. Beside the
grid are the pairs that can't be told apart, each with the blanks that could separate it. Under
those, "One feature apart" lists the pairs that would look alike if the amber hid one feature.

**Measurements.** Give a feature a unit in its dialog, such as mm or segments, in place of values.
Its traits are then a number such as `4.5`, a range such as `2-6`, `2–6` or `2 to 6`, or `3+` for at
least 3, with or without the unit. Two ranges share an answer if they overlap, even at one end. The
key cuts a measurement in two, as "under 3.75 mm" and "at least 3.75 mm", and may do so again further
down.

**Key.** See the key as a tree, and light the routes that a group takes. Or print or download it as
numbered couplets. It names any feature that it leaves out, and says why. "Start with" chooses its
first question, in place of the one that's worth most, and the later ones are chosen as usual.

**Identify.** Type what you can see on a specimen, as you would in a cell, and press Enter or Tab.
Or click a value in the field's list, or move to it with the arrows and press Enter. Or answer the
questions one at a time. The page narrows the candidates, says why each other group was ruled out,
and says what to look at next.

**Files.** A matrix opens from and downloads as CSV, with a row for each group and a column for each
feature. [sample.csv](site/src/rules/sample.csv) shows the optional rows that give features their
values, ease and parents. An optional #unit row gives each measurement's unit, and its #values cell
is then ignored. A download has that row only if there's a measurement. These rows' names may be in
any case. After the column of groups, the first column that's headed Note or Notes, in any case and
wherever it stands, holds the notes. A later one is a feature.

## The rules, and what's proved

These are proved for every matrix, of the functions in [site/src/rules](site/src/rules). The proofs
start from traits that have already been read, and stop at those functions' answers. Reading what you
type, paste or open, passing it to the rules, saving it in the browser, and wording and drawing the
answers are only tested. [REVIEWS.md](REVIEWS.md) has the bugs that have been found there.

1. **An unknown trait never rules out a candidate.** A group is ruled out just when it and the
   specimen both have a trait for a feature that applies, and they share no answer. Two ranges share
   an answer if they overlap, even at one end. Making a trait unknown never loses a candidate. A
   feature with no parent always applies. That a dependent applies just when all the features above
   it are present is only tested, and so is the reason that's given for ruling a group out.
   (`candidates.stet`)
2. **A dependent feature is asked about only when its parent is present.** In the key, as a tree or
   numbered, it comes only below a lead whose every answer says that the parent is present
   (`branching.stet`, `couplets.stet`). It's suggested for a specimen only if the specimen's row says
   the same (`advice.stet`).
3. **Following the key with a group's recorded traits always reaches an ending that has that
   group,** even if the key is cut short. Each answer that's recorded for the group has a lead, and
   you may take any of them. Where its trait is unknown you may take any lead, but that each of the
   feature's values then has one is only tested, and "not applicable" may have none. In a question
   about a measurement, each number from 0 to 999999.999, to four decimals, fits exactly one lead.
   An ending has only groups that could have taken every lead to it, and the key has at most 1,000
   questions. That it asks enough to tell groups apart is only tested. (`branching.stet`)
4. **So does following the numbered key from couplet 1,** whenever there's a question to ask. It has
   the tree's questions, answers and groups. A line only ever sends you to a later couplet, which is
   there, and whose number in brackets leads back. (`couplets.stet`)
5. **A pair is listed as look-alikes just if one insect could fit both groups.** An insect fits a
   group if, for each feature that it has, the group's trait includes its answer or is unknown. So
   unknowns never tell two groups apart: a pair is left off only if some feature is recorded for both
   with no shared answer. If that feature has no parent, the pair is always left off.
   (`look_alikes.stet`)
6. **A pair is "one feature apart" just when it can be told apart, but couldn't be if some one
   feature were hidden.** Hiding a feature also hides all that depend on it, directly or not. Hiding
   the feature that the list names does make the pair look alike. (`look_alikes.stet`)
7. **What's recorded under a parent that a group lacks never puts a pair on either list, or takes it
   off.** And a look-alike's card has no "both can be" line for a feature whose parent, or a feature
   above that, is absent in either group. Finding the absent parents, as the grid does to strike
   cells out, is only tested. (`look_alikes.stet`)
8. **Edits keep the matrix consistent.** A dependent comes after its parent, and at least one of the
   parent's values counts as present. No feature depends on itself. The cells and the specimen hold
   only values that their features list. Only a measurement's trait can be a range, and it then has
   just one. A measurement has no values, so it's never a parent. For a new group's first traits,
   this is checked on every call. No two features or groups share an id, but that none share a name
   is only tested. (Any change in `study.stet`, `feature_draft.stet` or `conversion.stet`)
9. **Saving or deleting a feature leaves every other column's cells alone,** and the groups, and the
   specimen's other traits. In its own column, a renamed value follows its new name, a removed one
   is taken out, and nothing else comes or goes. Giving it a unit turns each trait's values into the
   smallest range that covers them, though reading a value as numbers is only tested. Changing the
   unit changes no number, and no save takes a unit away. Other features stay as they were, except
   that its dependents follow its renamed or removed values, or take its parent if it's deleted. A
   save that's refused changes nothing. (`feature_draft.stet`, `conversion.stet`)
10. **Writing in cells changes no other cell,** and never takes a value off a feature's list. A write
    that's refused changes nothing. Rating a feature, and adding, renaming or deleting a group, leave
    the other features and groups as they were. That a written cell then holds what was typed is only
    tested. (`study.stet`)
11. **A dialog's Save or Delete is refused if another tab has changed what it edits.** That's a
    group's name or note, or a feature's name, values, unit, ease or what it depends on. It doesn't
    cover cells, so deleting a group, a feature or a value also takes traits that another tab has
    just filled in. (`study.stet`, `feature_draft.stet`)
12. **The key never asks about a feature that lists more than 12 values,** and so by rule 2 never
    about one that depends on it. Every other feature is open to it, but that it makes use of them is
    only tested. (`branching.stet`, `key_features.stet`)
13. **Rules 2, 3, 4 and 12 hold whichever feature is chosen to start with.** The first question is
    about that feature if it's among those worth asking about first, and otherwise about the best of
    them. Which features those are, which is best, and that the key has a question at all are only
    tested. (`branching.stet`)
14. **"Start with" is always one of the matrix's features, or Automatic.** Choosing it changes
    nothing else that's saved. Deleting its feature sets it to Automatic. It stays as it is when any
    other feature is deleted, a feature is saved or rated, or cells or groups are edited.
    (`study.stet`, `feature_draft.stet`)

These are only tested. Many of the tests draw small matrices at random. Those of the key also draw
surveys of 30 groups by 20 features with a third of their traits unknown, and try a few of up to 500
by 100 that run out of room.

- The key is useful as well as safe. No answer is on two leads of a question, and groups share an
  ending only if they look alike in the features that it uses, unless it says that it was cut short.
  It says so just if there was more to ask, and it's cut short only if the whole of it wouldn't fit.
- The key is just the one that the matrix would have without the features that it leaves out. Each
  of those is named on the screen, on paper and in the download.
- After a chosen first question, each later one is the one that's worth most. A choice that can't
  start the key leaves the whole of it as with Automatic, and just then there's a message, whose
  reason is true. The choice doesn't change the other screens or a CSV file.
- A trait that's written with "or" has each of its values, and one with a `?` is unknown, unless the
  feature lists those very words.
- A matrix that's downloaded and opened again is the same matrix, whatever its groups, features and
  values are called.
- Typing gives a cell or a specimen only a value that was typed in full, or begun.
- A file or a paste means the same whether its unknowns are `?`, blank, `NA`, `#N/A` or `NaN`, unless
  the feature lists NaN.
- Where a measurement is cut, and what that's worth. A test tries every gap, each as a feature that
  has the leads as its values.
- Which text is read as a range and which is refused, how a range is shown, and the overlap on a
  look-alike's card.
- With Automatic, easy, informative questions come first. The advice for a specimen gives up only when
  no feature that's left could rule out some candidates and keep others.
- A specimen's trait that's typed in full is recorded as just that, by Enter or by Tab, even if it
  has several values. Unless the arrows have moved to a value in the list, Enter records and refuses
  just what Tab does, so in an empty field it records nothing.
- The numbered key's wording. A test reads the downloaded text as a curator would, and follows every
  route of every group, even one that's named by a number. Another compares that text with the screen.
- A sensible edit is accepted, and the feature then has the values that were listed for it, and
  stands with its family in the grid.
- "One feature apart" has each pair once, in the same order as the look-alikes. If several features
  would do, it passes over any that has another of them below it, and names the first of the rest in
  the grid's order. A test compares the list with hiding each feature in turn.
- What's recorded under an absent parent changes nothing else in the panel beside the grid either.
  A card keeps its "both can be" lines for the other features.
- However long they are, the values, questions and groups in the key's diagram can be read in full,
  and none covers another. A very deep key scrolls sideways, even on a phone. Identify's answers and
  the buttons under the grid stay inside the screen.
- However many values a feature has, the grid has room for its headings and three rows, at 1400 by
  813 and at 390 by 800. The buttons under it scroll if there are many.
- Reading cells and CSV files, keeping the matrix in the browser, Undo, which keys begin typing in a
  cell, what the dialogs and the grid pass to the rules, and all that's drawn, including which of
  the specimen's fields are open.

Rule 8's conditions are also checked when a CSV file or a saved matrix is read.

## Choices and limits

- Several values mean "any one of these". "Not applicable" is an answer like any other, so unlike
  "unknown" it can rule a group out.
- A dependent feature names the values of its parent that count as present. A parent's new value
  doesn't count until it's ticked in the dependent's dialog. The key asks about the parent first
  even if every group has it.
- A trait under an absent parent is kept, but struck out and ignored. A new word that's typed there
  still becomes one of the feature's values, which any group could have.
- Deleting a parent clears nothing that was typed under it, so traits that it struck out count again.
- A question's worth is how many groups it's expected to rule out, times 4 if it's easy to see, 2 if
  it's tricky and 1 if it's hard. A parent can also be asked about for the sake of a dependent,
  which counts for half.
- The key leaves out each feature that lists more than 12 values, such as a column of lengths with
  no unit, and all that depend on it, directly or not. "Not applicable" doesn't count as a value,
  and a measurement lists none. Groups that differ only in those features share an ending, which
  isn't marked as cut short. The grid, the pairs and Identify still use every feature.
- The key can't start with a feature that lists more than 12 values, or that's worth nothing as a
  question. Nor can it start with a dependent, even if every group has the parent, since by rule 2
  the parent comes first. The key is then the Automatic one, and a message says why, on the screen
  alone. The choice stays until an edit lets it take effect. A parent that's worth asking about only
  for the sake of a dependent can start the key.
- "Start with" is kept in the browser with the matrix, is one step for Undo, and changes nothing but
  the key. It follows its feature to a new name or place. Deleting the feature, or opening another
  matrix, goes back to Automatic. The menu is there even when the key has nothing to ask.
- A unit is one word of letters, in any script. A measurement may have a parent, but can't be one.
  Changing its unit converts nothing, and only Undo gives it values again.
- A measurement's number has up to six digits before the point and three after. `.5` is 0.5, but `5.`
  is refused as unfinished. The unit comes once, at the end, and like "to" it may be in any case.
  Unknown and not applicable are written as in any cell, and anything else is refused, including
  `4, n/a`. A paste or a file with such a trait is refused whole, and names the group and the feature.
- When a feature becomes a measurement, each of its traits becomes the smallest range that covers its
  values. That includes the specimen's, and any that are struck out. Values that are renamed or
  removed in the same save are changed first, and one that no trait has needn't be a number. The save
  is refused, and says where, if the feature has a dependent or a trait that no range can stand for.
- The key cuts a measurement halfway across a gap between two ranges of the groups that are left, in
  which no other begins or ends. So a cut can have a fourth decimal. It's worth what a feature would
  be that had its leads as values, and the best is used, or the lowest of equals. "Not applicable" has
  a lead if one of the groups records it, and with no gap the only other lead is then "any".
- A specimen has one range for a measurement, which a new one replaces. Identify doesn't suggest a
  measurement that the specimen already has, however wide its range is.
- A group can be called "#ease" or the like, in any case. In a file, the first row of that name
  describes the features, and a later one is the group's. A download may have no #unit row, so the
  first is also a group's if it comes below the #present row and every cell of it is `?`, n/a or
  values from the #values row.
- A key that fits in 1,000 questions is whole. If it needs more, those are shared among its branches.
  A branch that uses up its share ends early with all its groups, and says so. What one doesn't use
  isn't passed to another, so such a key may leave some of its room unused. It often has about 600
  questions, and fewer if its features have many values.
- In the key, a group that's named by a number is written as group “2”, so that it isn't taken for a
  couplet. A name that has "or" in it is in quotes too.
- "Or", as a word by itself and in any case, separates values as a comma does, and a `?` anywhere in
  a trait makes it unknown. That goes for the grid, a paste, a file and a specimen. So "or" isn't
  short for "orange", though "ora" is. "Not visible" is an ordinary value, and so is "4-5" in a
  feature with no unit.
- A typed answer that ends in a digit is whole, and never stands for a longer value. So `2.5` isn't
  2.55, and `R1` isn't R12. Other text does stand for the one value that it begins, so `long` can give
  "long and thin". To add "long" itself, use "Add a value" in the feature's dialog, or select the
  cell and paste it.
- The feature's dialog and a file's #values row can still list "black or brown" or "red?". Such a
  value means itself when it's given in full between commas, or between `;` `/` or `|`. So one that
  an older matrix gained by mistake stays until it's removed in the dialog.
- In a file or a paste, a group's cell that holds only `NA`, `#N/A` or `NaN`, in just those capitals,
  is unknown, also for a measurement. A feature that lists the value NaN keeps it, if the file's
  #values row has it, or the feature did before the paste. Text that's pasted into an open cell or a
  specimen's field counts as typed.
- `n/a`, `N/A` and `na` mean not applicable, even if a value begins with them. So does `NA` when it's
  typed, or stands beside another answer.
- A value can't contain `,` `;` `/` or `|`. Removing one takes it out of every cell.
- Alt with a letter from a to z or a digit, without Ctrl, leaves a cell alone, and so does any
  letter or sign with Cmd. A character that's made with AltGr or Option, such as é, begins typing.
- A killed browser can lose its last edits, and a reload loses an unfinished field or dialog. A saved
  matrix that can't be read is set aside, but the page has no way to download it.
- Opening another matrix asks first only if the grid is the curator's own. A specimen, a title or a
  first question on the sample is replaced without asking, and Undo brings it back until a reload. A
  CSV file doesn't have the specimen or the first question.
- A matrix has up to 500 groups and 100 features. On the machine that it was built on, an edit took
  about a tenth of a second at 100 by 40, and up to half a second at 300 by 60. At 500 by 100 it took
  a second or two, and opening the page about five. At that size the key took about three seconds to
  open, or nine if every feature had 12 values. With 80 columns of lengths that had no unit it took
  two, and Identify took about four for each answer. With 100 measurements the key took one or two,
  and an answer a tenth of a second. Changing "Start with" at 500 by 100 took about four.

## Working on it

    stet run --watch                    # serves it at http://127.0.0.1:8080
    stet prove --thorough
    stet test --thorough --scripts
    stet release                        # writes the site to site/dist

In site/src, rules/ has the plain functions and their claims, rules/proofs/ has the longer lemmas,
and views/ has the screens. workbench.stet, cursor.stet and documents.stet have the state.

The page uses Stet's look, tabs, dialogs, menus, toasts, tooltips, shortcuts, the combobox's list,
sortable, undo, file button and icons. It leaves these parts.

- **extra/data_table's table and grid** edit only a record's fixed fields, and here the curator
  makes the columns. So the grid has its own markup, on that package's `cells` and `clipboard_text`.
- **MultiSelect** always makes its first option active, so Enter would record a value that nobody
  chose. A specimen's field has its own chips, over the combobox's `choices` and `Listbox`. A
  measurement has one range and no list to pick from, so that's a plain field.
- **The menus' Select** is for options that need markup. "Start with" has only names, so it's a plain
  select, like "Follow a group" beside it.
- **extra/tree_view** is for opening and selecting rows, and a key is read whole, with its answers
  on the branches.
- **extra/zoomable** would begin by shrinking a large key until it couldn't be read. It scrolls
  instead, and becomes an outline on a phone.
- **extra/panes** keeps its panes in the window, and on a phone the look-alikes flow on under the
  grid.
