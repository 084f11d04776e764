# Amber Specimen Trait Matrix

This page helps a curator to name fossil insects in amber, where a wing or a leg is often hidden.
You fill in a matrix, which is a grid with a row for each insect group and a column for each
feature. Each cell holds a trait, such as a short tail. From the matrix, the page lists the groups
that still can't be told apart, builds an identification key, and helps to name a new specimen.

It runs in the browser with no server, and keeps your matrix in the browser's storage. It's written
in Stet, whose pages are experimental, and has been tried only in Chromium.

## Starting it

You need Stet, and Node 22.15 or later. Run this in the project's folder, and then go to
<http://127.0.0.1:8080>.

    stet run --watch

The page opens with a sample, which is simplified for teaching and isn't for naming real fossils.

## An example

Save these lines as `drawer.csv`. The rows that begin with `#` say how easily each feature is seen,
and that veins matter only when wings are present. Nobody has seen the Lacewings' tail.

    Group,Wings,Veins,Tail
    #ease,easy,hard,tricky
    #parent,,Wings,
    #present,,present,
    Ants,present or absent,few,short
    Mayflies,present,many,long
    Lacewings,present,many,?
    Silverfish,absent,,long

1. **Find the look-alikes.** Click "Open CSV" and choose the file. The panel beside the grid lists
   one pair, "Mayflies ≈ Lacewings", and says that filling in "Tail of Lacewings" could separate them.
2. **Read the key.** Click "Key" to see it as a tree. Then click "Numbered" and "Download", which
   gives you this text. The number in brackets is that of the couplet that leads here.

       Key to drawer

       1
         Wings: present ... 2
         Wings: absent ... 4

       2 (1)
         Tail: short ... 3
         Tail: long ... Mayflies or Lacewings

       3 (2)
         Veins: few ... Ants
         Veins: many ... Lacewings

       4 (1)
         Tail: short ... Ants
         Tail: long ... Silverfish

3. **Name a specimen.** Click "Identify". The page says to look next at Wings, so type `present` for
   Wings and press Enter. It then asks for Tail, so enter `short`. That leaves the Ants, and the
   Lacewings, whose unknown tail could be short. Enter `few` for Veins, and the page says that only
   one group fits, which is the Ants.

## What's proved, and what's only tested

The numbered rules are proved for every matrix, of the functions in
[site/src/rules](site/src/rules). The first three are those of [SPEC.md](SPEC.md). The proofs start
from traits that have already been read, and stop at those functions' answers. Reading what you
type, paste or open, passing it to the rules, saving it in the browser, and wording and drawing the
answers are only tested.

### The three main rules

1. **An unknown trait never rules out a candidate.** A group is ruled out just when it and the
   specimen both have a trait for a feature that applies, and they share no answer. Two ranges share
   an answer if they overlap, even at one end. Making a trait unknown never loses a candidate. A
   feature with no parent always applies. That a dependent applies just when all the features above
   it are present is only tested, and so is the reason that's given for ruling a group out.
   (`candidates.stet`)
2. **A dependent feature is asked about only when its parent is present.** In the key, as a tree or
   numbered, it comes only below a lead whose every answer says that the parent is present
   (`branching.stet`, `couplets.stet`). It's suggested for a specimen only if the specimen's row says
   the same (`advice.stet`).
3. **Following the key with a group's recorded traits always reaches an ending that has that
   group,** even if the key is cut short. Each answer that's recorded for the group has a lead, and
   you may take any of them. Where its trait is unknown you may take any lead, but that each of the
   feature's values then has one is only tested, and "not applicable" may have none. In a question
   about a measurement, each number from 0 to 999999.999, to four decimals, fits exactly one lead.
   An ending has only groups that could have taken every lead to it, and the key has at most 1,000
   questions. That it asks enough to tell groups apart is only tested. (`branching.stet`)

### What else is proved about the key

4. **Following the numbered key from couplet 1 also reaches the group,** whenever there's a question
   to ask. It has the tree's questions, answers and groups. A line only ever sends you to a later
   couplet, which is there, and whose number in brackets leads back. (`couplets.stet`)
5. **The key never asks about a feature that lists more than 12 values,** and so by rule 2 never
   about one that depends on it. Every other feature is open to it, but that it makes use of them is
   only tested. (`branching.stet`, `key_features.stet`)
6. **Rules 2 to 5 hold whichever feature is chosen to start with.** The first question is about that
   feature if it's among those worth asking about first, and otherwise about the best of them. Which
   features those are, which is best, and that the key has a question at all are only tested.
   (`branching.stet`)

### What's proved about look-alikes

7. **A pair is listed as look-alikes just if one insect could fit both groups.** An insect fits a
   group if, for each feature that it has, the group's trait includes its answer or is unknown. So
   unknowns never tell two groups apart: a pair is left off only if some feature is recorded for both
   with no shared answer. If that feature has no parent, the pair is always left off.
   (`look_alikes.stet`)
8. **A pair is "one feature apart" just when it can be told apart, but couldn't be if some one
   feature were hidden.** Hiding a feature also hides all that depend on it, directly or not. Hiding
   the feature that the list names does make the pair look alike. (`look_alikes.stet`)
9. **What's recorded under a parent that a group lacks never puts a pair on either list, or takes it
   off.** And a look-alike's card has no "both can be" line for a feature whose parent, or a feature
   above that, is absent in either group. Finding the absent parents, as the grid does to strike
   cells out, is only tested. (`look_alikes.stet`)

### What's proved about edits

10. **Edits keep the matrix consistent.** A dependent comes after its parent, and at least one of the
    parent's values counts as present. No feature depends on itself. The cells and the specimen hold
    only values that their features list. Only a measurement's trait can be a range, and it then has
    just one. A measurement has no values, so it's never a parent. For a new group's first traits,
    this is checked on every call. No two features or groups share an id, but that none share a name
    is only tested. These conditions are also checked when a CSV file or a saved matrix is read.
    (Any change in `study.stet`, `feature_saving.stet` or `feature_deletion.stet`)
11. **Saving or deleting a feature leaves every other column's cells alone,** and the groups, and the
    specimen's other traits. In its own column, a renamed value follows its new name, a removed one
    is taken out, and nothing else comes or goes. Giving it a unit turns each trait's values into the
    smallest range that covers them, though reading a value as numbers is only tested. Changing the
    unit changes no number, and no save takes a unit away. Other features stay as they were, except
    that its dependents follow its renamed or removed values, or take its parent if it's deleted. A
    save that's refused changes nothing. (`feature_saving.stet`, `feature_deletion.stet`)
12. **Writing in cells changes no other cell,** and never takes a value off a feature's list. A write
    that's refused changes nothing. Rating a feature, and adding, renaming or deleting a group, leave
    the other features and groups as they were. That a written cell then holds what was typed is only
    tested. (`study.stet`)
13. **A dialog's Save or Delete is refused if another tab has changed what it edits.** That's a
    group's name or note, or a feature's name, values, unit, ease or what it depends on. It doesn't
    cover cells, so deleting a group, a feature or a value also takes traits that another tab has
    just filled in. (`study.stet`, `feature_saving.stet`, `feature_deletion.stet`)
14. **"Start with" is always one of the matrix's features, or Automatic.** Choosing it changes
    nothing else that's saved. Deleting its feature sets it to Automatic. It stays as it is when any
    other feature is deleted, a feature is saved or rated, or cells or groups are edited.
    (`study.stet`, `feature_saving.stet`, `feature_deletion.stet`)

### What's only tested

Whatever the sections below add to those rules isn't proved. Writing a trait, the grid's keys, the
dialogs, Undo, files, the choice of questions and cuts, the advice for a specimen and all that's
drawn are only tested.

Many of the tests draw small matrices at random. Those of the key also draw surveys of 30 groups by
20 features with a third of their traits unknown, and try a few of up to 500 by 100 that run out of
room. Some compare the page with a slower way to the same answer.

- One reads the downloaded key as a curator would, and follows every route of every group, even one
  that's named by a number. Another compares that text with the screen.
- One tries every gap at which a measurement could be cut.
- One compares "One feature apart" with hiding each feature in turn.

## Writing a trait

These rules hold in the grid, a paste, a file and a specimen's field, except where they name one.

**Several values** mean "any one of these". Put `,` `;` `/` `|` or the word "or", in any case,
between them. So "or" isn't short for "orange", though "ora" is. A new word in a group's cell becomes
a new value of its feature, but a specimen's field refuses one. "Not visible" is an ordinary value,
and so is "4-5" in a feature with no unit.

**Unknown** is a blank, or a `?` anywhere in the trait. In a file or a paste, so is a group's cell
that holds only `NA`, `#N/A` or `NaN`, in just those capitals. But a feature that lists the value NaN
keeps it, if the file's #values row has it, or the feature did before the paste.

**Not applicable** is `-`, `n/a`, `N/A` or `na`, even if a value begins with those letters. So is `NA`
when it's typed, or stands beside another answer. It's an answer like any other, so unlike unknown it
can rule a group out.

**First letters** stand for the one value that they begin, when they're typed. Typing gives only a
value that was typed in full, or begun. Text that's pasted into an open cell or a specimen's field
counts as typed. An answer that ends in a digit is whole, so `2.5` isn't 2.55, and `R1` isn't R12. But
`long` can give "long and thin". To add "long" itself, use "Add a value" in the feature's dialog, or
select the cell and paste it.

**A value's name** can't contain `,` `;` `/` or `|`. The feature's dialog and a file's #values row
can still list "black or brown" or "red?". Such a value means itself when it's given in full between
those signs. So one that an older matrix gained by mistake stays until it's removed in the dialog.

**A measurement** is a number such as `4.5`, a range such as `2-6`, `2–6` or `2 to 6`, or `3+` for at
least 3. A number has up to six digits before the point and three after. `.5` is 0.5, but `5.` is
refused as unfinished. The unit may come once, at the end, and like "to" it may be in any case. A
measurement can also be unknown or not applicable, and anything else is refused, including `4, n/a`.
A paste or a file with such a trait is refused whole, and the page names the group and the feature.

## The matrix

**The grid.** Click a cell and type its trait, or use the buttons under the grid. The arrows, Shift,
copy, paste, Delete and Undo work as in a spreadsheet. Alt with a letter from a to z or a digit,
without Ctrl, leaves a cell alone, and so does any letter or sign with Cmd. A character that's made
with AltGr or Option, such as é, begins typing.

**Features.** Click a feature's dots to rate how easily it's seen, and its name to edit its values or
give it a parent or a unit. A sensible edit is accepted, and the feature then has the values that
were listed for it, and stands with its family in the grid.

**Parents.** A dependent feature names the values of its parent that count as present. A parent's new
value doesn't count until it's ticked in the dependent's dialog. A trait under an absent parent is
kept, but struck out and ignored. A new word that's typed there still becomes one of the feature's
values, which any group could have. Deleting a parent clears nothing that was typed under it, so
traits that it struck out count again.

**Units.** A feature with a unit, such as mm or segments, is a measurement. A unit is one word of
letters, in any script. A measurement may have a parent, and only Undo gives it values again. When a
feature gets its unit, the specimen's trait and those that are struck out become ranges too. Values
that are renamed or removed in the same save are changed first, and one that no trait has needn't be
a number. The save is refused, and says where, if the feature has a dependent or a trait that no
range can stand for.

**Look-alikes.** Beside the grid, each pair that can't be told apart has a card. It gives the blanks
that could separate the pair, and a "both can be" line where their traits overlap. Under the cards,
"One feature apart" has each of its pairs once, in the same order. If several features would do, it
passes over any that has another of them below it, and names the first of the rest in the grid's
order. What's recorded under an absent parent changes nothing in this panel, and a card keeps its
lines for the other features.

## The key

You can see the key as a tree and light the routes that a group takes, or print or download it as
numbered couplets. No answer is on two leads of a question. Groups share an ending only if they look
alike in the features that the key uses, unless it says that it was cut short. A group that's named
by a number is written as group “2”, so that it isn't taken for a couplet. A name that has "or" in it
is in quotes too.

**The order of questions.** Each question is the one that's then worth most, so easy, informative
ones come first. Its worth is how many groups it's expected to rule out, times 4 if it's easy to see,
2 if it's tricky and 1 if it's hard. A parent can also be asked about for the sake of a dependent,
which counts for half. It comes first even if every group has it.

**Measurements.** The key cuts a measurement in two, as "under 3.75 mm" and "at least 3.75 mm", and
may do so again further down. A cut lies halfway across a gap between two ranges of the groups that
are left, in which no other begins or ends, so it can have a fourth decimal. It's worth what a feature
would be that had its leads as values, and the best is used, or the lowest of equals. "Not applicable"
has a lead if one of the groups records it, and with no gap the only other lead is then "any".

**Features that are left out.** Rule 5 leaves out such features as a column of lengths with no unit.
"Not applicable" doesn't count as a value, and a measurement lists none. The key is just the one that
the matrix would have without those features, so groups that differ only in them share an ending,
which isn't marked as cut short. Each is named with its reason on the screen, on paper and in the
download. The grid, the pairs and Identify still use every feature.

**Running out of room.** A key that fits in 1,000 questions is whole. If it needs more, those are
shared among its branches. A branch that uses up its share ends early with all its groups, and says
so just if there was more to ask. What one doesn't use isn't passed to another, so such a key often
has about 600 questions, and fewer if its features have many values.

**"Start with"** chooses the first question, and the later ones are chosen as usual. The menu is there
even when the key has nothing to ask. The choice is kept in the browser, is one step for Undo, and
changes nothing but the key. It follows its feature to a new name or place, and goes back to
Automatic when another matrix is opened.

The key can't start with a feature that's left out, that has a parent, or that's worth nothing as a
question. It can start with a parent that's worth asking about only for the sake of a dependent. Just
when the choice can't be used, a message says why, on the screen alone, and the whole key is the
Automatic one. The choice stays until an edit lets it take effect.

## Identifying a specimen

Type what you can see on the specimen, and press Enter or Tab. You can also click a value in the
field's list, move to it with the arrows and press Enter, or answer the page's questions one at a
time. The page narrows the candidates, says why each other group was ruled out, and says what to look
at next. It gives up only when no feature that's left could rule out some candidates and keep others.

A trait that's typed in full is recorded as just that, even if it has several values. Unless the
arrows have moved to a value in the list, Enter records and refuses just what Tab does, so in an empty
field it records nothing. A specimen has one range for a measurement, which a new one replaces.
Identify doesn't suggest a measurement that the specimen already has, however wide its range is.

## Files

A matrix opens from and downloads as CSV, with a row for each group and a column for each feature. One
that's downloaded and opened again is the same matrix, whatever its groups, features and values are
called. A file doesn't have the specimen or the first question.

**Optional rows** describe the features, as [sample.csv](site/src/rules/sample.csv) shows. They are
#values, #ease, #parent, #present and #unit, and their names may be in any case. A measurement's
#values cell is ignored, and a download has a #unit row only if there's a measurement.

**A group can be called "#ease"** or the like. The first row of that name then describes the features,
and a later one is the group's. Since a download may have no #unit row, the first of that name is also
a group's if it comes below the #present row and every cell of it is `?`, n/a or values from the
#values row.

**Notes** are in the first column after the groups' that's headed Note or Notes, in any case and
wherever it stands. A later one is a feature.

**Opening another matrix** asks first only if the grid is the curator's own. A specimen, a title or a
first question on the sample is replaced without asking, and Undo brings it back until a reload.

## Small screens and long names

However long they are, the values, questions and groups in the key's diagram can be read in full, and
none covers another. A very deep key scrolls sideways, even on a phone. Identify's answers and the
buttons under the grid stay inside the screen. However many values a feature has, the grid has room
for its headings and three rows, at 1400 by 813 and at 390 by 800. The buttons under it scroll if
there are many.

## Limits

A matrix has up to 500 groups and 100 features. On the machine that it was built on, an edit took
about a tenth of a second at 100 by 40, and up to half a second at 300 by 60. These times are for 500
by 100.

- An edit took a second or two, and opening the page about five.
- The key took about three seconds to open, or nine if every feature had 12 values. Changing "Start
  with" took about four.
- With nine traits in ten unknown, the key can take a minute or two.
- With 80 columns of lengths that had no unit, the key took two seconds, and Identify about four for
  each answer. With 100 measurements the key took one or two, and an answer a tenth of a second.

These faults and gaps are known.

- "unknown" or `?` in a #values cell loses the values that no group has, and can get the file refused.
- With no unit, `4,5` is 4 or 5, and giving the column a unit turns `2,5` into 2-5. `1/2 of head` and
  `3 or more` are split, and `M` and `m` are one value.
- On a phone that's held sideways, at 640 by 360, the sample's grid shows no cells.
- Typing `be` lights "beaded", so clicking that button then turns it off.
- A second Tab leaves the cells, and in the last column Tab stays on the cell.
- A file's "couldn't be opened" message stays until it's closed.
- A killed browser can lose its last edits, and a reload loses an unfinished field or dialog.
- A saved matrix that can't be read is set aside, but the page has no way to download it.

## Working on it

    stet prove --thorough
    stet test --thorough --scripts
    stet release                        # writes the site to site/dist

In site/src, rules/ has the plain functions and their claims, rules/proofs/ has the longer lemmas,
and views/ has the screens. workbench.stet, cursor.stet and documents.stet have the state. Tests
stand beside what they test, by subject, and each helpers.tests has what they share.

- **A trait's text** is read by `notation.stet`, which leaves the words of values to
  `value_text.stet`. `specimen_entry.stet` adds the rules for a specimen.
- **A feature** is edited as a draft in `feature_draft.stet`, checked by `draft_checks.stet`, and
  saved by `feature_saving.stet`.
- **A rule that says no** fails with a `Refusal`, which has the words for the curator.

The page uses Stet's look, tabs, dialogs, menus, toasts, tooltips, shortcuts, the combobox's list,
sortable, undo, file button and icons. It leaves these parts.

- **extra/data_table's table and grid** edit only a record's fixed fields, and here the curator
  makes the columns. So the grid has its own markup, on that package's `cells` and `clipboard_text`.
- **MultiSelect** always makes its first option active, so Enter would record a value that nobody
  chose. A specimen's field has its own chips, over the combobox's `choices` and `Listbox`. A
  measurement has one range and no list to pick from, so that's a plain field.
- **The menus' Select** is for options that need markup. "Start with" has only names, so it's a plain
  select, like "Follow a group" beside it.
- **extra/tree_view** is for opening and selecting rows, and a key is read whole, with its answers
  on the branches.
- **extra/zoomable** would begin by shrinking a large key until it couldn't be read. It scrolls
  instead, and becomes an outline on a phone.
- **extra/panes** keeps its panes in the window, and on a phone the look-alikes flow on under the
  grid.
