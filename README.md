# Which Manuscript Copied Which

This page helps a scholar to work out which manuscripts were copied from which. You give it a table of how each manuscript words the same passages, and drag the manuscripts into a family tree. It counts the changes that the scribes must have made if your tree is right, shows what the lost copies could have read, and points to the passages that resist. A tree that needs fewer changes is a better guess.

## Starting it

It's a web page with no server, written in Stet, and your work stays in your browser. You need Stet and Node 22.15 or later. Run this in the project's folder, and open http://127.0.0.1:8080.

    stet run --watch

Stet's pages are experimental, and this one has only been tried in Chromium. It opens on an invented tale, in which two manuscripts are misplaced and one scribe used two sources.

## An example

1. Press **Use your own table**, paste this under **Readings**, and press **Use this table**. The first column labels the passages, and each other column is a manuscript. `lac.` says that D is damaged in passage 3.

   ```
   Passage,A,B,C,D
   1,oak,oak,ash,ash
   2,wren,wren,rook,rook
   3,pike,eel,pike,lac.
   ```

2. The project is called “Untitled”, since you gave it no title. All four manuscripts start as copies of Ω, the lost book from which they all descend. The page says that this tree needs 5 changes, that no tree can go below 3, and that 2 of the 3 passages resist. Those two resist because different scribes would have had to hit on the same word. The clue beside the tree says “B may belong with A”.

3. Drag B's card, and drop it on A's. The foot of the panel says `B copied from A 5 → 3 −2`, with passages 1 and 2 gained and nothing lost. Every passage now fits.

4. Open the **Project** menu, and choose **Download the findings as CSV**. You get “Untitled findings.csv”, whose last column is what Ω read if this tree is right.

   ```
   Passage,Changes,Fewest in any tree,Resists,Ω
   1,1,1,no,ash
   2,1,1,no,rook
   3,1,1,no,pike
   ```

## What else you can do

- **Drop a manuscript just above another** to give the two a new lost source. While you drag, every place shows what it would do to the count. From the keyboard, select a manuscript and use **Move**.
- **Pick a passage** in the strip or the table, to see its wordings run down the tree.
- **Select a manuscript** to read its text, surviving or reconstructed, and to add or remove lost copies.
- **Follow the clues,** each of which points to a misplaced manuscript, or to a scribe who may have used two sources.
- **Draw a second source** from a manuscript's panel, or by a clue's button.
- **Use the Project menu** to correct the table, or to save the project to a file.

## What's proved, and what's only tested

Stet's prover has checked that these hold for every table and every tree. A *book* is a manuscript or a lost copy, and a *gap* is a passage that's damaged or missing in a manuscript. A *reconstruction* gives a wording to every lost copy and every gap, and a *best* one needs the fewest changes.

- **The count is the true minimum for the tree as drawn,** with its second sources. In each passage and in all, some reconstruction needs just that many changes. None needs fewer, even with wordings that no manuscript has.
- **No tree of all the manuscripts can go below the floor,** whatever its second sources. A passage's floor is one less than its number of surviving wordings, or 0 if it has none. The passages that resist are just those above their floor.
- **A gap never counts as agreement or as a change.** It's counted as if the book were lost there, so if all that survives of a passage agrees, there's no change. Nor does it hide a change between the book's source and its copies or borrowers, and only if it has some can a change be placed at the gap.
- **Surviving readings are never altered.** Once a cell has been read, it keeps its text. Every reconstruction keeps each surviving wording, and an inference is never given as a surviving reading.
- **Equally good reconstructions are given as uncertain.** A book's possible wordings are just those that it has in some best reconstruction, or none if the passage survives nowhere. A change is certain just when every best reconstruction has it, and possible when only some do. A branch's range has just the numbers of changes that its scribe makes in best reconstructions.
- **A move's gains and losses are exact.** Given the trees before and after, the passages gained are just those that need fewer changes, and those lost need more. The two figures are those trees' totals.

Most of the rules for changing the tree are proved too, and are marked below. The proofs don't say how long an answer takes, or that one comes. Every rule rests on some of these jobs, which are only tested:

- **Reading the table** is only tested. That means splitting it into cells, evening out spaces, accents and unseen characters, and telling which cells are gaps.
- **Showing the answers** is only tested, in the tree, the panels and the findings. Only tests show that a drop, a button or the tick box does what was meant.
- **The costs that are offered for each place** come from a shortcut, which is tested against the proved count. You see them on the tree during a drag, in **Move**, on a clue's move and in the menu of second sources.
- **The clues, Undo and saving** are only tested.

## The rules in full

Where some of a rule is proved, that part follows the word *Proved*. The rest is only tested.

### How a table is split

The table's dialog takes CSV, or cells that are pasted from a spreadsheet. Each row is a passage, unless you tick **My rows are manuscripts**.

- **The headings give the separator.** It's a tab if they have one, and otherwise the comma, semicolon or bar between them. One that's in quotation marks or has a space after it, as in `Paris, BnF`, is punctuation. If that leaves several or none, as `Passage;A,1;B,2` does, it's guessed from the rows. The dialog doesn't ask for it or show the cells, so check the names that it lists.
- **A row may stop early,** and then ends in gaps. One that's longer than the headings is refused, or if its extra cells are blank, the dialog warns of it.
- **Straight quotation marks around a whole cell are CSV's,** and are dropped. A pasted `"Come"` looks just the same, and so agrees with `Come`. Write “Come” if the marks matter, since keeping straight ones would misread a tab-separated file that quotes its cells.
- **Other quotation marks in pasted cells are kept,** as in `"Come" he said`, or a speech that closes in a later passage. If such a mark opens a cell, the table isn't CSV, so every cell keeps its marks. It's then refused if its rows differ in length, or if it has a cell of several lines.
- **The dialog refuses a table whose first column is wholly empty,** heading included, since it can't tell whether the next has labels or a manuscript. Delete that column, or give it a heading. That goes for a Markdown table too, whose rows begin with a bar. A project that was saved with such a table still opens, but has to be mended that way before it can be corrected.

### Which cells are gaps

What's left in a gap is shown as it was written, but never compared. A cell is a gap if:

- it's blank, or is only `?`, a dash (`-`, `–` or `—`), `…`, `...`, `lac` or `lac.`, in any capitals;
- square brackets anywhere in it hold only dots, ellipses, dashes, question marks and spaces, as in `the l[—]g` or `[– – –]`;
- square brackets anywhere in it hold the whole word lac, lacuna, damaged, missing or illegible, in any capitals, alone or among other words, as in `[ Lacuna ]` or `[two words missing]`; or
- punctuation is being ignored, and the cell has nothing else, as with `??`, `. . .`, `†` and `(…)`.

Brackets count in pairs, which may be nested, and a word is a run of letters and digits. Characters that can't be seen are passed over.

**Any other mark is read as a wording.** That includes an omission, `om.`, since a copy can inherit it, and a bare `lacuna` or `missing`, since a text may have those words. It also includes `[lace]`, `[and] so`, `and so...` and `]ng frost`, and restored letters, as in `the l[on]g frost`.

### Which cells agree

- **Spelling, accents and word division make a variant.** So do capitals and punctuation, unless you ignore them. Regularize the table first if you want less. *Proved:* when they count, two surviving cells agree just when they have the same text once they've been read.
- **What can't be seen makes no variant.** That's so of the kind or number of spaces between words, the encoding of an accent, a zero-width space, a soft hyphen and a mark of direction. But a joiner or a variation selector makes one, since it shapes a letter.

The table's dialog has a tick box, **Ignore capitals and punctuation**. While it's ticked, the figures, costs, clues, borrowings and findings all go by these rules, and a note beside the figures says so.

- **Cells are compared with their capitals lowered,** their punctuation dropped and their spaces evened out. So `to-day` is `today`, and `to day` isn't. *Proved:* no gap is filled, one is made just where nothing is then left of a cell, and two other cells agree just when what's left is the same. The lowering, the dropping and telling that nothing is left are only tested.
- **Capitals are those of any alphabet,** and σ and ς are alike. İ is lowered to i, and the capital ⹒ to ⁊. But ſ isn't s, and ß isn't ss, since those are spellings.
- **Punctuation is all that Unicode calls so,** except that & and ⁊ are words. Symbols, such as + and °, aren't punctuation. An editor's brackets are, so `[and] so` agrees with `and so`, and `the l[on]g frost` with `the long frost`. Likewise `om.` agrees with `om`.
- **A wording goes by its commonest form,** or on a tie by that of the earliest manuscript in the table. That's what a lost copy is said to read, while a manuscript is always shown with its own form. *Proved:* the form is one that a manuscript with that wording has.
- **Unticking the box brings every answer back,** and neither ticking nor unticking changes the tree. *Proved:* ticking it never raises a tree's count, in any passage or in all, whatever the second sources.
- **The box is kept with the project.** A new table, the sample and older projects start unticked.

### The tree

- **The top is always the lost archetype, Ω.** Every change counts as one, so the count can't tell which end of the tree is the top. To make a survivor the original, let it be Ω's only copy.
- **No book descends from itself.** *Proved:* no tree has a loop through any mix of first and second sources. Each book is in it once, and all but Ω have one first source. At most four of those have a second, which is in the tree and isn't their first.
- **A book can go anywhere that's sound.** *Proved:* the places allowed are all those that make no loop, except under either of its sources, or beside itself or Ω. So it may go beside a book that borrows from it. The second sources allowed are all those that keep the rule above and aren't its sources already.
- **The tree changes only as it's told to.** *Proved:* a move, or adding a lost copy, changes only the first sources that it names, and no move loses or adds a manuscript. Drawing or removing a second source changes no other link. That no such change touches the saved table is only tested.
- **A book that leaves the tree hands on its links,** whether you remove it or correct it out of the table. *Proved:* its copies and borrowers pass to the nearest book above it that stays. A second link is dropped only if it's that book's own, or has become the same as a first. Every other link is kept.
- **The tree has just the table's manuscripts,** so one that's renamed counts as gone, and as new. *Proved:* that's so after a correction, which adds only the new manuscripts, under Ω.
- **Tidying removes just the lost copies that explain nothing.** It leaves the other books where they were, and keeps the count. It can drop a link that saves nothing, by removing the only book between a borrower and its second source. *Proved:* it loses or adds no manuscript, and spares any book that has or is a second source when the button is pressed.
- **A lost book that has a manuscript's name** is called, say, “Ω (lost)”, though its card just has its dashed edge. *Proved:* a lost book's full name is never a manuscript's.

Some of this is checked each time, as the page runs. The manuscripts are compared with the table's at each count, and a change to the tree is stopped if it names a book that isn't there, makes a loop or breaks the rules for second sources.

### Second sources

- **A book with two sources makes a change only where it matches neither.** Its second source is drawn as a solid arrow, where a suggestion is dashed.
- **A passage is borrowed** if the book reads as its second source and not as its first. The panel, a traced line and the findings answer yes, uncertain or no. *Proved:* the answer is yes just when every best reconstruction has the borrowing. If only some do, it's uncertain, but it's no where the book or its second source has a gap.
- **What a link saves** is measured against the same tree without just that link. A borrower's branch shows its number even if that's 0.

### Clues

- **A clue takes two coincidences** between the same two books, and rests only on readings that survive. It's called two sources if every place that would explain them loses two other passages.
- **At most five are shown,** with misplacements tried first. A clue of two sources whose coincidences are few goes last, under “Could be chance”.
- **A damaged manuscript gets the clue that a lost copy would,** on either side of it, if a reading survives in a copy or borrower below it. The clue credits those wordings to its copies and never to a gap, and says where it has gaps. A gap with no reading below it supports no clue.
- **A clue never suggests a link that's drawn.** If its book has another second source, its button replaces that one, and says so.

### What's shown

- **The cards, a passage's inferences, the idle copies and the findings follow one list of the books.** Menus go by cost, and a book's borrowers by the order of their links. *Proved:* the list is Ω and then each of the tree's books, once each, in the tree's order and with its own first source, whatever the second sources.
- **The panels and the findings show the whole of a tie.** A card has little room, and may cut it short or show only “?”.
- **During a drag, the strip marks −1 or +1** on each passage that would be gained or lost. No move changes a passage by more.
- **A long list of passages,** in the panel or the strip, scrolls by whole rows, and says how many it has if some are out of sight. A label that's too long for a row is cut short, and has a tooltip.
- **Hebrew, Arabic and other text that runs from right to left** leaves the words and numbers around it in their order. In a sentence, such a name is between two marks that can't be seen. They're never saved or downloaded.

### Saving and Undo

- **A project keeps its table as it was given,** in the browser and in a file, and reads it by today's rules whenever it's opened.
- **A saved project is checked each time that it's opened,** and is refused if its tree breaks the rules above, or hasn't just its table's manuscripts. That every sound project does open is only tested.
- **The last 200 changes can be undone,** until you leave the page or change the project in another tab. A correction, such as ticking the box, is one step.
- **Nothing that's begun in one tab takes back what another has saved.** So a correction is refused if another tab has changed the table since it began.
- **Escape or a reload asks** before it discards what's in the table's dialog.

## Limits

- **The clues look just one move ahead,** and don't search for the best tree. A clue can also suspect the source in place of the borrower, with no word of doubt.
- **A slip in typed CSV can go unnoticed.** A stray comma in a row that stops early, or an unquoted speech that runs over two rows, makes a valid table with other readings.
- **In typed CSV, a space after a comma keeps the next cell's quotation marks from working.** The row `1, "he woke, he said", he called` is refused, and the refusal doesn't mention the space.
- **Unicode's compatibility ideographs make no variant.** Evening out accents also turns U+FA19 into U+795E, though fonts draw them differently.
- **The dialog's field is plain text,** so neighboring cells that run from right to left are shown there in that order. The line below it lists the manuscripts in their true order.
- **A manuscript has no short siglum for its card.** `Paris, BnF, lat. 1234` and `Paris, BnF, gr. 1234` are shortened alike there. The tooltip and the panel have the whole name.
- **A hidden column in “The readings” passes to another manuscript** when the table changes, since it's hidden by its position.
- **The search doesn't find what's left of a damaged cell,** though the table shows it.
- **A project that's too large for the browser's storage isn't kept there.** That's about 5 MB in Chromium. The page warns that it couldn't save, but a reload doesn't ask, and brings back the last project that was saved.
- **Saved work that can't be read isn't offered back.** The page shows the sample and says so. After the next change, that work is only in the browser's storage, under `project.unread`.
- **The findings can be misread.** Their labels aren't marked as text, so a spreadsheet may take `1.10` or `3-4` for a number or a date. A wording that it might run has `'` put before it, as in `'- Sire`. Tied wordings have bars between them, so a tie is ambiguous if they hold bars of their own.

## How long it takes

These times are for 40 manuscripts and 500 lines in their scribes' own spellings, with 38 lost copies, in Chromium. They vary by about a third from run to run. test/spellings.mjs measures the first three rows, and slow/spellings.mjs all of them.

| Wordings to a line | Tree | Second sources | Opening | A drop | Undo |
|-|-|-|-|-|-|
| about 36 | right | 0 | 1.5 s | 0.6 s | 1.3 s |
| about 36 | right | 4 | 3.5 s | 2.6 s | 3.5 s |
| about 36 | scrambled | 0 | 1.3 s | 0.8 s | 1.2 s |
| about 36 | scrambled | 4 | 6.0 s | 6.1 s | 6.0 s |
| about 23 | scrambled | 4 | 8.2 s | 8.1 s | 8.1 s |
| 3 or 4 | right | 0 | 0.8 s | 0.5 s | 0.9 s |
| 3 or 4 | right | 4 | 1.4 s | 1.3 s | 1.6 s |

The 23 wordings were the slowest that were tried, since more of them are shared, and so have to be searched for clues. Each second source doubles the counting. With all four, a step of a drag took up to 0.7 s. With 160 manuscripts, 1,000 passages and four wordings to each, opening took 2.4 s and a drop 1.5 s.

## The code

    stet prove          # proves the claims
    stet test --scripts # also needs Python 3 and Chromium
    stet release        # writes the site to site/dist

The rules are in site/src/rules, which has no vars or views. Its lemmas are in the folder proofs/ there.

| To | See |
|-|-|
| Read a table | splitting.stet finds its cells, and table_text.stet has every check and its message. spacing.stet has the ways of passing over spaces and unseen characters, and plain_words.stet drops capitals and punctuation. collation.stet is the table that's been read, and tells which cells are gaps. |
| Hold and change the tree | stemma.stet is the tree, and its parts in stemma/ have its edits, names, numbering, places and fitting to a table. descent.stet finds loops. |
| Count one passage | sankoff.stet and parsimony.stet do so for a plain tree. mixture.stet adds second sources, by trying each source for each scribe. |
| Weigh a table against a tree | evidence.stet does that, and its parts in evidence/ have the figures, what's known of each book, and a move's proved `Shift`. meaning.stet there has the terms of their claims. |
| Price every move at once | cut.stet cuts a branch off, and forecast.stet gives a `Forecast` for each way of joining it on again. This is the shortcut that's only tested, and clues.stet builds on it. |
| Draw, save and download | layout.stet places the cards, and direction.stet sets right-to-left names apart. project.stet is what's saved, sample.stet is the invented tale, and report.stet writes the findings. |

In site/src, desk.stet, focus.stet and drag.stet hold the state, project_files.stet opens and downloads files, and app.stet and views/ draw the page.

The tests are beside the code, and share their helpers through rules/helpers.tests and views/fixtures.tests. They compare counts, ties, ranges and borrowings with trying every history of small traditions, and read the answers back from the page. They write generated tables with each separator, line end and way of quoting, which must come back cell for cell. For the clues, they copy a text down trees with no second source and put a branch in each wrong place, and no scribe may be suspected. They also check that no cost covers a card's text, that the carried book's label covers no cost, that a second source's line crosses no card, and that a long list shows whole rows. test/right_to_left.mjs measures where each letter is drawn when the names, labels and wordings run from right to left.

The page uses Stet's look, data table, zoomable, undo, uploads, icons, dialogs, toasts, tabs, menus, tooltips and shortcuts. It leaves out extra/tree_view and its `movable`, which draw an indented outline, because a stemma needs branches that carry labels, a cost at every place during a drag, and drops that add a lost copy. It leaves out extra/panes because the panel has to go under the tree on a phone, and the data table's grid because readings aren't edited in place.
