# Which Manuscript Copied Which

A movable family tree of manuscripts. Give it a table of how each manuscript words the same passages, and it counts the copying changes that your tree needs, shows what the lost copies could have read, and points to the passages that resist.

It's a web page with no server, written in Stet. Stet's pages are experimental, and this one has only been tried in Chromium.

    stet run --watch    # serves it at http://127.0.0.1:8080
    stet test --scripts # needs Node 22.15 or later, Python 3 and Chromium
    stet prove
    stet release        # writes the site to site/dist

## Using it

The page opens on an invented tale, in which two manuscripts are misplaced and one scribe used two sources.

- **Drag a manuscript** onto another to make that its source, or just above another to give the two a new lost source. Every place shows what it would do to the count, and the panel lists the passages gained and lost. From the keyboard, select a manuscript and use **Move**.
- **Pick a passage** in the strip or the table, to see its wordings run down the tree.
- **Select a manuscript** to read its text, surviving or reconstructed, and to add or remove lost copies.
- **Clues** lists repeated coincidences. Each points to a misplaced manuscript, or to a scribe who may have used two sources.
- **Draw a second source** from a book's panel, or by a clue's button.
- **Use your own table** takes CSV, or cells pasted from a spreadsheet: a column of passage labels, and then a column for each manuscript.
- **Hebrew, Arabic and other text that runs from right to left** leaves the words and numbers around it in their order. In a sentence, such a name is between two marks that can't be seen. They're never saved or downloaded.
- **A long list of passages,** in the panel or the strip, scrolls by whole rows, and says how many it has if some are out of sight. A label that's too long for a row is cut short, and has a tooltip.

Work is kept in the browser. The last 200 changes can be undone, until you leave the page or change the project in another tab. Escape or a reload asks before it discards what's in the table's dialog, and a correction is refused if another tab has changed the table since it began. **Project** saves it to a file, or downloads the findings as CSV.

## Ignoring capitals and punctuation

The table's dialog has a tick box for this, both for a new table and for a correction. While it's ticked, the figures, move costs, clues, borrowings and findings all go by these rules, and a note beside the figures says so.

- **Two cells of a passage have the same wording** if they match once capitals are lowered, punctuation is dropped and spaces are evened out. Spelling, accents and word division still count, so `to-day` is `today`, and `to day` isn't.
- **Capitals are those of any alphabet,** and σ and ς are alike. İ is lowered to i, and the capital ⹒ to ⁊. But ſ isn't s, and ß isn't ss, since those are spellings.
- **Punctuation is all that Unicode calls so,** except that & and ⁊ are words. Symbols, such as + and °, aren't punctuation.
- **A wording goes by its commonest form,** or on a tie by that of the earliest manuscript in the table. That's what a lost copy is said to read. A manuscript is always shown with its own form.
- **A cell that's all punctuation is a gap,** as `??`, `†` and `(…)` are, and is shown as it was written. Characters that can't be seen are passed over. That's the only gap that the box makes, and it never fills one.
- **Ticking it never raises a tree's count,** and unticking it brings every answer back. Either keeps the tree, and is one step of Undo.
- **It's kept with the project,** in the browser and in a file. A new table, the sample and older projects start unticked.

## Second sources

- **Any book but Ω may have one, and a tree may have four.** It can be any book but the first source, or one that would make a loop. It's drawn as a solid arrow, where a suggestion is dashed. A file that breaks these rules is refused.
- **A change is a wording that matches neither source.** The floor is the same, a gap is as free as a lost copy, and being a second source counts as having a copy.
- **A passage is borrowed** if the book reads as its second source and not as its first. The panel, a traced line and the findings say yes if that's so in every best reconstruction, and uncertain if it's so in only some. But in place of uncertain they say no where the book or its second source has a gap.
- **What a link saves** is measured against the same tree without just that link. A borrower's branch shows its number even if that's 0.
- **A move, or adding a lost copy, changes only first sources.** No place is offered that would make a loop, or give a book the same source twice. A book may still go beside one that borrows from it, since that does neither.
- **A book that's removed, or corrected out of the table,** loses its second source, and its borrowers pass to the book that takes its copies. If a book's two sources become one, the second is dropped.
- **Tidying spares any book that has or is a second source** when the button is pressed. It can still drop a link that saves nothing, by removing the only book between a borrower and its second source.
- **A clue never suggests a link that's drawn.** If its book has another second source, its button replaces that one, and says so. Clues of two sources that could well be chance go last, under “Could be chance”.

## How a table is split

- **The headings give the separator:** a tab if they have one, and otherwise the comma, semicolon or bar between them. One that's in quotation marks or has a space after it, as in `Paris, BnF`, is punctuation. If that leaves several or none, it's guessed from the rows, so check the names that the dialog lists.
- **A row may stop early,** and then ends in gaps. One that's longer than the headings is refused, or if its extra cells are blank, the dialog warns of it.
- **Straight quotation marks around a whole cell are CSV's,** and are dropped. A pasted `"Come"` looks just the same, so write “Come” if the marks matter.
- **Other quotation marks in pasted cells are kept,** as in `"Come" he said`, or a speech that closes in a later passage. If such a mark opens a cell, the table isn't CSV, so every cell keeps its marks. It's then refused if its rows differ in length, or if it has a cell of several lines.

## Which cells are gaps

A damaged or missing passage is a gap. What's left of it is shown as it was written, but never compared. A cell is a gap if:

- it's blank, or is only `?`, a dash (`-`, `–` or `—`), `…`, `...`, `lac` or `lac.`, in any capitals;
- square brackets anywhere in it hold only dots, ellipses, dashes (`-`, `–` or `—`), question marks and spaces, as in `the l[—]g` or `[– – –]`; or
- square brackets anywhere in it hold the whole word lac, lacuna, damaged, missing or illegible, in any capitals, alone or among other words, as in `[ Lacuna ]` or `[two words missing]`.

**Any other mark is read as a wording,** unless it's all punctuation and [that's ignored](#ignoring-capitals-and-punctuation). That includes a bare `lacuna` or `missing`, since a text may have those words, and `[lace]`, `[and] so` and `and so...`. Brackets count in pairs, which may be nested, and a word is a run of letters and digits. Characters that can't be seen are passed over.

A saved project keeps its table as it was given, so it's counted by this rule whenever it's opened.

## The rules that it keeps

A *book* is a manuscript or a lost copy. A *reconstruction* gives a wording to every lost copy and every gap, and a *best* one needs the fewest changes.

The proofs cover the counting and the changes to the tree. They don't say how long an answer takes, or that one comes. These jobs are only tested, for every rule below:

- **Reading the table:** splitting it into cells, evening out spaces, accents and unseen characters, and telling which cells are gaps.
- **Showing the answers,** in the tree, the panels and the findings, and that a drop, a button or the tick box does what was meant.
- **The places and costs shown during a drag,** in **Move**, on a clue's move and in the menu of second sources. The costs come from a shortcut, which is compared with the proved count on generated trees.
- **The clues, Undo and saving,** including that nothing begun in one tab takes back what another has saved.

| Rule | What's proved | What else is only tested |
|-|-|-|
| The count is the true minimum for the tree as drawn, with its second sources. | In each passage and in all, some reconstruction needs just that many changes. None needs fewer, even with wordings that no manuscript has. | |
| No tree can go below the floor. | A passage's floor is one less than its number of surviving wordings, or 0 if it has none. No tree of all the manuscripts needs fewer, whatever its second sources. The passages that resist are just those above their floor. | |
| A damaged or missing passage never counts as agreement or as a change. | A cell that's [taken for a gap](#which-cells-are-gaps) agrees with nothing, and is counted as if the book were lost there. If all that survives of a passage agrees, there's no change. A change can be placed at a gap only if the book has copies or borrowers. | That a clue rests only on readings that survive, and credits none to a gap. |
| Surviving readings are never altered. | Once a cell is read, it keeps its text, with the box ticked or not. Unticked, two surviving cells agree just when they have the same text. Every reconstruction keeps each surviving wording, and an inference is never given as a surviving reading. A lost book's full name is never a manuscript's. | That no edit to the tree touches the saved table. |
| Ignoring capitals and punctuation never raises a tree's count. | That's so in each passage and in all, whatever the second sources. No gap is filled, and one is made just where nothing is left of a cell. Two other cells agree just when they match without capitals and punctuation, and a wording goes by a form that one of its manuscripts has. | Lowering the capitals, dropping the punctuation and telling that nothing is left. That the form is the commonest, and that unticking brings every answer back. |
| Equally good reconstructions are shown as uncertain. | A book's possible wordings are just those that it has in some best reconstruction, or none if the passage survives nowhere. A change is certain just when every best reconstruction has it, and possible when only some do. A branch's range has just the numbers of changes that its scribe makes in best reconstructions. | That the panels and the findings show the whole tie. A card has little room, and may cut it short or show only “?”. |
| A borrowing is shown as certain only if every best reconstruction has it. | The answer is yes just when all of them have it. If only some do, it's uncertain, but it's no where the book or its second source has a gap. | What a link saves. |
| A move shows the evidence gained and lost. | Given the trees before and after, the passages gained are just those that need fewer changes, and those lost need more. The figures are the two trees' totals. | That no passage moves by more than the strip's ±1. |
| No book descends from itself. | No tree has a loop through any mix of first and second sources. Each book is in it once, and all but Ω have one first source. At most four have a second, which is in the tree and isn't their first. | |
| A book can go anywhere that's sound. | The places allowed are all those that make no loop, except under either of its sources, or beside itself or Ω. The second sources allowed are all those that make no loop and aren't its sources already, within the limit of four. | |
| The tree changes only as it's told to. | A move, or adding a lost copy, changes only the first sources that it names. Drawing or removing a second source changes no other link. A removed book's copies and borrowers go to its source, and a second link is dropped only if it's that book's own or has become a first. No move or tidying loses or adds a manuscript, and tidying keeps both books of every second link. | The rest of tidying: that it removes just the lost copies that explain nothing, leaves the other books where they were, and keeps the count. |
| The books that are drawn and listed are just the tree's, in its own order. | The list that the page draws from is Ω and then each of the tree's books, once each, in the tree's order and with its own first source, whatever the second sources. | That the cards, a passage's inferences, the idle copies and the findings follow that list. Menus go by cost, and a book's borrowers by the order of their links. |
| The tree has just the table's manuscripts. | When the table is corrected, the copies and borrowers of a manuscript that has gone pass to the nearest book above it that stays. A second source that's now also the first is dropped. Every other link is kept if both its books stay. Only new manuscripts are added, under Ω. One that's renamed counts as gone, and as new. | |

Some rules are checked each time, as the page runs. A saved project is refused if its tree breaks the rules above, or hasn't just its table's manuscripts. The manuscripts are checked again at each count. A change to the tree is stopped if it names a book that isn't there, makes a loop or breaks the rules for second sources. That every sound project does open is only tested.

The tests compare counts, ties, ranges and borrowings with trying every history of small traditions, and read the answers back from the page. They write generated tables with each separator, line end and way of quoting, which must come back cell for cell. For the clues, they copy a text down trees with no second source and put a branch in each wrong place, and no scribe may be suspected. They also check that no cost covers a card's text, that the carried book's label covers no cost, that a second source's line crosses no card, and that a long list shows whole rows. A script measures where each letter is drawn when the names, labels and wordings run from right to left.

## Choices that the brief left open

- **An omission, `om.`, is a wording,** since a copy can inherit it.
- **Spelling makes a variant, and so do capitals and punctuation unless they're ignored.** The kind or number of spaces between words doesn't, and nor does the encoding of an accent, a zero-width space, a soft hyphen or a mark of direction. A joiner or a variation selector does, since it shapes a letter. Regularize the table first if you want less.
- **Every change counts as one,** so the count can't tell which end of the tree is the top. The top is always a lost archetype, Ω. To make a survivor the original, let it be Ω's only copy.
- **A lost book that has a manuscript's name** is called, say, “Ω (lost)”. Its card just has its dashed edge.
- **A damaged manuscript that has copies** doesn't hide a change between its source and them. That change is counted, and may be placed at the damaged one.
- **A damaged manuscript gets the clue that a lost copy would,** on either side of it, if a reading survives in a copy or borrower below it. The clue credits those wordings to its copies, and says where it has gaps. A gap with no reading below it supports no clue.
- **A clue takes two coincidences** between the same two copies. It's called two sources if every place that would explain them loses two other passages, and it's marked as possible chance if the coincidences are few. At most five are shown, with misplacements tried first. They look one move ahead, and don't search for the best tree.

## How long it takes

These times are for 40 manuscripts and 500 lines in their scribes' own spellings, with 38 lost copies, in Chromium. They vary by about a third from run to run. test/spellings.mjs measures the first three rows, and slow/spellings.mjs all of them.

| Wordings to a line | Tree | Second sources | Opening | A drop | Undo |
|-|-|-|-|-|-|
| about 36 | right | 0 | 1.5 s | 0.6 s | 1.3 s |
| about 36 | right | 4 | 3.5 s | 2.6 s | 3.5 s |
| about 36 | scrambled | 0 | 1.3 s | 0.8 s | 1.2 s |
| about 36 | scrambled | 4 | 6.0 s | 6.1 s | 6.0 s |
| about 23 | scrambled | 4 | 8.2 s | 8.1 s | 8.1 s |
| 3 or 4 | right | 0 | 0.8 s | 0.5 s | 0.9 s |
| 3 or 4 | right | 4 | 1.4 s | 1.3 s | 1.6 s |

The 23 wordings were the slowest that were tried, since more of them are shared, and so have to be searched for clues. Each second source doubles the counting. With all four, a step of a drag took up to 0.7 s. With 160 manuscripts, 1,000 passages and four wordings to each, opening took 2.4 s and a drop 1.5 s.

## Limits

- **Restored letters don't make a gap.** `the l[on]g frost` is a wording, so it counts as a change from `the long frost` unless punctuation is ignored. So do `. . .` and `??`, and `]ng frost` counts either way.
- **A pasted `"Come"` loses its quotation marks,** and so agrees with `Come` even when punctuation counts. Keeping them would misread a tab-separated file that quotes its cells.
- **Ignoring punctuation also ignores an editor's brackets,** so `[and] so` agrees with `and so`, and `om.` with `om`.
- **The dialog refuses a table whose first column is wholly empty,** heading included, since it can't tell whether the next has labels or a manuscript. Delete that column, or give it a heading. That goes for a Markdown table too, whose rows begin with a bar. A project that was saved with such a table still opens, but has to be mended that way before it can be corrected.
- **The dialog doesn't ask for the separator, or show the cells.** Headings such as `Passage;A,1;B,2` leave it to a guess. And in typed CSV, a stray comma in a row that stops early, or an unquoted speech that runs over two rows, makes a valid table with other readings.
- **Saved work that can't be read isn't offered back.** The page shows the sample and says so. After the next change, that work is only in the browser's storage, under `project.unread`.
- **A project that's too large for the browser's storage isn't kept there.** That's about 5 MB in Chromium. The page warns that it couldn't save, but a reload doesn't ask, and brings back the last project that was saved.
- **In typed CSV, a space after a comma keeps the next cell's quotation marks from working.** `1, "he woke, he said", he called` is refused, and the refusal doesn't mention the space.
- **A clue can suspect the source in place of the borrower,** with no word of doubt.
- **A hidden column in “The readings” passes to another manuscript** when the table changes, since it's hidden by its position.
- **The search doesn't find what's left of a damaged cell,** though the table shows it.
- **A spreadsheet can misread the findings.** Their labels aren't marked as text, so it may take `1.10` or `3-4` for a number or a date. A wording that it might run has `'` put before it, as in `'- Sire`. Tied wordings have bars between them, so a tie is ambiguous if they hold bars of their own.
- **Unicode's compatibility ideographs make no variant.** Evening out accents also turns U+FA19 into U+795E, though fonts draw them differently.
- **The dialog's field is plain text,** so neighboring cells that run from right to left are shown there in that order. The line below it lists the manuscripts in their true order.
- **A manuscript has no short siglum for its card.** `Paris, BnF, lat. 1234` and `Paris, BnF, gr. 1234` are shortened alike there. The tooltip and the panel have the whole name.

## The code

- site/src/rules has no vars or views. sankoff.stet and parsimony.stet explain one passage, and mixture.stet does so with second sources, by trying each source for each scribe. stemma.stet is the tree, descent.stet finds its loops, collation.stet is the table, plain_words.stet drops capitals and punctuation, direction.stet sets right-to-left names apart, and evidence.stet weighs one against the other. forecast.stet and clues.stet build on that, and the lemmas are in proofs/.
- desk.stet, focus.stet and drag.stet hold the state, and site/src/views draws it.

It uses Stet's look, data table, zoomable, undo, uploads, icons, dialogs, toasts, tabs, menus, tooltips and shortcuts. It leaves out extra/tree_view and its `movable`, which draw an indented outline, because a stemma needs branches that carry labels, a cost at every place during a drag, and drops that add a lost copy. It leaves out extra/panes because the panel has to go under the tree on a phone, and the data table's grid because readings aren't edited in place.
