# Which Manuscript Copied Which

A movable family tree of manuscripts. Give it a table of how each manuscript words the same passages, and it counts the copying changes that your tree needs, shows what the lost copies could have read, and points to the passages that resist.

It's a web page with no server, written in Stet. Stet's pages are experimental, and this one has only been tried in Chromium.

    stet run --watch    # serves it at http://127.0.0.1:8080
    stet test           # needs Node 22.15 or later, and Chromium
    stet prove
    stet release        # writes the site to site/dist

## Using it

The page opens on an invented tale, in which two manuscripts are misplaced and one scribe used two sources.

- **Drag a manuscript** onto another to make that its source, or just above another to give the two a new lost source. Every place shows what it would do to the count, and the panel lists the passages gained and lost. From the keyboard, select a manuscript and use **Move**.
- **Pick a passage** in the strip or the table, to see its wordings run down the tree.
- **Select a manuscript** to read its text, surviving or reconstructed, and to add or remove lost copies.
- **Clues** lists repeated coincidences. Each points to a misplaced manuscript, or to a scribe who may have used two sources.
- **Use your own table** takes CSV, or cells pasted from a spreadsheet: a column of passage labels, and then a column for each manuscript.

Work is kept in the browser, and every change can be undone until you leave the page. **Project** saves it to a file, or downloads the findings as CSV.

## Which cells are gaps

A damaged or missing passage is a gap. What's left of it is shown as it was written, but never compared. A cell is a gap if:

- it's blank, or is only `?`, a dash (`-`, `–` or `—`), `…`, `...`, `lac` or `lac.`, in any capitals;
- square brackets anywhere in it hold only dots, ellipses, dashes (`-`, `–` or `—`), question marks and spaces, as in `the l[—]g` or `[– – –]`; or
- square brackets anywhere in it hold the whole word lac, lacuna, damaged, missing or illegible, in any capitals, alone or among other words, as in `[ Lacuna ]` or `[two words missing]`.

**Any other mark is read as a wording.** That includes a bare `lacuna` or `missing`, since a text may have those words, and `[lace]`, `[and] so` and `and so...`. Brackets count in pairs, which may be nested, and a word is a run of letters and digits.

A saved project keeps its table as it was given, so it's counted by this rule whenever it's opened.

## The rules that it keeps

| Rule | What's proved | What's only tested |
|-|-|-|
| The count is the true minimum for the tree as drawn. | For every passage and every tree, some choice of wordings needs just that many changes, and none needs fewer, even with wordings that no manuscript has. | Adding up the passages, and the number that no tree can go below. |
| A damaged or missing passage never counts as agreement or as a change. | A gap never becomes a wording, and the minimum leaves it as free as a lost copy. If all that survives of a passage agrees, there's no change. | Which cells are gaps, that each mark of damage gives the same count, drag costs, clues and findings as a blank, and that no clue's coincidences rest on one. |
| Surviving readings are never altered. | Each cell keeps the text that was read for it, two cells have the same wording just when they have the same text, and every reconstruction keeps each surviving wording. | Splitting the table into cells. |
| Equally good reconstructions are shown as uncertain. | Of the wordings in the table, a copy is given all those that it has in some best reconstruction, and no others. The same goes for whether a branch has a change. | That the page shows them all, and calls them uncertain. |
| The tree is always a tree. | Every copy has one source, none is there twice, and there's no loop. Giving a copy a new source changes no other link. A tree that's fitted to a table has all its manuscripts. | That a drop makes the move that was meant. A saved tree is checked each time that it's read. |

The proofs are about calls that return, and none is about what's drawn. The costs shown during a drag come from a shortcut, which is tested against the proved count on generated trees. The clues, the layout and the files are tested too, and page tests read back the figures, lists and lines, and check that no cost covers a card's text.

## Choices that the brief left open

- **An omission, `om.`, is a wording,** since a copy can inherit it.
- **Spelling, capitals and punctuation make a variant.** Spacing and the encoding of an accent don't. Regularize the table first if you want less.
- **Every change counts as one,** so the count can't tell which end of the tree is the top. The top is always a lost archetype, Ω. To make a survivor the original, let it be Ω's only copy.
- **A damaged manuscript that has copies** doesn't hide a change between its source and them. That change is counted, and may be placed at the damaged one.
- **A clue takes two coincidences** between the same two copies. It's called two sources if moving the copy would lose two other passages, and it's marked as possible chance if the coincidences are few. At most five are shown, with misplacements tried first. They look one move ahead, and don't search for the best tree.
- **A second source is only suggested.** It's never part of the count.

With 40 manuscripts and 500 passages, a drag stays responsive and a drop took about half a second.

## The code

- site/src/rules has no vars or views. sankoff.stet and parsimony.stet explain one passage, with their lemmas in proofs/. stemma.stet is the tree, collation.stet is the table, and evidence.stet weighs one against the other. forecast.stet and clues.stet build on that.
- desk.stet, focus.stet and drag.stet hold the state, and site/src/views draws it.

It uses Stet's look, data table, zoomable, undo, uploads, icons, dialogs, toasts, tabs, menus, tooltips and shortcuts. It leaves out extra/tree_view and its `movable`, which draw an indented outline, because a stemma needs branches that carry labels, a cost at every place during a drag, and drops that add a lost copy. It leaves out extra/panes because the panel has to go under the tree on a phone, and the data table's grid because readings aren't edited in place.
