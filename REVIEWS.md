# Reviews

## 2027-01-09, at 9f89163

I found two bugs, and no wrong count or lost work.

### What I tried

All of it was on the built page, in Chromium.

- **Known answers.** For 246 small random traditions, with gaps and up to four second sources, ticked and unticked, I compared the figures, the branches' ranges and the findings with trying every history. I did so again after each of 574 edits by drag, menu or clue, and checked the cost that was promised. All agreed. In 2,152 more, with no gaps, no repeated coincidence left the page without a clue, and every move for a misplaced book lowered the count.
- **Text.** With the box ticked: the capitals and punctuation marks of Unicode 14, and 773 symbols and other signs that must still count. Also ditto marks, speeches, mixed separators and manuscripts called Ω and α.
- **Saved work.** Two tabs, a table replaced during a drag, Back to a tab that had gone stale, and Undo from inside the dialog. Files that were cut short, doubled, empty, looped, not UTF-8 or opened twice.
- **Size,** up to 160 manuscripts and 1,000 passages, and up to 43 wordings to a passage.

### Bugs, worst first

**1. A text in its scribes' own spellings freezes the page for minutes.**

Input: 40 manuscripts and 500 lines, where most manuscripts spell a line in their own way. Run this as `python3 slow.py 0.15 4 > slow.json`, open that file in the page, and drop M41 on M50.

```python
import json, random, sys
rate, seconds = float(sys.argv[1]), int(sys.argv[2])
random.seed(1)
copies = range(2, 80)  # Book n is copied from book n // 2, and books 40 to 79 survive.
def book(n): return "archetype" if n == 1 else {"lost" if n < 40 else "surviving": f"M{n}"}
def link(n, source): return {"book": book(n), "source": book(source)}
rows = ["Line," + ",".join(f"M{n}" for n in range(40, 80))]
for line in range(500):
    text = {1: "whan that april with his shoures soote droghte".split()}
    for n in copies:  # Each scribe respells each word at this rate.
        text[n] = [w[:-1] + random.choice("eyn") if random.random() < rate else w for w in text[n // 2]]
    rows.append(f"{line}," + ",".join(" ".join(text[n]) for n in range(40, 80)))
stemma = {"links": [link(n, n // 2) for n in copies],
          "second_links": [link(79 - 4 * i, 40 + 4 * i) for i in range(seconds)]}
print(json.dumps({"title": "Slow", "table": {"text": "\n".join(rows)}, "stemma": stemma}))
```

Right answer: a drop takes seconds at most. Spelling counts as a variant, so a plain transcription looks like this. README.md gives half a second for this size, doubled by each second source, which makes 8 seconds with four.

What it did: the tab froze for two minutes. The first two rows are the same tree with few variants.

| Arguments | Wordings to a passage | Second sources | Opening | A drop | Undo | Reload |
|-|-|-|-|-|-|-|
| `0.005 0` | 3.5 | 0 | 0.7 s | 0.6 s | 0.8 s | 1.1 s |
| `0.005 4` | 3.5 | 4 | 1.9 s | 2.0 s | 1.7 s | 2.0 s |
| `0.15 0` | 36 | 0 | 12 s | 9 s | 11 s | 11 s |
| `0.15 2` | 36 | 2 | 48 s | 35 s | 48 s | 45 s |
| `0.15 4` | 36 | 4 | 128 s | 118 s | not timed | not timed |

A like table of 58 manuscripts and 850 lines took 42 seconds for a drop with no second source, and 140 with two. With four it took 8 minutes to open. The project is kept in the browser, so each visit begins with that wait.

**2. Hiding one manuscript's column hides another's, once the table changes.** This one is small.

Input: in the sample, under “The readings”, open **Columns** and hide Bruges. Then use this as your own table:

    Passage,A,B,C
    1,oak,ash,oak

Right answer: A, B and C all show, since nobody hid B.

What it did: B is missing, and nothing says so. The row shows 1 change beside just `oak` and `oak`. A correction does it too: hide B, and reorder the columns to C, A, B. Then A is hidden, and B is back.

### For the owner to decide

Most of these are limits that README.md names. I tried each, and each could mislead or cost a user.

- **With the box ticked, different marks of damage agree, and can make a clue.** Put A and C under α, and B and D under β. Let C and D read `elm` in three passages, where A has `??`, `***` and `(…)`, and B has `. . .`, `†` and `⟨…⟩`. Unticked, every passage fits. Ticked, all three resist, and the page says that A may belong with B, since “they share 3 wordings”. Either way there are 6 changes, where blanks give 0. SPEC.md says that damage never counts as agreement. Should a cell that's all punctuation be a gap?
- **Restored letters count as read.** `the l[on]g frost` is a change from `the long frost` when unticked, and agrees with it when ticked.
- **A damaged source hides a clue.** Take A → B → C, with D and E under C. In two passages, A, D and E read `oak`, B reads `ash`, and C is `lac.`. The page says that no coincidence repeats, and puts 2 changes on the damaged C.
- **Some cells are altered with no warning.** Under the headings `P,A,B,C`, the row `1,he woke, he said,he woke` gives B `he said`, though C was meant to be blank. A pasted `"Come"` agrees with `Come`, and U+FA19 with U+795E.
- **Correcting a manuscript's name loses its place.** Rename Ely in the sample, and it goes under Ω, while Hereford passes to β. The dialog warns only of the first. Undo brings both back.
- **Saved work that can't be read isn't offered back,** and the warning goes at the next change.
- **The findings can be misread.** A lost book's `- Sire` is written as `'- Sire`, which keeps a spreadsheet from running it. A tie between `the long | frost` and `the great | frost` looks like a tie of four. A label such as `1.10` isn't marked as text. README.md names only the last.

## 2027-01-09, again, at 88ed6f9

I found one more bug, in how a move is shown, and no wrong count or lost work. The code hasn't changed since the review above, so its two bugs stand.

### What I tried

All of it was on the built page, in Chromium, where the review above didn't look.

- **A known borrower.** I drew 786 right trees, each with one scribe who followed a second source in half the passages. Some passage resisted in 655, and all of those got a clue. In 625, one of the clues' buttons made every passage fit. In the last 219, I also checked that no suggestion's line crossed a card.
- **Random use.** Over 7,000 clicks, double clicks, drags, keys, corrections and reloads, with Undo during a drag or in a menu. Nothing panicked, and the tree and figures came back from each reload.
- **Other ways in.** Touch on a phone's screen, a pinch that starts on two cards, the keyboard alone, a drag while zoomed in, and a chain of 30 copies.
- **Long texts.** With 8 manuscripts and 20,000 passages, opening and a drop took under four seconds each. Scrolling a book's text of 300 very uneven passages skipped none. I also filled the browser's storage.
- **Tables and names.** Rows that are manuscripts, about 30 oddly spaced or quoted tables, Hebrew and Arabic sigla, and sorting and searching “The readings”.

### The bug

**A move onto a manuscript with a Hebrew or Arabic name shows its counts backwards.**

Input: use this as your own table. The first manuscript is aleph, U+05D0, which is the usual siglum of Codex Sinaiticus. Drop B on aleph, and then drop A on aleph.

    Passage,א,A,B,D
    1,oak,ash,oak,ash
    2,oak,ash,oak,ash
    3,oak,ash,oak,ash

Right answer: the first drop takes the count from 6 to 3, so the foot of the panel should name the source and then say `6 → 3 −3`. The second takes it back, and should say `3 → 6 +3`.

What it did: from left to right, the screen has these, each with the aleph at the far end.

| Drop | The count | On the screen |
|-|-|-|
| B on aleph | falls from 6 to 3 | `B copied from 3− 3 → 6` |
| A on aleph | rises from 3 to 6 | `A copied from 3+ 6 → 3` |

So the arrow says that the better tree is worse, and the worse one better. “Changes needed”, the color and the lists of passages are right. An Arabic siglum, U+0623, does the same. The page's text is in the right order, so it takes a screenshot to see this.

### For the owner to decide

- **A clue can suspect the source in place of the borrower, with no word of doubt.** For A to E, let passages 1 to 4 be `oak,ash,ash,oak,ash`, 5 to 8 be `oak,oak,ash,oak,ash`, and 9 to 12 be `oak,ash,ash,oak,oak`. Drop C on B. Drawing C as E's second source saves 8, and makes every passage fit. But the clues say that A may belong with D, and that C's scribe may have used E, for 4 each. They leave out the usual “The borrowing could also have run from C to E”. In 30 of my 655 trees, the clues likewise missed the one link that explained everything. README.md says that they don't search for the best tree. Should they still name that link?
- **Typed CSV with a space after each comma can't have quotation marks.** Under `Passage, A, B`, the row `1, he woke, he said, he called` is refused, since a comma “needs quotation marks”. Then `1, "he woke, he said", he called` is refused too, with “Check that its quotation marks are in pairs”. They are, and nothing mentions the space.
- **A sheet whose first column is empty gets its labels as a manuscript.** `,Passage,A,B` over `,1,oak,oak` gives three manuscripts and 1 change. Any other empty column is passed over. Only the dialog's list of names shows it.
- **A project of over about 5 MB isn't kept in the browser.** With 16 manuscripts and 4,000 long lines, the page says that it couldn't save. But a reload doesn't ask, and brings back the project before. README.md gives no limit.
- **The search skips what's left of a damaged cell.** In the sample, `and they t[` finds nothing, though Ely's Line 5 shows it.
