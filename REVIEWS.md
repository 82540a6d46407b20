# Reviews

## 2027-01-09, at 9f89163

I found two bugs, and no wrong count or lost work.

### What I tried

All of it was on the built page, in Chromium.

- **Known answers.** For 246 small random traditions, with gaps and up to four second sources, ticked and unticked, I compared the figures, the branches' ranges and the findings with trying every history. I did so again after each of 574 edits by drag, menu or clue, and checked the cost that was promised. All agreed. In 2,152 more, with no gaps, no repeated coincidence left the page without a clue, and every move for a misplaced book lowered the count.
- **Text.** With the box ticked: the capitals and punctuation marks of Unicode 14, and 773 symbols and other signs that must still count. Also ditto marks, speeches, mixed separators and manuscripts called Ω and α.
- **Saved work.** Two tabs, a table replaced during a drag, Back to a tab that had gone stale, and Undo from inside the dialog. Files that were cut short, doubled, empty, looped, not UTF-8 or opened twice.
- **Size,** up to 160 manuscripts and 1,000 passages, and up to 43 wordings to a passage.

### Bugs, worst first

**1. A text in its scribes' own spellings freezes the page for minutes.**

Input: 40 manuscripts and 500 lines, where most manuscripts spell a line in their own way. Run this as `python3 slow.py 0.15 4 > slow.json`, open that file in the page, and drop M41 on M50.

```python
import json, random, sys
rate, seconds = float(sys.argv[1]), int(sys.argv[2])
random.seed(1)
copies = range(2, 80)  # Book n is copied from book n // 2, and books 40 to 79 survive.
def book(n): return "archetype" if n == 1 else {"lost" if n < 40 else "surviving": f"M{n}"}
def link(n, source): return {"book": book(n), "source": book(source)}
rows = ["Line," + ",".join(f"M{n}" for n in range(40, 80))]
for line in range(500):
    text = {1: "whan that april with his shoures soote droghte".split()}
    for n in copies:  # Each scribe respells each word at this rate.
        text[n] = [w[:-1] + random.choice("eyn") if random.random() < rate else w for w in text[n // 2]]
    rows.append(f"{line}," + ",".join(" ".join(text[n]) for n in range(40, 80)))
stemma = {"links": [link(n, n // 2) for n in copies],
          "second_links": [link(79 - 4 * i, 40 + 4 * i) for i in range(seconds)]}
print(json.dumps({"title": "Slow", "table": {"text": "\n".join(rows)}, "stemma": stemma}))
```

Right answer: a drop takes seconds at most. Spelling counts as a variant, so a plain transcription looks like this. README.md gives half a second for this size, doubled by each second source, which makes 8 seconds with four.

What it did: the tab froze for two minutes. The first two rows are the same tree with few variants.

| Arguments | Wordings to a passage | Second sources | Opening | A drop | Undo | Reload |
|-|-|-|-|-|-|-|
| `0.005 0` | 3.5 | 0 | 0.7 s | 0.6 s | 0.8 s | 1.1 s |
| `0.005 4` | 3.5 | 4 | 1.9 s | 2.0 s | 1.7 s | 2.0 s |
| `0.15 0` | 36 | 0 | 12 s | 9 s | 11 s | 11 s |
| `0.15 2` | 36 | 2 | 48 s | 35 s | 48 s | 45 s |
| `0.15 4` | 36 | 4 | 128 s | 118 s | not timed | not timed |

A like table of 58 manuscripts and 850 lines took 42 seconds for a drop with no second source, and 140 with two. With four it took 8 minutes to open. The project is kept in the browser, so each visit begins with that wait.

**2. Hiding one manuscript's column hides another's, once the table changes.** This one is small.

Input: in the sample, under “The readings”, open **Columns** and hide Bruges. Then use this as your own table:

    Passage,A,B,C
    1,oak,ash,oak

Right answer: A, B and C all show, since nobody hid B.

What it did: B is missing, and nothing says so. The row shows 1 change beside just `oak` and `oak`. A correction does it too: hide B, and reorder the columns to C, A, B. Then A is hidden, and B is back.

### For the owner to decide

Most of these are limits that README.md names. I tried each, and each could mislead or cost a user.

- **With the box ticked, different marks of damage agree, and can make a clue.** Put A and C under α, and B and D under β. Let C and D read `elm` in three passages, where A has `??`, `***` and `(…)`, and B has `. . .`, `†` and `⟨…⟩`. Unticked, every passage fits. Ticked, all three resist, and the page says that A may belong with B, since “they share 3 wordings”. Either way there are 6 changes, where blanks give 0. SPEC.md says that damage never counts as agreement. Should a cell that's all punctuation be a gap?
- **Restored letters count as read.** `the l[on]g frost` is a change from `the long frost` when unticked, and agrees with it when ticked.
- **A damaged source hides a clue.** Take A → B → C, with D and E under C. In two passages, A, D and E read `oak`, B reads `ash`, and C is `lac.`. The page says that no coincidence repeats, and puts 2 changes on the damaged C.
- **Some cells are altered with no warning.** Under the headings `P,A,B,C`, the row `1,he woke, he said,he woke` gives B `he said`, though C was meant to be blank. A pasted `"Come"` agrees with `Come`, and U+FA19 with U+795E.
- **Correcting a manuscript's name loses its place.** Rename Ely in the sample, and it goes under Ω, while Hereford passes to β. The dialog warns only of the first. Undo brings both back.
- **Saved work that can't be read isn't offered back,** and the warning goes at the next change.
- **The findings can be misread.** A lost book's `- Sire` is written as `'- Sire`, which keeps a spreadsheet from running it. A tie between `the long | frost` and `the great | frost` looks like a tie of four. A label such as `1.10` isn't marked as text. README.md names only the last.
