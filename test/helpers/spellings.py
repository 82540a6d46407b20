# Prints a project of 40 manuscripts and 500 lines, in their scribes' own spellings. The arguments
# are the rate at which a scribe respells a word, and the number of second sources.
import json, random, sys
rate, seconds = float(sys.argv[1]), int(sys.argv[2])
random.seed(1)
copies = range(2, 80)  # Book n is copied from book n // 2, and books 40 to 79 survive.
def book(n): return "archetype" if n == 1 else {"lost" if n < 40 else "surviving": f"M{n}"}
def link(n, source): return {"book": book(n), "source": book(source)}
rows = ["Line," + ",".join(f"M{n}" for n in range(40, 80))]
for line in range(500):
    text = {1: "whan that april with his shoures soote droghte".split()}
    for n in copies:  # Each scribe respells each word at this rate.
        text[n] = [w[:-1] + random.choice("eyn") if random.random() < rate else w for w in text[n // 2]]
    rows.append(f"{line}," + ",".join(" ".join(text[n]) for n in range(40, 80)))
stemma = {"links": [link(n, n // 2) for n in copies],
          "second_links": [link(79 - 4 * i, 40 + 4 * i) for i in range(seconds)]}
print(json.dumps({"title": "Slow", "table": {"text": "\n".join(rows)}, "stemma": stemma}))
