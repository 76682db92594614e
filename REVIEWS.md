# Reviews

## 2027-01-09, of 8766f56

**Tried,** on the built page in Chromium: the ticket's bolt and tap drill charts in each shape, with
their rings, Undo and reloads; some 70 formulas as a handbook might spell them; odd text; two tabs;
walls' files that were cut short, doubled, respaced or opened twice; printing to PDF; and a wall of 50
rules with 120 marks each, which shows in under 4 s. Through a test that isn't kept, 12,000 generated
rules, of which 5,700 were drawn, gave no panic, no reading out of line and no label off the sheet.
I found no bug in Marks only itself.

### Bugs, worst first

1. **A cube or fourth root that's written `³√` or `⁴√` gives a wrong chart, with no warning.**
   - Input: `d = 1.72 ³√(T/s)`, with T from 1000 to 1000000 and s from 20 to 100. Put 320000 and 40 on
     the ruler.
   - Right: 34.4, since the cube root of 8000 is 20. Or else a refusal, as for the other spellings that
     README.md says can be read two ways. The raised 3 has a space before it, and touches the root.
   - Seen: **d = 455 ±1.3%**, which is 1.72³ times the square root. The sheet's heading reads
     `1.72³ √(T/s)`, which looks almost the same as what was typed.
   - Likewise, `d = 1.2 ⁴√(P/n)` at 16 and 1 reads 8.29 for 2.4, and `w = b ³√a` at b = 8 and a = 2
     reads 724 for 10.1. `∛`, which the sheet itself prints for `cbrt`, is refused as input.
2. **The page's own example is said to be a formula that it can't draw, if a range starts at 0.**
   - Input: `1/R = 1/a + 1/b` or `R = a b/(a + b)`, with a from 0 to 100 and b from 1 to 100.
   - Right: a chart, or a message that a's range has to start above 0. The hint under the field offers
     the first formula, README.md lists the second as a sum, and the first is drawn with a from 1.
   - Seen: "This page can’t find three scales for that formula. It can draw a sum such as a² + b², …".
     Nothing points to the range, so its author would give the rule up.
3. **An answer's range that's left empty can leave out answers that the inputs give.**
   - Input: `s = v t + 4.9 t^2`, with v from −10 to 20, t from 0 to 40, and no range for s. Put −10 and
     1 on the ruler.
   - Right: s = −5.1. README.md says "Leave the answer's range empty to get all that they give."
   - Seen: the scale runs from 0 to 8700, and the board says "The ruler misses the scale of s." Asking
     for s from −5 to 0 is refused with "None of these values give a s from −5 to 0", which is false.
4. **One pasted character, U+FFFE, spoils the saved SVG.** Text that's copied from a PDF can have it in
   place of a hyphen.
   - Input: on the first sample, paste "Use cool", U+FFFE and "ant" as the advice, and press SVG.
   - Right: a drawing that opens, as it does when control characters are pasted.
   - Seen: the file is saved with no warning, and isn't well-formed XML. Chromium shows "Invalid
     character U+FFFE", and none of the scales.

### Gaps for the owner to decide

README.md or the ticket allows each of these. I tried them, and they could hurt a user.

- **Marks only can print a scale that can't be read.** Take `N = 1000 V/(pi D)`, straight and upright,
  with V from 10 to 200. Mark V with stainless steel = 15, mild steel = 25, grey cast iron = 30,
  free-cutting brass = 60 and aluminium alloy = 100, and check its box. Four of the five wedges have no
  name, and there are no ticks to tell them by. The board lists them, but the sheet says nothing, and
  its example still names "stainless steel". *Fit for me* can lose a name too: it drops "aluminium"
  from the spindle sample, when that's straight with V's box on.
- **Marks only on an answer leaves its stated error in place.** Give the bolt chart's T one mark and
  check its box. The sheet still says to read T, to ±2.1%, from a scale with only its ends numbered.
- **A name can still be printed beside the wrong scale.** On the tap drill chart with only d's box on,
  M10, M12 and M16 stand among the drill's sizes. When it's circular with only D's box on, the drill's
  17.5 stands between M20 and M24.
- **A power that's a fraction, or a root before a slash, is read one way without a question.**
  `Q = 1.84 L h^3/2` at 2 and 0.25 reads 0.0288, where the weir formula gives 0.46. `T = 2π√L/g` at 1
  and 9.81 reads 0.64, where a pendulum's period is 2.01. README.md warns only of the first, and the
  page of neither.
- **"No mark is large enough" can be printed when one is listed.** On the tap drill chart with d cut to
  20, M20 and 1 read 19 and get that sentence. Only the board says that the 21 drill is off the scale.
- **A small error near zero is understated.** On the brace sample, 15 and 8 read 17 cm ±9 cm. The slip
  that costs 17 cm at 0 and 0 would cost about 13 cm or more here, the worse way.
- **With README.md's kinked formula,** 1.5 and 1.5 are printed as reading 4, where README.md says that
  the chart gives 3. No ordinary sum or product did this.
- **If the saved wall is damaged, the page offers no way to get any of it back.** With its last five
  characters cut off, both of its rules gave way to the samples. The text is only in `wall.unread`.

## 2027-01-09, second review, of f0adf79

The code hasn't changed since the review above, so its four bugs are still open.

**Tried,** on the built page in Chromium, where that review didn't look: the stated error when the
answer's range is cut short, against 200 by 200 readings; reading the samples by their unnumbered
ticks; some 80 more rules, with poles, negative ranges and extreme numbers; Ctrl+Z in fields and
controls; Escape, zoom and touch in a drag; reordering the wall; Put it back; full storage; A3 and
Tabloid PDFs; and phones' widths. I also generated 3,000 rules in dragged frames, and read the 1,876
that were drawn from their SVG alone, with the browser's own text boxes. No numbers or titles
overlapped or left the chart's area. No ruler through two numbered ticks crossed the answer's scale
between the wrong numbers, or where the formula has no answer.

### Bugs, worst first

1. **The sheet can state an error that's 50 to thousands of times too small,** when the answer's range
   starts at 0 and is cut well short of what the inputs give.
   - Input: a weir, `Q = 1.84 (H - h)^1.5`, with H and h from 0 to 10, and Q from 0 to 1. Put 5.5 and 5
     on the ruler.
   - Right: about ±0.1. Q's whole scale is 5.1 mm long, and the sheet allows a slip of 0.35 mm at each
     scale. The board itself gives this reading as 0.651 ±0.11, and the median over 200 by 200
     readings is ±0.10. Even a reading of 0.002 is ±0.015.
   - Seen: **"Likely reading error in Q: ±0.0021. At the hardest spot, it's ±0.0027."** That's printed
     straight under the example. Those figures hold only for an answer of 0.
   - Likewise `I = b h^3/12`, with b from 0 to 100, h from 0 to 300 and I from 0 to 1000, whose scale is
     full length. The sheet says ±0.0022, and ±0.14 at the hardest spot. Its example of 6 and 10 is
     500 ±170 on the board, and the median over 200 by 200 readings is ±41.
   - The figures do follow README.md's 15 by 15 readings, but they aren't the likely reading error that
     SPEC.md asks for.
2. **Unnumbered ticks change their step between two numbers, so counting them gives a wrong answer.**
   - Input: the spindle sample, as on a first visit. Lay a ruler from V = 95 to D = 5, and read N from
     the sheet, not from the board.
   - Right: 6050, to the ±3.4% that the board gives. Four ticks between 5000 and 10 000 should be 6000,
     7000, 8000 and 9000, or else the sheet should show what they are.
   - Seen: those four are **5500, 6000, 7000 and 8000**. The ruler crosses at the second, so it reads as
     about 7000. That's 16% high, on a sheet that says ±10% at its hardest spot. The ticks are short and
     medium by turns, 1.2 to 2.2 mm apart, which doesn't tell their values.
   - The shaft sample does it too. Between P = 50 and 100, its ticks are 55, 60, 70, 80 and 90.
   - Each tick is round, in order and in its true place, so no claim is broken.

### Gaps for the owner to decide

- **Rounding an end outward can cross a pole, and the refusal then blames the values that were typed.**
  `w = a/(1 - b)`, with a from 1 to 10 and b from 0 to 0.9995, gets "Some of these values give no w",
  though all of them give one. b's end has become 1. Giving w a range gets a chart.
- **An answer inside a square gets only its larger root, and nothing says so.** `(w - 20)^2 = a b`, with
  a and b from 1 to 10, is drawn from 21 to 30. Asking for w from 10 to 19 gets "None of these values
  give a w from 10 to 19", though 5 and 5 give 15.
- **On a touch phone that's 360 or 390 px wide, Print runs off the edge.** The bar needs 417 px.
