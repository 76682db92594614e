# Reviews

## 2027-01-09, of 8766f56

**Tried,** on the built page in Chromium: the ticket's bolt and tap drill charts in each shape, with
their rings, Undo and reloads; some 70 formulas as a handbook might spell them; odd text; two tabs;
walls' files that were cut short, doubled, respaced or opened twice; printing to PDF; and a wall of 50
rules with 120 marks each, which shows in under 4 s. Through a test that isn't kept, 12,000 generated
rules, of which 5,700 were drawn, gave no panic, no reading out of line and no label off the sheet.
I found no bug in Marks only itself.

### Bugs, worst first

1. **A cube or fourth root that's written `³√` or `⁴√` gives a wrong chart, with no warning.**
   - Input: `d = 1.72 ³√(T/s)`, with T from 1000 to 1000000 and s from 20 to 100. Put 320000 and 40 on
     the ruler.
   - Right: 34.4, since the cube root of 8000 is 20. Or else a refusal, as for the other spellings that
     README.md says can be read two ways. The raised 3 has a space before it, and touches the root.
   - Seen: **d = 455 ±1.3%**, which is 1.72³ times the square root. The sheet's heading reads
     `1.72³ √(T/s)`, which looks almost the same as what was typed.
   - Likewise, `d = 1.2 ⁴√(P/n)` at 16 and 1 reads 8.29 for 2.4, and `w = b ³√a` at b = 8 and a = 2
     reads 724 for 10.1. `∛`, which the sheet itself prints for `cbrt`, is refused as input.
2. **The page's own example is said to be a formula that it can't draw, if a range starts at 0.**
   - Input: `1/R = 1/a + 1/b` or `R = a b/(a + b)`, with a from 0 to 100 and b from 1 to 100.
   - Right: a chart, or a message that a's range has to start above 0. The hint under the field offers
     the first formula, README.md lists the second as a sum, and the first is drawn with a from 1.
   - Seen: "This page can’t find three scales for that formula. It can draw a sum such as a² + b², …".
     Nothing points to the range, so its author would give the rule up.
3. **An answer's range that's left empty can leave out answers that the inputs give.**
   - Input: `s = v t + 4.9 t^2`, with v from −10 to 20, t from 0 to 40, and no range for s. Put −10 and
     1 on the ruler.
   - Right: s = −5.1. README.md says "Leave the answer's range empty to get all that they give."
   - Seen: the scale runs from 0 to 8700, and the board says "The ruler misses the scale of s." Asking
     for s from −5 to 0 is refused with "None of these values give a s from −5 to 0", which is false.
4. **One pasted character, U+FFFE, spoils the saved SVG.** Text that's copied from a PDF can have it in
   place of a hyphen.
   - Input: on the first sample, paste "Use cool", U+FFFE and "ant" as the advice, and press SVG.
   - Right: a drawing that opens, as it does when control characters are pasted.
   - Seen: the file is saved with no warning, and isn't well-formed XML. Chromium shows "Invalid
     character U+FFFE", and none of the scales.

### Gaps for the owner to decide

README.md or the ticket allows each of these. I tried them, and they could hurt a user.

- **Marks only can print a scale that can't be read.** Take `N = 1000 V/(pi D)`, straight and upright,
  with V from 10 to 200. Mark V with stainless steel = 15, mild steel = 25, grey cast iron = 30,
  free-cutting brass = 60 and aluminium alloy = 100, and check its box. Four of the five wedges have no
  name, and there are no ticks to tell them by. The board lists them, but the sheet says nothing, and
  its example still names "stainless steel". *Fit for me* can lose a name too: it drops "aluminium"
  from the spindle sample, when that's straight with V's box on.
- **Marks only on an answer leaves its stated error in place.** Give the bolt chart's T one mark and
  check its box. The sheet still says to read T, to ±2.1%, from a scale with only its ends numbered.
- **A name can still be printed beside the wrong scale.** On the tap drill chart with only d's box on,
  M10, M12 and M16 stand among the drill's sizes. When it's circular with only D's box on, the drill's
  17.5 stands between M20 and M24.
- **A power that's a fraction, or a root before a slash, is read one way without a question.**
  `Q = 1.84 L h^3/2` at 2 and 0.25 reads 0.0288, where the weir formula gives 0.46. `T = 2π√L/g` at 1
  and 9.81 reads 0.64, where a pendulum's period is 2.01. README.md warns only of the first, and the
  page of neither.
- **"No mark is large enough" can be printed when one is listed.** On the tap drill chart with d cut to
  20, M20 and 1 read 19 and get that sentence. Only the board says that the 21 drill is off the scale.
- **A small error near zero is understated.** On the brace sample, 15 and 8 read 17 cm ±9 cm. The slip
  that costs 17 cm at 0 and 0 would cost about 13 cm or more here, the worse way.
- **With README.md's kinked formula,** 1.5 and 1.5 are printed as reading 4, where README.md says that
  the chart gives 3. No ordinary sum or product did this.
- **If the saved wall is damaged, the page offers no way to get any of it back.** With its last five
  characters cut off, both of its rules gave way to the samples. The text is only in `wall.unread`.
