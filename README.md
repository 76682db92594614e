# Rule of Thumb Nomograms

Type a sizing rule, and get a sheet for the workshop wall: three scales on which a ruler solves the
formula. It runs in the browser, with no server, and keeps your rules in that browser's storage.

It's written in Stet, whose pages are experimental. It has only been tried in Chromium.

    stet run --watch    # serves it at http://127.0.0.1:8080
    stet prove          # proves the claims
    stet test           # runs the tests, some of them in Chromium
    stet release        # writes the site to site/dist

## Using it

1. **Write a formula** of three quantities, with the answer first, and give the other two their
   ranges. Leave the answer's range empty to get all that they give. A *useful* range is the part
   that you'll read most.
2. **Choose a shape,** and drag the four brass pins or move them with the arrow keys. Escape takes a
   drag back. *Fit for me* looks for corners that lower the useful range's error.
3. **Try the ruler,** by its rings or its fields. Where you leave it is printed as a worked example.
4. **Print** at 100%, or save the sheet as SVG. *The wall* has all of your rules, and prints them all.
5. **Keep a copy.** On the wall, *Save the wall* downloads one file with every rule in order, finished
   or not. *Open a wall* hangs a file's rules after those that are there, and says how many it added
   and skipped. One Undo takes them all back, and the choices of Read and Paper stay as they are.

| A formula such as | Straight | Circular | Slanted |
|-|-|-|-|
| A sum: `c^2 = a^2 + b^2`, `R = a b/(a + b)` | yes | yes | no |
| A product: `N = 1000 V/(pi D)` | above zero | above zero | yes |
| A mix: `A = pi D H + pi D^2/2` | no | no | yes, with a curved middle scale |

**Take care with a power that's a fraction.** `h^2/3` is h squared, divided by 3. For the power of two
thirds, write `h^(2/3)`.

These are refused, since handbooks use each of them in two ways. A saved rule that has one stays on
the wall as it was typed, as an unfinished one does.

| Refused | Write this | Or this |
|-|-|-|
| A factor straight after a division: `a/b c` | `a/(b c)` | `a/b * c` |
| A factor straight after a root with no brackets: `√2 g h`, `sqrt g h` | `√(2 g h)` | `√2 * g h` |
| A raised dot directly between two digits: `1·5` | `1.5` | `1 * 5` |
| A slash or `÷` after a power of 1 or −1 with no brackets: `h^1/3` | `h^(1/3)` | `h/3` |
| A raised number that touches the `√` after it: `b³√a`, `b ⁴√a` | `b * cbrt(a)`, `b * a^(1/4)` | `b^3 * √a`, `b^4 * √a` |

The one exception to the last is a `²` that also touches what's before it, so `d²√h` is d squared times
the root of h.

The only functions are `sqrt` and `cbrt`. Any other name of three or more characters is refused if it
touches an opening bracket, as in `log10(V)` or `Sqrt(V)`. If it's a quantity, write `rho * (V + 1)`.

### Marks

Stock sizes and materials go in a quantity's *Marks*, one to a line and in any order: a value, as in
`16`, or a name and a value, as in `M8 = 8`. One with no name goes by its value as typed.

- A quantity has at most 40 marks. A name has at most 24 characters, and can't be just a number. No
  two marks of a quantity share a name or a value. A bad line makes the rule unfinished.
- A mark is a stroke with a wedge that points at its value, across the scale from the ticks. Its name
  is beside it, or joined to it by a line. Without *Marks only*, marks change no tick, number, title or
  stated error.
- A mark that's off its scale, or has no place on it, isn't drawn or used, and a name that has no room
  is left off. The board lists both under the field.
- An input's ring stops at marks, and its field takes a mark's name. With that field empty, the ruler
  moves to the mark that's nearest in value, or the lower on a tie. The example names that mark.
- Set the answer's *Take* to the next larger or the next smaller mark, and the instruction, the ruler
  and the example say which to take. That goes by the unrounded answer, which is then written with
  enough figures to show which side of each mark it's on. One that's within a billionth of a mark's
  value takes that mark.
- The board then warns if the nearest mark is within the reading's likely error, or if that error is
  too large to state.
- Marks and Take are part of the rule. Walls and files from before there were marks open with none.

Check a quantity's *Marks only* to let its marks stand in for its ticks. That does nothing until a mark
is drawn on its scale, and the box stays as it was set.

- The scale keeps its title, its shading, and a tick and a number at each end. It has no other tick or
  number, and the 25 mm rule doesn't apply to it.
- Its strokes and names move across to the side where its ticks were. The other scales stay
  graduated, and their numbers and names may use the room that's freed.
- A name that has no room on that side goes to the other, and so does its stroke. It's left off and
  listed only if neither side has room.
- A ring that sets the quantity stops only at its marks, and its field still takes any value.
- It moves no value's place, and changes no answer, mark to take or stated error.
- It's part of the rule, and is off in the samples and in older walls and files.

## The rules that it keeps

Each rule below says which parts are proved, and which are only tested. The proofs allow for the
computer's rounding. These gaps are shared, and are only tested:
- **That the formula is read as it was meant,** and solved rightly. The proofs start after that.
- **That the screen, the printout and the SVG show what was worked out,** with each number written
  rightly. The tests read them back.
- **That text fits its box.** The proofs see each number, title and name as a box of an estimated size,
  and each tick and pin as a small box too.
- **That a good rule gets a chart,** and isn't refused or met with a crash.

**Values that satisfy the formula stay on one straight line, however the chart is dragged.** *In line*
means within 0.01 mm of a line, across and down.
- Proved: no drag takes values out of line. The chart's corners follow the pins, and it stays on its
  part of the sheet.
- Checked each time that a chart is made, in any shape: 12 by 12 readings are in line with the formula's
  own answer. If one isn't, another shape is drawn or the rule is refused. It's proved that no chart
  escapes this check. Readings that are off the answer's scale are skipped, so a short scale can miss
  them all.
- Proved between those readings, for straight and slanted charts: three values on the chart are in line
  if they closely fit the sum, product or mix that the page took the formula for, and their sizes
  aren't extreme (`is_in_form`).
- Only tested: that the formula's answers do fit that closely. The page goes by samples of its values,
  so it can miss a narrow kink. Also only tested are a circular chart between its checked readings,
  and that a scale's line passes within 0.1 mm of the values between its ticks.

**Ticks carry round numbers, in strict order.** This is about the ticks that are chosen for a scale.
The next rule may leave some of them out, and adds none.
- Proved: a scale's tick values rise strictly from one end of its range to the other, and each tick is
  at its value's place. Each one between the ends is a multiple of 1, 2 or 5 times a power of ten, and
  has no needless figures, since it's within ten such steps of a neighbor.
- Proved: each end has at most three figures, or three from where the two ends differ.
- Checked as each tick is chosen, and proved never to be skipped: it's at least 1.1 mm from its
  neighbors, and in order on the paper. *In order* means that a ruler that's swung about one point of
  another scale meets the lower tick first. A tick that fails is left out, but the two ends never are.
- Only tested: that a scale gets enough ticks, with no needlessly long gap, that the order is the same
  from other points, and that the ends are close to those that were asked for.

**Every unnumbered tick's value can be found by counting from the numbers beside it.** Between two
neighboring numbers, the longest ticks go in equal steps of value from one to the other, with none
missing, or else are every power of ten between them. Shorter ticks may divide any such step, again
equally. Only a step that reaches a scale's end may differ, and it's less than two steps. A tick that
can't fit this is left out. Where that leaves over 6.9 mm with no tick, another number is added, if it
has room and shortens the gap.
- Checked as each row of ticks is picked, and proved never to be skipped: the longest ones between two
  numbers, and the shorter ones in each of their steps, go by that rule.
- Proved: a number that's added for this has room, and moves or loses no other label.
- Only tested: that just those rows are drawn, between the right numbers and at the right lengths, that
  few ticks are lost, and which numbers are added.

**Labels that would collide are thinned, and the ends of each scale stay labeled.**
- Proved: each scale has its title and a label at both ends, and no two labels overlap. Every number is
  the value of a tick on its scale, and only an end's is ever moved. A label that's offered is dropped
  only if it would hit a kept label, a scale or a pin, or leave the chart's area.
- Only tested: which ticks are offered a label, that it's beside its tick, and that ends and titles stay
  on the sheet.

**A graduated scale never goes more than 25 mm without a number, where there's room to print one.** A
stretch is *bare* if two neighboring labeled ticks are farther apart than that on the A4 sheet,
measured from tick to tick. Each tick at a power of ten in it gets a label if there's room. Then
rounder values get them first, until no part is bare or none of its ticks has room.
- Proved: a tick is left in a bare stretch only if its label would hit another, a scale or a pin, or
  leave the chart's area. That says nothing of a stretch that has no tick to label.
- Proved of the step that adds these labels: it adds them only in bare stretches and where there's
  room, it moves or loses no other label, and it skips a power of ten only for lack of room.
- Only tested: telling which values are powers of ten, that rounder values come first, that this step
  adds no more than it takes, and that an added label's tick is long.

**The printout states the likely reading error.** The ruler is taken to slip by 0.2, 0.35 or 0.7 mm at
each of the three scales, independently. The sheet gives the median error over 15 by 15 readings, and
that of the hardest that it tries. Neither is a limit on a single reading.

Both figures speak for the readings that the chart can really give, and so do the shaded range's. If the
answer's range cuts off some pairs of inputs, the 15 by 15 are spread evenly over those that land on
its scale, however few they are. The hardest is then looked for round their edge too.

A slip can cost more one way along the answer's scale than the other, and a reading's error is the
worse of the two. For that, the scale is taken to go on past its ends. A small error goes by the
scale's spacing round the answer instead, which can understate it, most of all near the zero of an
uneven scale. *Small* is under 5% of the answer, or of its scale if the error isn't in percent. An
error that's over 100%, or whose slip passes through infinity, is "too large to state", and still
counts toward both figures.
- Proved: the two figures are the median of the 15 by 15 readings' errors and the largest of all that
  are tried, if all are numbers, and each sentence has the right one for this chart, range and reader.
- Only tested: which readings are tried, by comparing both figures with pairs that are scattered over
  the chart.
- Only tested: each reading's error itself, and a figure's rounding and unit.
  The tests use figures that were worked out by hand, and a simulated ruler that slips on every form
  and shape. They agree with that ruler to a thousandth for a small error on an even scale, and to a
  hundred-thousandth for one that isn't small. The sheet rounds to two figures.
- Proved of just two steps in a reading's error, for a ruler of at least 1 mm: a slip at an input counts
  for more the nearer it is to the answer, and only movement across the ruler counts.

**Marks whose values satisfy the formula are in line, and no name overlaps other text.**
- Proved: each listed mark that's on its scale and has a place gets a stroke, and no other does. The
  stroke starts at its value's place, so what's said above of values in line goes for marks too.
- Proved: a name overlaps no other name, number, title, tick or pin, and is in the chart's area. Each
  drawn mark's name is printed, or is among those left off.
- Proved: a field that's accepted gives at most 40 marks, no two with one name or value, and no name
  that's too long or is just a number.
- Only tested: that names find room where there's some, and are clear of the scales' lines, the strokes
  and other names' lines. So are the reading of the field and its messages, which way a stroke points,
  where the ruler stops, and that marks change nothing else.

**Marks only moves no value's place, and changes no answer, mark to take or stated error.**
- Proved: two rules that can be drawn, and differ only in these boxes, have the same chart and useful
  ranges. So every value has the same place.
- Proved: a scale whose box is on, and which has a mark drawn, has just its two ends for ticks. Any
  other scale has the same ticks chosen as before. What's proved above of titles, ends, strokes and
  names holds for both.
- Proved: for such an input, a drag or an arrow key can only pick the value of a mark that's drawn. Which
  mark it picks, and that the ring then goes there, are only tested.
- Only tested: that the answer, the mark to take and the error stay the same, that the line and the
  shading do, which side the strokes and names are on, that a name is left off only if neither side has
  room, and that the ends' numbers leave them room.

**The mark to take is never on the wrong side of the answer, and no drawn mark lies between them.**
- Proved, for any answer, when Take is set: the mark is a drawn one, on the chosen side, with no other
  drawn mark between it and the answer. There's one whenever a drawn mark is on that side. A mark
  that's off the scale never counts.
- Proved, as the one exception: if the answer is within a billionth of the next mark on either side, a
  mark that's as close is taken, whichever side it's on. The answer is then given as that mark's value.
- Checked on every other answer, and proved never to be skipped: rounding leaves it on the same side of
  every drawn mark.
- Only tested: that the ruler passes on the formula's answer, that no more figures are written than it
  takes, the sentences, and the warning.

**A rule that's saved to a file and opened again is the same rule, and opening a file never changes or
loses a rule that's on the wall.**
- Proved: any list of rules that's written as a file's text is read back as the same list.
- Proved: when a file's rules are hung, the wall's own rules, their order, and Read and Paper stay as
  they are. The file's follow in order, apart from any that's exactly the same as one already hanging.
- Only tested: the buttons, the counts and Undo, that older files open, and that a file is refused
  whole if it isn't a wall, is damaged, or has corners that no drag could reach.

**If the browser's saved wall can't be read, the page says so,** and that the samples stand in for it,
until that notice is dismissed. This is only tested.

## Decisions where the brief is silent

- An end that isn't round moves outward: to three figures if it was typed, and to two if it was
  worked out. A narrow range keeps the figures in which its ends differ. An end that's some 14 powers
  of ten smaller than the other becomes 0.
- Terms that cancel to within the rounding of floats give exactly 0.
- A square root is never negative, so `sqrt(h) = a - b` has no answer where b is more than a. A
  negative number has no root, not even a cube root.
- The answer's range is refused if the inputs give none of it. Its shading covers what the useful
  ranges give.
- Commas in numbers are refused.
- A range is refused if the answer rises and then falls along it, with the other input at an ordinary
  value, or if it's under a hundred thousandth of the chart's height. Powers must be numbers, and
  there's no `sin` or `log`.
- If only an end at 0 stands in the way of a chart, as a's does in `1/R = 1/a + 1/b`, the refusal names
  that quantity, and says that its range has to stop short of 0. That goes for the answer's range too,
  and it names several only if one isn't enough. The page finds this out by trying shorter ranges.
- Only one of a product's two ranges can cross zero. Any other factor that changes its sign where no
  chart can show it, as b does in `a b + 5 b^2`, is refused with the name of the range to narrow.
- A value at which the formula gives no number, such as 1 in `(r^5 - 1)/(r - 1)`, or which would be
  off the chart, has no place. It gets no tick, and the ruler can't be laid on it. If one of the
  page's samples falls on it, the range is refused.
- If a formula doesn't allow the chosen shape, or that would be out of line, another is drawn, and the
  choice is remembered.
- In a bare stretch, −100 counts as a power of ten. A value is rounder if it has fewer figures, and
  then if its last one is a 5, or else even. Of two that are as round, the more central is labeled.
- A label stays on its ticks' side, so a scale that runs close beside another can still be bare.
- For finding room, a scale is a 2 mm box round each of its ticks, even those that aren't printed. So
  the corner of a label's box can touch a slanting line between two ticks.
- Of the ways to count between two numbers, the one that keeps the most ticks is drawn. Ticks go by
  powers of ten only above zero, and a lone tick between a scale's two ends has to be a whole step from
  one of them.
- A ring still stops at a tick that's left out because it can't be counted.
- A title or an end's label that finds no clear place goes across a scale, and not off the sheet.
- Readings are spread over an input by ratios if its range is above zero, and otherwise in equal steps.
  If no reading is found on the answer's scale, the sheet says that the error is unknown.
- The error is in percent, except for a plain sum or an answer that isn't always above zero. One that
  isn't in percent is stated even if it's larger than the answer's whole range.
- A slip that runs past the zero at which a scale's values end, as on a scale of squares, reads 0.
- A mark's value follows the last `=` of its line. Names are matched exactly, so `M6` and `m6` are
  two. A value's leading hyphen is printed as a minus sign.
- "A billionth" is a share of the mark's value, so only 0 is equal to a mark at 0. An answer that
  counts as equal to a mark is written as that mark's value.
- Take stays with its quantity, as a range does, if the formula is given another answer. There's no
  mark to take when the ruler misses the answer's scale.
- The warning goes by the error before it's rounded, and isn't printed.
- The answer's ring turns the ruler by the second input, so it stops at that input's marks too.
- With Marks only, the ends stay numbered, as the brief asks of every scale. Each number goes just past
  its end of the line, since beside it, it would crowd out a mark's name or be taken for one.
- No ring sets the answer, so its Marks only changes no ring's stops.
- Crowded names are spread along their scale, and one that doesn't fit there looks for room within
  about 5 cm of its stroke. Its line may cross a scale, but no text or other such line.
- With Marks only, names cross their scale one by one, after all the others are placed. A side has no
  room if the stroke would run into another name there.
- An unfinished rule is saved as it's typed, and is never printed.
- A wall's file is JSON with a checksum of its rules, so one whose rules were edited by hand counts as
  damaged. Its spacing doesn't matter, and nor does a missing field that held only its default.
- If a file has the same rule twice, and the wall doesn't have it, both are hung.
- The notice of an unreadable wall outlasts a reload, and so does its dismissal. The text that couldn't
  be read stays in the browser's storage, and moves to the key `wall.unread` at the first change.
- Undo is cleared when another tab changes the wall.
- The page is always light, since it shows paper.

## Limits

- Only the answer's error is stated, though the sheet can be read for an input too.
- A formula needn't be plain powers, so a narrow kink can be missed. That of
  `w = a + b + 1/(1 + (200 (a - 1.5))^8 + (200 (b - 1.5))^8)` from 0 to 11 reads 3 in place of 4.
- Negative numbers have no cube root, so `w^3 = a - b` can only be drawn from zero up.
- Numbers never move for a mark, so where two scales run close, a stroke can lie under the other's
  numbers. The example's line can run behind a name, as it can behind a number.
- A number that's added so that ticks can be counted comes before any name, so in a crowded frame it can
  take a name's room.
- The example is one line, so it's set smaller when it has long names.
- A crash of the browser can lose the last minute's changes.

## The code

In site/src, the rules have no vars or views. A rule goes through them in this order:

| Files | What they do |
|-|-|
| tokens, formula, expression | Read the formula, and solve it for its answer |
| range, forms, equation | Round the ranges, and find the formula's form |
| nomogram | Lay the scales out in a unit square |
| frame, straightness | Map that square onto the sheet, and prove that lines stay straight |
| ticks, chart, labels, stretches, counting, drawing | Choose the ticks and labels |
| stock, marking, naming, taking | Read the marks, lay out their strokes and names, and say which to take |
| readings, accuracy, fit, ruler, wording | Estimate the error, lower it, and word the sheet's notes |

site/src/proofs has the lemmas of `nomogram` and `drawing`. `workshop` has the state, `sheet` draws what's
printed, `wall_file` writes and reads the wall's copy, and `app` has the page.

It uses Stet's look, icons, tabs, toasts, tooltips, shortcuts, undo, zoomable, sortable and uploads'
file button. It leaves out these:
- dialog, since taking a rule down can be undone, and needs no question.
- data_table, since it shows no table.
- panes, since the window's height sets the sheet's size, and a divider would gain nothing.
- uploads' queue and drop zone, since one small file is read at once, and nothing is sent.
- sortable's dragging for the pins, since it makes a finger rest before it moves anything.
