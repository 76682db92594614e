# Rule of Thumb Nomograms

Type a sizing rule, and get a sheet for the workshop wall: three scales on which a ruler solves the
formula. It runs in the browser, with no server, and keeps your rules in that browser's storage.

It's written in Stet, whose pages are experimental. It has only been tried in Chromium.

    stet run --watch    # serves it at http://127.0.0.1:8080
    stet prove          # proves the claims
    stet test           # runs the tests, some of them in Chromium
    stet release        # writes the site to site/dist

## Using it

1. **Write a formula** of three quantities, with the answer first, and give the other two their
   ranges. Leave the answer's range empty to get all that they give. A *useful* range is the part
   that you'll read most.
2. **Choose a shape,** and drag the four brass pins or move them with the arrow keys. Escape takes a
   drag back. *Fit for me* looks for corners that lower the useful range's error.
3. **Try the ruler,** by its rings or its fields. Where you leave it is printed as a worked example.
4. **Print** at 100%, or save the sheet as SVG. *The wall* has all of your rules, and prints them all.
5. **Keep a copy.** On the wall, *Save the wall* downloads one file with every rule in order, finished
   or not. *Open a wall* hangs a file's rules after those that are there, and says how many it added
   and skipped. One Undo takes them all back, and the choices of Read and Paper stay as they are.

| A formula such as | Straight | Circular | Slanted |
|-|-|-|-|
| A sum: `c^2 = a^2 + b^2`, `R = a b/(a + b)` | yes | yes | no |
| A product: `N = 1000 V/(pi D)` | above zero | above zero | yes |
| A mix: `A = pi D H + pi D^2/2` | no | no | yes, with a curved middle scale |

**Take care with a power that's a fraction.** `h^2/3` is h squared, divided by 3. For the power of two
thirds, write `h^(2/3)`.

These are refused, since handbooks use each of them in two ways. A saved rule that has one stays on
the wall as it was typed, as an unfinished one does.

| Refused | Write this | Or this |
|-|-|-|
| A factor straight after a division: `a/b c` | `a/(b c)` | `a/b * c` |
| A factor straight after a root with no brackets: `√2 g h`, `sqrt g h` | `√(2 g h)` | `√2 * g h` |
| A raised dot directly between two digits: `1·5` | `1.5` | `1 * 5` |
| A slash or `÷` after a power of 1 or −1 with no brackets: `h^1/3` | `h^(1/3)` | `h/3` |

### Marks

Stock sizes and materials go in a quantity's *Marks*, one to a line and in any order: a value, as in
`16`, or a name and a value, as in `M8 = 8`. One with no name goes by its value as typed.

- A quantity has at most 40 marks. A name has at most 24 characters, and can't be just a number. No
  two marks of a quantity share a name or a value. A bad line makes the rule unfinished.
- A mark is a stroke with a wedge that points at its value, across the scale from the ticks. Its name
  is beside it, or joined to it by a line. Without *Marks only*, marks change no tick, number, title or
  stated error.
- A mark that's off its scale, or has no place on it, isn't drawn or used, and a name that has no room
  is left off. The board lists both under the field.
- An input's ring stops at marks, and its field takes a mark's name. With that field empty, the ruler
  moves to the mark that's nearest in value, or the lower on a tie. The example names that mark.
- Set the answer's *Take* to the next larger or the next smaller mark, and the instruction, the ruler
  and the example say which to take. That goes by the unrounded answer, which is then written with
  enough figures to show which side of each mark it's on. One that's within a billionth of a mark's
  value takes that mark.
- The board then warns if the nearest mark is within the reading's likely error, or if that error is
  too large to state.
- Marks and Take are part of the rule. Walls and files from before there were marks open with none.

Check a quantity's *Marks only* to let its marks stand in for its ticks. That does nothing until a mark
is drawn on its scale, and the box stays as it was set.

- The scale keeps its title, its shading, and a tick and a number at each end. It has no other tick or
  number, and the 25 mm rule doesn't apply to it.
- Its strokes and names move across to the side where its ticks were. The other scales keep their
  ticks, and their numbers and names may use the room that's freed.
- A ring that sets the quantity stops only at its marks, and its field still takes any value.
- It moves no value's place, and changes no answer, mark to take or stated error.
- It's part of the rule, and is off in the samples and in older walls and files.

## The rules that it keeps

The proofs follow the rounding of floats. They cover `Chart.point`, `Drawing.new`, `marking.notches`,
`Names.new`, `taking`, `wording.reading_error` and the ruler's stops, which the page calls, whenever
those return. No claim says what a view draws, so the step from there to the screen, the printout and
the SVG is only tested, by reading them back.

**Values that satisfy the formula stay on one straight line, however the chart is dragged.** *In line*
means within 0.01 mm of a line, across and down, for any corners that can be reached.
- Proved: a straight or slanted chart draws in line any three values that have places, and at which
  the formula has its form, to a hundred-millionth of the chart's span of answers. That proof also
  asks for sizes that aren't extreme (`is_in_form`), and it's only tested that ordinary charts meet
  its conditions.
- Checked each time that a chart is made, in any shape: 12 by 12 readings are laid out in line with
  the formula's own answer, wherever that's on its scale. A short scale of answers can miss them all.
  If one is out of line, another shape is drawn or the rule is refused. It's proved that no chart
  escapes this check, and that no drag takes those readings out of line.
- Proved: all four of the layout's corners land on the frame's, and no point leaves the chart's part
  of the sheet.
- Only tested: that the formula is read and solved rightly, that good formulas aren't refused, that a
  scale's line passes within 0.1 mm of the values between its ticks, and a circular chart between its
  checked readings, since the prover can't follow `tanh`. A formula's form is recognized from samples
  of its values, so a kink between all the samples and readings is missed.

**Ticks carry round numbers, in strict order.**
- Proved: a scale's tick values rise strictly from one end of its range to the other, and each tick is
  drawn at its value's place. Each one between the ends is a multiple of 1, 2 or 5 times a power of
  ten, and is within ten such steps of a neighbor, so it has no needless figures.
- Proved: each end has at most three figures, or three from where the two ends differ.
- Proved, on the paper: neighboring ticks are at least 1.1 mm apart, and a ruler that's swung about a
  point of another scale meets the lower one first. That allows a hairpin. It holds because each tick
  is checked as it's chosen, and left out if it fails. A scale that has only its two ends is let off.
- Only tested: that the order is the same from other points, that ordinary formulas lose no tick to
  that check, that no gap is needlessly long, that the ends are close to those that were asked for,
  and that a value is written with the right figures.

**Labels that would collide are thinned, and the ends of each scale stay labeled.**
- Proved: each scale has its title and a label at both ends, and no two labels' boxes overlap. Every
  number is the value of a tick on its scale, and only an end's is ever moved. A label that's offered
  is dropped only if it would hit a kept label, a scale or a handle, or leave the chart's area.
- Only tested: which ticks are offered a label, that it's beside its tick, that ends and titles stay
  on the sheet, the boxes that stand for scales and handles, and that real text fits its box.

**A graduated scale never goes more than 25 mm without a number, where there's room to print one.** A
stretch is *bare* if two neighboring labeled ticks are farther apart than that on the A4 sheet, going
from tick to tick. That leaves out the tip of a hairpin. Each tick at a power of ten in it gets a label
if there's room. Then rounder values get them first, until no part is bare or none of its ticks has
room.
- Proved of every tick, with distances true to 0.002 mm: it's left in a bare stretch only if its
  label's box would hit another, a scale or a handle, or leave the chart's area.
- Proved of `stretches.fill`, given each tick's figures: that's also the only reason why a power of
  ten in a stretch that was bare has no label. Labels are added only in bare stretches and where
  there's room, and none is moved or lost for them.
- Only tested: those figures, that rounder values come first and no more are added than it takes, that
  an added label's tick is long, and that the board, the wall, the printout and the SVG agree.

**The printout states the likely reading error.** The ruler is taken to slip by 0.2, 0.35 or 0.7 mm at
each of the three scales, independently. The sheet gives the median error over 15 by 15 readings, and
that of the hardest among them. Neither is a limit on a single reading.

A reading's error is what that slip costs the worse way along the answer's scale, which is taken to
go on past its ends as far as it has values. A small one, under 5% of the answer, or of its scale
where it isn't in percent, goes by the scale's spacing round the answer instead. That can be less than
the worse way costs, most of all near the zero of an uneven scale. An error that's over 100%, or whose
slip passes through infinity, is "too large to state", and still counts toward both figures.
- Proved: the two figures are the median and the largest of those readings' errors, if all are
  numbers, and each sentence has the right one for this chart, range and reader.
- Proved of two parts of one reading's error, for a ruler of at least 1 mm: the three slips add by
  their levers, and only movement across the ruler counts.
- Only tested: the whole of one reading's error, which readings are tried, and a figure's rounding
  and unit. The tests use figures that were worked out by hand, and a ruler that slips in simulation
  on every form and shape, in generated frames. A small error agrees with that to a thousandth where
  the scale is even, and any other agrees with the worse way to a hundred-thousandth. The figure is
  then rounded to the nearest two digits.

**Marks whose values satisfy the formula are in line, and no name overlaps other text.**
- Proved: each listed mark that's on its scale and has a place gets a stroke, and no other does. The
  stroke starts at its value's place, so what's said above of values in line goes for marks too.
- Proved: a name's box overlaps no other name's, no number's or title's, and no box that stands for a
  tick or a pin, and is in the chart's area. Each mark's name is printed or is among those left off.
- Proved: a field that's accepted gives at most 40 marks, no two with one name or value, and no name
  that's too long or is just a number.
- Only tested: that lines are read as they were meant, the messages, which way a stroke points, that
  names find room where there's some, that real text fits its box, that a name is clear of the scales'
  lines and of strokes and leaders, that marks change nothing else, and where the ruler stops.

**Marks only moves no value's place, and changes no answer, mark to take or stated error.**
- Proved: two rules that can be drawn, and differ only in these boxes, have the same chart and useful
  ranges. So every value has the same place.
- Proved: a scale whose box is on, and which has a mark drawn, has just its two ends for ticks. Any
  other scale has all of its ticks. What's proved above of titles, ends, strokes and names holds for both.
- Proved: a drag or an arrow key can only give such an input the value of a mark that's drawn. That the
  ring does move, and to which mark, is only tested.
- Only tested: that the answer, the mark to take and the error stay the same, that the line and the
  shading do, which side the strokes and names are on, and that the ends' numbers leave them room.

**The mark to take is never on the wrong side of the answer, and no drawn mark lies between them.**
- Proved, for any answer: the mark is a drawn one, is on the chosen side or within a billionth, and has
  no other between it and the answer. There's one whenever a mark is on the chosen side. If the next
  mark on either side is within a billionth, so is the one that's taken.
- Proved: the answer is then rounded to a number that's on the same side of every mark, or is the
  taken mark's value if it counts as equal. That holds because each rounding is checked as it's tried.
- Only tested: that the ruler passes on the formula's answer, that no more figures are written than it
  takes, the sentences, and the warning.

**A rule that's saved to a file and opened again is the same rule, and opening a file never changes or
loses a rule that's on the wall.**
- Proved: any list of rules that's written as a file's text is read back as the same list.
- Proved of `Wall.hang_missing`: the rules that were there, their order, and Read and Paper stay as
  they are. After them come, in order and with new ids, just those of the file that aren't the same in
  every way as one that was already hanging.
- Only tested: the buttons, the counts and Undo, that older files open, and that a file is refused
  whole if it isn't a wall, is damaged, or has corners that no drag could reach.

**If the browser's saved wall can't be read, the page says so,** and that the samples stand in for it,
until that notice is dismissed. This is only tested.

## Decisions where the brief is silent

- An end that isn't round moves outward: to three figures if it was typed, and to two if it was
  worked out. A narrow range keeps the figures in which its ends differ. An end that's some 14 powers
  of ten smaller than the other becomes 0.
- Terms that cancel to within the rounding of floats give exactly 0.
- A square root is never negative, so `sqrt(h) = a - b` has no answer where b is more than a. A
  negative number has no root, not even a cube root.
- The answer's range is refused if the inputs give none of it. Its shading covers what the useful
  ranges give.
- Commas in numbers are refused.
- A range is refused if the answer rises and then falls along it, with the other input at an ordinary
  value, or if it's under a hundred thousandth of the chart's height. Powers must be numbers, and
  there's no `sin` or `log`.
- Only one of a product's two ranges can cross zero. Any other factor that changes its sign where no
  chart can show it, as b does in `a b + 5 b^2`, is refused with the name of the range to narrow.
- A value at which the formula gives no number, such as 1 in `(r^5 - 1)/(r - 1)`, or which would be
  off the chart, has no place. It gets no tick, and the ruler can't be laid on it. If one of the
  page's samples falls on it, the range is refused.
- If a formula doesn't allow the chosen shape, or that would be out of line, another is drawn, and the
  choice is remembered.
- In a bare stretch, −100 counts as a power of ten. A value is rounder if it has fewer figures, and
  then if its last one is a 5, or else even. Of two that are as round, the more central is labeled.
- A label stays on its ticks' side, so a scale that runs close beside another can still be bare.
- For finding room, a scale is a 2 mm box round each of its ticks, even those that Marks only hides. So
  the corner of a label's box can touch a slanting line between two ticks.
- A title or an end's label that finds no clear place goes across a scale, and not off the sheet.
- If none of the 15 by 15 readings is on the answer's scale, the error is taken where the middle of
  that scale crosses between them. If none is found there either, the sheet says that it's unknown.
- The error is in percent, except for a plain sum or an answer that isn't always above zero. One that
  isn't in percent is stated even if it's larger than the answer's whole range.
- A slip that runs past the zero at which a scale's values end, as on a scale of squares, reads 0.
- A mark's value follows the last `=` of its line. Names are matched exactly, so `M6` and `m6` are
  two. A value's leading hyphen is printed as a minus sign.
- "A billionth" is a share of the mark's value, so only 0 is equal to a mark at 0. An answer that
  counts as equal to a mark is written as that mark's value.
- Take stays with its quantity, as a range does, if the formula is given another answer. There's no
  mark to take when the ruler misses the answer's scale.
- The warning goes by the error before it's rounded, and isn't printed.
- The answer's ring turns the ruler by the second input, so it stops at that input's marks too.
- With Marks only, the ends stay numbered, as the brief asks of every scale. Each number goes just past
  its end of the line, since beside it, it would crowd out a mark's name or be taken for one.
- No ring sets the answer, so its Marks only changes no ring's stops.
- Crowded names are spread along their scale, and one that doesn't fit there looks for room within
  about 5 cm of its stroke. Its line may cross a scale, but no text or other such line.
- An unfinished rule is saved as it's typed, and is never printed.
- A wall's file is JSON with a checksum of its rules, so one whose rules were edited by hand counts as
  damaged. Its spacing doesn't matter, and nor does a missing field that held only its default.
- If a file has the same rule twice, and the wall doesn't have it, both are hung.
- The notice of an unreadable wall outlasts a reload, and so does its dismissal. The text that couldn't
  be read stays in the browser's storage, and moves to the key `wall.unread` at the first change.
- Undo is cleared when another tab changes the wall.
- The page is always light, since it shows paper.

## Limits

- Only the answer's error is stated, though the sheet can be read for an input too.
- A formula needn't be plain powers, so a narrow kink can be missed. That of
  `w = a + b + 1/(1 + (200 (a - 1.5))^8 + (200 (b - 1.5))^8)` from 0 to 11 reads 3 in place of 4.
- Negative numbers have no cube root, so `w^3 = a - b` can only be drawn from zero up.
- Numbers never move for a mark, so where two scales run close, a stroke can lie under the other's
  numbers. The example's line can run behind a name, as it can behind a number.
- With Marks only, an outer scale's names face the sheet's edge. In the upright frame that leaves room
  for about nine letters, so a longer name is left off until the pins are dragged inward.
- The example is one line, so it's set smaller when it has long names.
- A crash of the browser can lose the last minute's changes.

## The code

In site/src, the rules have no vars or views. A rule goes through them in this order:

| Files | What they do |
|-|-|
| tokens, formula, expression | Read the formula, and solve it for its answer |
| range, forms, equation | Round the ranges, and find the formula's form |
| nomogram | Lay the scales out in a unit square |
| frame, straightness | Map that square onto the sheet, and prove that lines stay straight |
| ticks, chart, labels, stretches, drawing | Choose the ticks and labels |
| stock, marking, naming, taking | Read the marks, lay out their strokes and names, and say which to take |
| accuracy, fit, ruler, wording | Estimate the error, lower it, and word the sheet's notes |

A `Mark` in the code is a tick, and the page's marks are `StockMark`s.

site/src/proofs has the lemmas of `nomogram` and `drawing`. `workshop` has the state, `sheet` draws what's
printed, `wall_file` writes and reads the wall's copy, and `app` has the page.

It uses Stet's look, icons, tabs, toasts, tooltips, shortcuts, undo, zoomable, sortable and uploads'
file button. It leaves out these:
- dialog, since taking a rule down can be undone, and needs no question.
- data_table, since it shows no table.
- panes, since the window's height sets the sheet's size, and a divider would gain nothing.
- uploads' queue and drop zone, since one small file is read at once, and nothing is sent.
- sortable's dragging for the pins, since it makes a finger rest before it moves anything.
