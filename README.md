# Rule of Thumb Nomograms

This page turns a sizing rule into a sheet for the workshop wall. You type a formula of three
quantities, and it draws a *nomogram*, which is a chart with one scale for each of them. Anyone can then
lay a ruler through the two values that they know, and read the third where the ruler crosses its
scale. The sheet says how far off such a reading is likely to be.

The page has no server, and keeps your rules in the browser's storage. It's written in Stet, whose
pages are experimental, and it has only been tried in Chromium.

    stet run --watch    # serves it at http://127.0.0.1:8080
    stet prove          # proves the claims
    stet test           # runs the tests, some of them in Chromium
    stet release        # writes the site to site/dist

## Make and print a sheet

This example makes a sheet for the force F, in newtons, of a hydraulic cylinder whose pressure is p bar
and whose bore is D mm.

1. Run `stet run --watch`, open the address that it gives, and press *New rule*.
2. Type `F = pi p D^2/40` as the formula. The *answer* comes first, and the other two quantities are
   the *inputs*.
3. Give p a range of 10 to 250, and D a range of 20 to 200. Leave F's range empty, so that the page
   works it out. F's scale then runs from 310 to 790 000.
4. Under *Ruler*, type 100 for p and 50 for D. The board reads F = 19 600 ±2.3%, and the sheet gets
   that as its worked example:

   > The dashed line joins p = 100 to D = 50, and reads F = 19 600.
   >
   > Likely reading error in F: ±2.3%. At the hardest spot, it’s ±3.3%.

5. Press *Print*, and print at 100%. The bar at the foot of the sheet should measure 50 mm. You can
   also press *SVG* to save the sheet as a drawing.

There's more that you can do before you print:

- **Name things.** A rule can have a title and a word of advice, and each quantity a name and a unit.
- **Give an input a useful range,** which is the part that you'll read most. It's shaded, and gets an
  error of its own.
- **Reshape the chart.** Choose a shape, and drag the four brass pins or move them with the arrow keys.
  Escape takes a drag back. *Fit for me* looks for corners that lower the useful range's error.
- **Move the ruler** by its rings, as well as by its fields.
- **Add marks** for stock sizes or materials, and have the sheet say which size to take.
- **Open *The wall*,** which shows all of your rules, prints them all, and saves them to a file.

The rest of this file gives [the page's rules](#the-pages-rules),
[what is proved and what is only tested](#what-is-proved-and-what-is-only-tested),
[its limits](#limits) and [a map of the code](#the-code).

## The page's rules

SPEC.md is the owner's brief. These rules include what was decided where that is silent.

### Formulas

| A formula such as | Straight | Circular | Slanted |
|-|-|-|-|
| A sum: `c^2 = a^2 + b^2`, `R = a b/(a + b)` | yes | yes | no |
| A product: `N = 1000 V/(pi D)` | above zero | above zero | yes |
| A mix: `A = pi D H + pi D^2/2` | no | no | yes, with a curved middle scale |

If a formula doesn't allow the chosen shape, or that shape would be out of line, another is drawn and
the choice is remembered.

**Take care with a power that's a fraction.** `h^2/3` is h squared, divided by 3. For the power of two
thirds, write `h^(2/3)`.

The spellings below are refused, since handbooks use each of them in two ways.

| Refused | Write this | Or this |
|-|-|-|
| A factor straight after a division: `a/b c` | `a/(b c)` | `a/b * c` |
| A factor straight after a root with no brackets: `√2 g h`, `sqrt g h` | `√(2 g h)` | `√2 * g h` |
| A raised dot directly between two digits: `1·5` | `1.5` | `1 * 5` |
| A slash or `÷` after a power of 1 or −1 with no brackets: `h^1/3` | `h^(1/3)` | `h/3` |
| A raised number that touches the `√` after it: `b³√a`, `b ⁴√a` | `b * cbrt(a)`, `b * a^(1/4)` | `b^3 * √a`, `b^4 * √a` |

The one exception to the last is a `²` that also touches what's before it, so `d²√h` is d squared times
the root of h.

- A power has to be a number, and a number can't have commas in it.
- The only functions are `sqrt` and `cbrt`, so there's no `sin` or `log`. Any other name of three or
  more characters is refused if it touches an opening bracket, as in `log10(V)` or `Sqrt(V)`. If it's a
  quantity, write `rho * (V + 1)`.
- A square root is never negative, so `sqrt(h) = a - b` has no answer where b is more than a.
- A negative number has no root, not even a cube root, so `w^3 = a - b` can only be drawn from zero up.
- Terms that cancel to within the computer's rounding give exactly 0.

### Ranges

- An answer's range that's left empty covers what the inputs give. One that's typed is refused if they
  give none of it. The answer's shading covers what the useful ranges give.
- An end that isn't round moves outward, to three figures if it was typed and to two if it was worked
  out. A narrow range keeps the figures in which its ends differ. An end that's some 14 powers of ten
  smaller than the other becomes 0.
- A range is refused if the answer rises and then falls along it, with the other input at an ordinary
  value. It's also refused if it's under a hundred thousandth of the chart's height.
- Only one of a product's two ranges can cross zero. Any other factor that changes its sign where no
  chart can show it, as b does in `a b + 5 b^2`, is refused with the name of the range to narrow.
- If only an end at 0 stands in the way of a chart, as a's does in `1/R = 1/a + 1/b`, the refusal says
  that this range has to stop short of 0. That goes for the answer's range too, and several ranges are
  named only if one isn't enough. The page finds this out by trying shorter ranges.
- A value *has no place* if the formula gives no number there, as at 1 in `(r^5 - 1)/(r - 1)`, or if it
  would be off the chart. It gets no tick, and the ruler can't be laid on it. If it's one of the values
  at which the page tries the formula, the range is refused.

### Ticks and numbers

**Ticks carry round numbers, in strict order.** Each end has at most three figures, or three from where
the two ends differ. Each tick between them is a multiple of 1, 2 or 5 times a power of ten, and is
within ten such steps of a neighbor, so it has no needless figures. It's at least 1.1 mm from its
neighbors, and in order on the paper, which means that a ruler that's swung about one point of another
scale meets the lower tick first. A tick that fails this is left out, but the two ends never are.

**Labels that would collide are thinned, and each scale keeps its title and the numbers at its ends.**
A label *has room* if it hits no other label, scale or pin, and is inside the chart's area. For this, a
scale is a 2 mm box round each of its ticks, printed or not, so the corner of a label's box can touch a
slanting line between two ticks. Only a title or an end's number is ever moved to find room. If it finds
none, it goes across a scale, and not off the sheet.

**A graduated scale never goes more than 25 mm without a number, where there's room to print one.** A
stretch is *bare* if two neighboring numbered ticks are farther apart than that on the A4 sheet,
measured from tick to tick.

- Each tick at a power of ten in a bare stretch gets a number if there's room, and −100 counts as one.
  Then rounder values get them first, until no part is bare or none of its ticks has room.
- A value is rounder if it has fewer figures, and then if its last one is a 5, or else even. Of two that
  are as round, the more central is numbered.
- A number stays on its ticks' side, so a scale that runs close beside another can still be bare.

**Every unnumbered tick's value can be found by counting from the numbers beside it.** Between two
neighboring numbers, the longest ticks go in equal steps of value with none missing, or else, above
zero, are every power of ten between them. Shorter ticks may divide any such step, again equally.

- Only a step that reaches a scale's end may differ, and it's less than two steps. A lone tick between a
  scale's two ends has to be a whole step from one of them.
- Of the ways to count between two numbers, the one that keeps the most ticks is drawn. The other ticks
  aren't printed.
- Where that leaves over 6.9 mm with no tick, another number is added, if it has room and shortens the
  gap.

### Marks

Stock sizes and materials go in a quantity's *Marks*, one to a line and in any order. A line is a value,
as in `16`, or a name and a value, as in `M8 = 8`, where the value follows the last `=`. A mark with no
name goes by its value as it was typed, with a leading hyphen printed as a minus sign.

- A quantity has at most 40 marks. A name has at most 24 characters, and can't be just a number. No two
  marks of a quantity share a name or a value, and names are matched exactly, so `M6` and `m6` are two.
  A bad line makes the rule unfinished.
- A mark is drawn as a stroke with a wedge that points at its value, across the scale from the ticks.
  Without *Marks only*, marks change no tick, number, title or stated error.
- Its name is beside its stroke, or joined to it by a line, and overlaps no other text. Crowded names
  are spread along their scale, and one that doesn't fit there looks for room within about 5 cm of its
  stroke. Its line may cross a scale, but no text or other such line.
- A mark that's off its scale, or has no place on it, isn't drawn or used. A name that has no room is
  left off. The board lists both under the field.

### Marks only

Check a quantity's *Marks only* to let its marks stand in for its ticks. That does nothing until a mark
is drawn on its scale, and the box stays as it was set. It's off in the samples. It moves no value's
place, and changes no answer, mark to take or stated error.

- The scale keeps its title, its shading, and a tick and a number at each end. It has no other tick or
  number, and the 25 mm rule doesn't apply to it. Each end's number goes just past its end of the line,
  since beside it, it would crowd out a mark's name or be taken for one.
- Its strokes and names move across to the side where its ticks were. The other scales stay graduated,
  and their numbers and names may use the room that's freed.
- A name that has no room on that side crosses to the other, and so does its stroke. Names cross one by
  one, after all the others are placed, and not if the stroke would run into another name there. A name
  is left off and listed only if neither side has room.

### The ruler

- An input's ring stops at its marks and its ticks, even at a tick that isn't printed because it can't
  be counted. With Marks only, it stops at the marks alone.
- The answer's ring turns the ruler by the second input, so it has that input's stops. No ring sets the
  answer, so the answer's Marks only changes no stops.
- An input's field takes any value on its scale, even with Marks only, or the name of a mark. While the
  field is empty, the ruler lies near the middle of the useful range. If there are marks, it moves from
  there to the one that's nearest in value, or the lower on a tie.
- Where you leave the ruler is printed as the worked example, which names any mark that an input is on.

### The mark to take

Set the answer's *Take* to the next larger or the next smaller mark. The sheet's instruction, its example
and the ruler's reading then say which mark to take.

- That goes by the unrounded answer, which is then written with enough figures to show which side of
  each mark it's on. There's no mark to take when the ruler misses the answer's scale.
- An answer that's within a billionth of a mark's value takes that mark, and is written as its value.
  The billionth is a share of the mark's value, so only 0 is equal to a mark at 0.
- The board warns if the nearest mark is within the reading's likely error, before that's rounded, or if
  the error is too large to state. The warning isn't printed.
- Take stays with its quantity, as a range does, if the formula is given another answer.

### The reading error

The ruler is taken to slip at each of the three scales, independently, by the 0.2, 0.35 or 0.7 mm that
you choose under *Read*. The sheet gives the median error over 15 by 15 readings, and the error of the
hardest reading that it tries, each to two figures. Neither is a limit on a single reading.

- The error is in percent, except for a plain sum or an answer that isn't always above zero.
- Readings are spread over an input by ratios if its range is above zero, and otherwise in equal steps.
- Both figures speak for the readings that the chart can really give, and so do the shaded range's. If
  the answer's range cuts off some pairs of inputs, the 15 by 15 are spread evenly over those that land
  on its scale, however few they are. The hardest is then looked for round their edge too.
- If no reading is found on the answer's scale, the sheet says that the error is unknown. If that's only
  so of the shaded range, the sheet gives just the whole chart's figures.
- A slip can cost more one way along the answer's scale than the other, and a reading's error is the
  worse of the two. For that, the scale is taken to go on past its ends. A slip that runs past the zero
  at which a scale's values end, as on a scale of squares, reads 0.
- A small error goes by the scale's spacing round the answer instead, which can understate it, most of
  all near the zero of an uneven scale. *Small* is under 5% of the answer, or of its scale if the error
  isn't in percent.
- An error that's over 100%, or whose slip passes through infinity, is "too large to state", and still
  counts toward both figures. An error that isn't in percent is stated even if it's larger than the
  answer's whole range.

### The wall and its file

- An unfinished rule stays on the wall as it was typed, and is never printed. So does a saved rule that
  has one of the refused spellings.
- Marks, Take and Marks only are part of a rule. Walls and files from before they existed open without
  them.
- *Save the wall* downloads one file with every rule in order, finished or not. It's JSON with a checksum
  of its rules, so a file whose rules were edited by hand counts as damaged. Its spacing doesn't matter,
  and nor does a missing field that held only its default.
- *Open a wall* hangs a file's rules after those that are there, and says how many it added and skipped.
  It skips a rule that's exactly the same as one already hanging, but a rule that's in the file twice,
  and isn't on the wall, is hung twice. One Undo takes them all back, and the choices of Read and Paper
  stay as they are.
- A file is refused whole if it isn't a wall, is damaged, or has corners that no drag could reach.
- If the browser's saved wall can't be read, the page says so, and that the samples stand in for it,
  until that notice is dismissed. The notice outlasts a reload, and so does its dismissal. The text that
  couldn't be read stays in the browser's storage, and moves to the key `wall.unread` at the first change.
- Undo is cleared when another tab changes the wall.
- The page is always light, since it shows paper.

## What is proved and what is only tested

What's *proved* holds for every input, and allows for the computer's rounding. What's *checked* is tried
by the page itself each time, and it's proved that the page never skips that check. Everything else is
*only tested*, on examples and on generated charts.

Four things are only tested, though all of the proofs lean on them:

- The formula is read as it was meant, and is solved rightly. The proofs start after that.
- The screen, the printout and the SVG show what was worked out, with each number written rightly.
- Text fits its box. The proofs see each number, title and name as a box of an estimated size, and each
  tick and pin as a small box too.
- A good rule gets a chart, and isn't refused or met with a crash.

### Values that satisfy the formula stay in line

*In line* means within 0.01 mm of one straight line, across and down. It's proved that no drag takes
values out of line, that the chart's corners follow the pins, and that the chart stays on its part of the
sheet.

Every chart is checked at 12 by 12 readings against the formula's own answer. If one is out of line,
another shape is drawn or the rule is refused. Readings that are off the answer's scale are skipped, so a
short scale can miss them all. Between those readings, it's proved for straight and slanted charts that
three values are in line, so long as they closely fit the sum, product or mix that the page took the
formula for, and their sizes aren't extreme (`is_in_form`).

It's only tested that the formula's answers do fit that closely, and that a circular chart is true
between its checked readings. So is the rule that a scale's line passes within 0.1 mm of the values
between its ticks.

### Ticks are round and in order, and can be counted

It's proved that the ticks that are chosen for a scale rise strictly from one end of its range to the
other, that each is at its value's place, and that they and the ends are as round as the rules say. Each
tick is checked for its 1.1 mm and for its order on the paper. Each row of ticks between two numbers is
checked against the rule for counting, and so are the shorter ticks in each of its steps.

It's only tested that a scale gets enough ticks with no needlessly long gap, that their order is the same
from other points, and that the ends are close to those that were asked for. It's also only tested that
just the checked rows are drawn, between the right numbers and at the right lengths, and that few ticks
are lost.

### No labels collide, and the ends stay numbered

It's proved that each scale has its title and a number at both ends, and that no two labels overlap.
Every number is the value of a tick on its scale, and only an end's is ever moved. A label that the page
tries to print is dropped only if it has no room. A tick of a graduated scale is left in a bare stretch
only if its number has no room, though that says nothing of a stretch that has no tick to number.

Two steps add numbers, one for bare stretches and one for counting. It's proved that each adds them only
where there's room, and moves or loses no other label. The first adds them only in bare stretches, and
skips a power of ten only for lack of room.

The tests alone cover which ticks are tried first, which values are powers of ten, that rounder values
come first, that no more are added than it takes, and which are added for counting. They also cover that
a number is beside its tick, that this tick is long, and that ends and titles stay on the sheet.

### The sheet states the likely reading error

It's proved that the two figures are the median of the 15 by 15 readings' errors and the largest of all
that are tried, so long as those errors are all numbers. Each sentence has the right figure for its
chart, range and reader. Just two steps of a single reading's error are proved, for a ruler of at least
1 mm: a slip at an input counts for more the nearer it is to the answer, and only movement across the
ruler counts.

Each reading's error is otherwise only tested, and so are a figure's rounding and unit. The tests use
figures that were worked out by hand, and a simulated ruler that slips on every form and shape. They
agree with that ruler to a thousandth for a small error on an even scale, and to a hundred-thousandth for
one that isn't small. The choice of readings is only tested too, by comparing both figures with pairs
that are scattered over the chart.

### Marks are at their values, and no name overlaps other text

It's proved that each listed mark that's on its scale and has a place gets a stroke, and that no other
does. The stroke starts at its value's place, so marks that satisfy the formula are in line as any values
are. Each drawn mark's name is printed, or is among those left off. A name is in the chart's area, and
overlaps no other name, number, title, tick or pin. A field that's accepted gives at most 40 marks, no
two with one name or value, and no name that's too long or is just a number.

It's only tested that names find room where there's some, and are clear of the scales' lines, the
strokes and other names' lines. The same goes for the reading of the field and its messages, which way a
stroke points, where the ruler stops, and that marks change nothing else.

### Marks only moves no value's place

It's proved that two rules that can be drawn, and differ only in these boxes, have the same chart and
useful ranges, so every value has the same place and the same ticks are chosen. A scale whose box is on,
and which has a mark drawn, prints ticks and numbers only at its two ends. What's proved above of titles,
ends, strokes and names holds for it too. If it's an input, a drag or an arrow key can only pick the
value of a mark that's drawn.

It's only tested which mark is picked, and that the ring then goes there. It's also only tested that the
answer, the mark to take, the error, the line and the shading stay the same, which side the strokes and
names are on, that a name is left off only if neither side has room, and that the ends' numbers leave the
names room.

### The mark to take is never on the wrong side of the answer

It's proved that when Take is set, the mark to take is a drawn one on the chosen side, with no other
drawn mark between it and the answer. There's such a mark whenever a drawn mark is on that side, and one
that's off the scale never counts. The one exception is proved too: if the answer is within a billionth
of the next mark on either side, a mark that's as close is taken, and the answer is given as that mark's
value. Every other answer is checked, so that rounding leaves it on the same side of every drawn mark.

It's only tested that the ruler passes on the formula's answer, and that no more figures are written than
it takes. The sentences and the warning are only tested too.

### A file gives back the same rules, and opening one loses none

It's proved that any list of rules that's written as a file's text is read back as the same list. When a
file's rules are hung, the wall's own rules, their order, and Read and Paper stay as they are. The file's
rules follow in order, apart from any that was hanging already.

The buttons, the counts, Undo, the opening of older files, the refusal of bad ones and the notice of an
unreadable wall are only tested.

## Limits

### Formulas and ranges

- The page goes by samples of a formula's values, so it can miss a narrow kink. The chart of
  `w = a + b + 1/(1 + (200 (a - 1.5))^8 + (200 (b - 1.5))^8)` from 0 to 11 reads 3 in place of 4.
- An empty answer's range can miss a shallow dip, as in `s = v t + 4.9 t^2` with v from −10 to 20 and t
  from 0 to 40.
- "Stop short of 0" can hide another reason for a refusal, as for `A = 2 V/r + 2 pi r^2` with V from 0
  to 1000 and r from 1 to 20.
- An end can be rounded onto a pole, as 0.9995 is in `w = a/(1 - b)`.
- A formula that has no answers in its ranges can still get a chart.
- `(w - 20)^2 = a b` gets only its larger root.
- `√L/g` is read as the root of L alone, divided by g. `Pi` is a quantity, and only `pi` and `π` are the
  number.

### The reading error

- Only the answer's error is stated, though the sheet can be read for an input too.
- The hardest spot is the worst of the readings that are tried, so it can miss a narrow peak.
- An answer with Marks only still states its error, though it has no ticks to read by.

### Marks and text

- Numbers never move for a mark, so where two scales run close, a stroke can lie under the other's
  numbers. A name can stand beside that close neighbor's scale, too.
- A number that's added so that ticks can be counted comes before any name, so in a crowded frame it can
  take a name's room.
- "No mark is large enough" ignores marks that are off the scale.
- The example's line can run behind a name or a number. Its sentence is one line, so it's set smaller
  when it has long names.

### The browser

- A pasted U+FFFE, which text from a PDF can have, spoils the saved SVG.
- A crash of the browser can lose the last minute's changes.
- A damaged saved wall can't be got back from the page.
- *Print* runs off the edge of a narrow phone.

## The code

The code is in site/src, and each file's tests are beside it. These files have no vars or views, and a
rule goes through them in this order:

| Files | What they do |
|-|-|
| rule, design | They hold a rule as it's typed, and as it's been read and checked. |
| tokens, formula, expression | They read the formula, and solve it for its answer. |
| range, forms, equation | They round the ranges, and find the formula's form. |
| refusal, zero_ends | They word the reason why there's no chart, and find out if an end at 0 is to blame. |
| nomogram | It lays the scales out in a unit square. |
| frame, straightness | They map that square onto the sheet, and prove that lines stay straight. |
| ticks, chart | They choose the ticks, and place them on the sheet. |
| words, offers, labels, stretches, counting, drawing | They pick the numbers and ticks to print, and place the titles. |
| stock, marking, name, room, naming, taking | They read the marks, lay out their strokes and names, and say which to take. |
| readings, accuracy, fit, ruler, wording | They estimate the error, lower it, and word the sheet's notes. |

`geometry` and `bounds` have the points, lines and boxes that the others use, and site/src/proofs has the
lemmas of `nomogram` and `drawing`. `workshop` has the state, `sheet` draws what's printed, `wall_file`
writes and reads the wall's copy, and `app` has the page. The tests share helpers.tests and
reading_back.tests.

The page uses Stet's look, icons, tabs, toasts, tooltips, shortcuts, undo, zoomable, sortable and uploads'
file button. It leaves out these parts:

- It has no dialog, since taking a rule down can be undone, and needs no question.
- It has no data_table, since it shows no table.
- It has no panes, since the window's height sets the sheet's size, and a divider would gain nothing.
- It has no queue or drop zone from uploads, since one small file is read at once, and nothing is sent.
- The pins don't use sortable's dragging, since that makes a finger rest before it moves anything.
