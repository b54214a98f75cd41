# Reviews

## 2027-01-08, after decimals were added

One small bug, in the drawing, and three gaps for the owner to decide. The commands below all have
`--haul 0.01 --dump 2 --buy 8`.

### Tried, with no other fault found
- 6,000 random routes, with decimals, barriers, sites, odd names and numbers at their limits, against a
  separate minimum-cost-flow model. The totals and costs agreed, and every sheet was well-formed XML.
- The program from before decimals gave the same report and sheet for the whole-number routes among
  those. Of 1,365 spellings of a cut, the 442 that it accepted give the same report today.
- Odd cells, headings, quotes and line endings in routes and sites files, each kind of file in place of
  the other, and the program piped into itself.
- `--svg` onto an input by name, link and pipe, six runs saving to one file at once, and a full disk.
- A million stations with decimals took 1 s, or 5 s with `--svg`. Three sheets were looked at in Chromium.

### Bug: a long site name in capitals is printed over its kind
Input: the route `station,cut,fill` / `0,0,500` / `100,0,300`, with `--svg` and this sites file:

    name,kind,station,price
    WESTMORELAND COUNTY MUNICIPAL WASTE MANAGEMENT BORROW AREA,pit,0,1

Right answer: the name fits its column, since NOTES.md says that in the sheet's table "a name that's too
long for its column is squeezed".

What it did: the name isn't squeezed. In Chromium, `AREA` and the Kind column's `pit` are printed on top
of each other, and neither can be read. The name's label also runs over the purchase's line and out of
the panel. A longer name in mixed case is squeezed properly. No number is wrong.

### For the owner to decide
1. **Rounding can invent hauls, and their cost adds up.** NOTES.md allows a station to be a cubic yard
   over or short, but the plan then pays to move that yard. Should it?
   - In this route there's only half a cubic yard to dump, since every other station's cut just meets
     its fill. The report has 250 hauls of 1 yd³, and a total of $502.00 where $2.00 would do.

         awk 'BEGIN { print "station,cut,fill\n0,0.5,0"; for (i = 1; i <= 1000; i++) print 100 * i ",20.25,20.25" }'

   - With the rows `0,0.49,0.50` and `1000,0.01,0.99`, both stations are short of soil, yet 1 yd³ is
     hauled from station 1,000.
   - Fractions are carried past a barrier too. With `0,100.3,0,` / `50,0,0,yes` / `100,50.3,50.3,`, the
     far bank balances exactly, but dumps 1 yd³.

   Rule 4 in NOTES.md, that nothing costs less "before rounding", holds for the rounding of cents, but
   not for this rounding of volumes.
2. **`--svg` destroys a survey that has a mistake in it.** NOTES.md only protects a valid one. With
   `--svg old.csv new.csv`, where old.csv has one fill of `5.125`, or a name such as `Café` saved in
   Latin-1, old.csv is replaced by the diagram, with exit 0. Should only an earlier diagram be replaced?
3. **An unquoted thousands separator is misread, with no warning, if the row also leaves off its last
   cell.** Under `name,kind,station,price,capacity,offset`, the hand-typed row `A,pit,0,1,5,000` is a pit
   of 5 yd³. Under `station,cut,fill,name`, the row `0,5,000,0` is a cut of 5. Should a number such as
   `000` be refused? Files that have one are accepted today.

## 2027-01-08, a second look at the same program

One more small bug in the drawing, and three more gaps for the owner to decide. No wrong number was
found for well-formed files with each option given once. The commands below all have
`--haul 0.01 --dump 2 --buy 8`.

### Tried, with no other fault found
- The options: odd spellings of prices and shrinkage, their limits, other orders, `=` and `--`. Odd file
  names, a dangling link, a hard link, `--svg /dev/stdout`, and closed standard input and output.
- 3,000 random routes with sites gave the same report and sheet when both files were rewritten with
  shuffled and empty columns, separators, quotes, blank rows and CR LF. Their names resembled comments,
  formulas, headings and markup. A mistake planted in each was refused, with the right line.
- Cells such as `NULL`, `#N/A`, `-` and `nan` are refused, and not taken for blanks, in `station`, `cut`,
  `ground`, `impassable` and `capacity`. Control characters in a site's name don't reach the terminal.
- The text on 300 generated sheets was measured in Chromium. None left the sheet or lay on a site's mark.
  On one sheet, two hauls' names touched in the profile, and could still be read.
- Ten million stations took 11 s without `--svg`. A million that were all named, or all impassable, took
  up to 8 s with it. An export with 16,384 columns and 1,000 rows took up to 2 s.

### Bug: a long name at either end of the road is left off an empty profile
Input, with `--svg`:

    station,cut,fill,ground,grade,name
    0,500,0,102,100,Junction with State Route 9 at Millbrook
    100,0,300,99,100,
    200,0,200,99,100,Junction with County Road 12 at Fairview

Right answer: both names are on the profile. README.md says that `name` is a label for it, and NOTES.md
only lets a label be left out if it "has no room". Here there's no other label, and the sky is empty.

What it did: neither name is anywhere on the sheet, with exit 0. They have 40 characters. Names of 38 are
shown at both ends, and the first name is shown if it's moved to station 100.

### For the owner to decide
1. **Two ditto marks can still hide a row, if that row is a cell short.** NOTES.md's count of commas is
   kept to the letter, but here it lets the row through as part of a wrapped name:

       station,cut,fill,impassable,name
       0,500,0,,Mill Creek
       50,0,0,yes,"
       60,0,900,"
       100,0,500,,

   Station 60 and its 900 yd³ of fill vanish, with exit 0. The total is $5,000.00, and with that row it
   would be $12,200.00. Without ditto marks, a short row is refused. A barrier can go the same way: with
   `50,0,0,,"` and `60,0,yes,"` as those two rows, 500 yd³ is hauled across station 60. Should a name
   whose opening quote ends its line be refused?
2. **A second `--sites` silently replaces the first.** The route is `0,500,0` / `100,0,300` / `900,0,200`.
   With `A,pit,900,1` in pits.csv and `B,tip,0,0` in tips.csv, `--sites pits.csv --sites tips.csv` gives
   $1,900.00, with no pit. With both sites in one file it's $500.00. The first file needn't even exist.
   A second `--haul` or `--svg` wins too, as in many commands. Should a second `--sites` be refused?
3. **A blank height can make the profile show a cut as a fill.** Under `station,cut,fill,ground,grade`,
   take the rows `0,0,300,97,100` / `100,900,0,,100` / `200,0,600,95,100`. The ground is drawn straight
   across the blank, so the whole road is shaded as Fill, even where 900 yd³ is dug. Nothing says that a
   height was missing, and neither README.md nor NOTES.md gives this rule. The numbers are right. Should
   the profile leave a gap there?
