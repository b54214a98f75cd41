# Reviews

## 2027-01-08, after decimals were added

One small bug, in the drawing, and three gaps for the owner to decide. The commands below all have
`--haul 0.01 --dump 2 --buy 8`.

### Tried, with no other fault found
- 6,000 random routes, with decimals, barriers, sites, odd names and numbers at their limits, against a
  separate minimum-cost-flow model. The totals and costs agreed, and every sheet was well-formed XML.
- The program from before decimals gave the same report and sheet for the whole-number routes among
  those. Of 1,365 spellings of a cut, the 442 that it accepted give the same report today.
- Odd cells, headings, quotes and line endings in routes and sites files, each kind of file in place of
  the other, and the program piped into itself.
- `--svg` onto an input by name, link and pipe, six runs saving to one file at once, and a full disk.
- A million stations with decimals took 1 s, or 5 s with `--svg`. Three sheets were looked at in Chromium.

### Bug: a long site name in capitals is printed over its kind
Input: the route `station,cut,fill` / `0,0,500` / `100,0,300`, with `--svg` and this sites file:

    name,kind,station,price
    WESTMORELAND COUNTY MUNICIPAL WASTE MANAGEMENT BORROW AREA,pit,0,1

Right answer: the name fits its column, since NOTES.md says that in the sheet's table "a name that's too
long for its column is squeezed".

What it did: the name isn't squeezed. In Chromium, `AREA` and the Kind column's `pit` are printed on top
of each other, and neither can be read. The name's label also runs over the purchase's line and out of
the panel. A longer name in mixed case is squeezed properly. No number is wrong.

### For the owner to decide
1. **Rounding can invent hauls, and their cost adds up.** NOTES.md allows a station to be a cubic yard
   over or short, but the plan then pays to move that yard. Should it?
   - In this route there's only half a cubic yard to dump, since every other station's cut just meets
     its fill. The report has 250 hauls of 1 yd³, and a total of $502.00 where $2.00 would do.

         awk 'BEGIN { print "station,cut,fill\n0,0.5,0"; for (i = 1; i <= 1000; i++) print 100 * i ",20.25,20.25" }'

   - With the rows `0,0.49,0.50` and `1000,0.01,0.99`, both stations are short of soil, yet 1 yd³ is
     hauled from station 1,000.
   - Fractions are carried past a barrier too. With `0,100.3,0,` / `50,0,0,yes` / `100,50.3,50.3,`, the
     far bank balances exactly, but dumps 1 yd³.

   Rule 4 in NOTES.md, that nothing costs less "before rounding", holds for the rounding of cents, but
   not for this rounding of volumes.
2. **`--svg` destroys a survey that has a mistake in it.** NOTES.md only protects a valid one. With
   `--svg old.csv new.csv`, where old.csv has one fill of `5.125`, or a name such as `Café` saved in
   Latin-1, old.csv is replaced by the diagram, with exit 0. Should only an earlier diagram be replaced?
3. **An unquoted thousands separator is misread, with no warning, if the row also leaves off its last
   cell.** Under `name,kind,station,price,capacity,offset`, the hand-typed row `A,pit,0,1,5,000` is a pit
   of 5 yd³. Under `station,cut,fill,name`, the row `0,5,000,0` is a cut of 5. Should a number such as
   `000` be refused? Files that have one are accepted today.
