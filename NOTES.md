# Notes

## Open questions about the spec
None.

## Rules that must always hold
1. Each counted tree stands for the factor divided by its own basal area, in trees per acre. So on
   each plot, trees per acre times basal area per tree adds up to the factor times the count.
2. Every diameter falls into exactly one two-inch class, and one on a boundary goes to the upper.
3. An upload that's resent with the same device and sequence number changes nothing. It gets 200 if it
   has the same tally, whichever release acknowledged it, whatever the aliases are, and even once it's
   withdrawn. So a release that tightens a limit on uploads applies it only to those that aren't
   resends. The same tally has the same stand, plot, factor and trees, in the same order, as the list
   of plots would show them.
4. A stand with a single plot reports no standard error, rather than zero.
5. No plot is counted twice, and a plot with no trees of some kind counts as a zero for that kind.
6. A tally that the server has acknowledged is never lost or altered.
7. Only a tablet with a live key can upload, and only as itself. Only the office sees the results.
8. Only the office can withdraw a tally, and nobody can undo that.
9. A tablet's replies tell it nothing of other tablets' tallies, beyond that a plot is taken or a
   stand is full. README.md says what it can work out from those.
10. A stand's JSON and its sheet show the same figures and the same blanks, from just that stand's
    plots that aren't withdrawn.
11. Once a sale is closed, its table and sheet never change, whatever is uploaded or withdrawn, and
    across restarts and releases. It keeps the aliases that there were at its closing, if any, and
    closing it again changes nothing. So a release that changes the arithmetic, the classes, the
    spelling of species or the sheet keeps the old for closed sales.
12. A sale counts each of its plots once, and weighs stands by acres alone. A sale of one stand has
    that stand's figures per acre.
13. Sales make no difference to any tablet's replies.
14. A species and its codes get the figures that they'd have had if the crews had all written that
    species.
15. Aliases lose no tree and count none twice, so the rows for all species are the same with and
    without them.
16. A list of aliases that's accepted can be sent back as it's shown, and stays the same.

## Other rules

### Accounts, devices and names
- There's one office, and each of its accounts can use every office route. Starting the server with an
  OFFICE_NAME that's already there leaves that account's password as it is.
- A device has at most one key, so asking for a second gets 409 `too_many_keys` until the first is
  revoked. Sequence numbers belong to the device, and carry over to its next key.
- A stand's, a sale's or a device's name is 1 to 64 ASCII letters, digits, hyphens or underscores. Its
  case is ignored, and it's shown in lower case.

### Uploads
- Sequence and plot numbers are whole numbers from 0. Uploads may come in any order, and with gaps.
- A diameter is in inches, above 0 and up to 500. A factor is in square feet per acre, above 0 and up
  to 1,000. Both have two decimal places at most, and more is refused and not rounded. A plot has at
  most 500 trees.
- An upload that isn't a resend is refused for the first of these that applies:
  - 400, if a field is out of range or a species is blank.
  - `sequence_reused`, if its device has saved a different tally under that number.
  - `plot_taken`, if any device has a tally for that plot that isn't withdrawn.
  - `stand_full`, if its stand would have over 10,000 plots or 100,000 trees.
  - `device_full`, if its device would have saved over 100,000 uploads or 1,000,000 trees, counting
    those that were withdrawn.
- An upload that's refused doesn't use up its sequence number, so it may be saved if it's sent later.
  Of two refused corrections, whichever is resent first after a withdrawal is saved, even the older.
- No route shows a withdrawn tally.
- A stand exists while it has a plot that isn't withdrawn. Nobody creates it first.

### Species
- A species is any text of up to 60 characters that isn't blank, which means that something in it can
  be seen. The first release saved some blank ones. Their trees still count, in rows whose species is
  empty, and no alias can name them.
- The list of plots shows a species as the crew sent it, but in capitals and without the spaces around
  it. A table also leaves out characters that can't be seen, and takes any run of spaces or line
  breaks as one space.
- There's no list of species, so `DF` and `D F`, `12` and `012`, or a Latin and a Cyrillic `C` get
  separate rows, with no warning, unless the office makes one an alias of the other.
- The sheet puts a ' before a species that a spreadsheet would run or turn into a number, such as `=A`
  or `012`, but not before one that it may read as a date, such as `MAR12`.

### A stand's table
- Classes are named by their even midpoints: the 12-inch class runs from 11.00 up to, but not
  including, 13.00. A tree under one inch is in class 0.
- A tree is expanded by its measured diameter, and not by its class's midpoint.
- A stand's plots may have different factors. Each has the same weight, including one with no trees.
- A standard error is the plots' sample standard deviation over the square root of their number, with
  no finite population correction. A total has its own, from each plot's total.
- Figures are rounded to three places, and a tie goes up. Each is rounded by itself, so rows may not
  add up in the last digit.

### Sales
- A sale has 1 to 100 stands, none twice. Each has acres above 0 and up to 10,000, with two decimal
  places at most. A PUT of anything else gets 400, even for a bad name in its path or a sale that's
  closed.
- A sale's stand may have no plots yet, and may be in several sales, whether they're open or closed.
- A stand's weight is its share of the sale's acres, and it counts as zero where it lacks a row's
  trees. A figure per acre is the sum of weight times the stand's mean, and its standard error is the
  root of the sum of the squares of weight times the stand's standard error.
- If any of a sale's stands has a single plot, every standard error is null.
- A total is the figure per acre times the sale's acres. An error percent is 100 times t times the
  standard error over the figure per acre, where t is Student's two-sided 95% value to three places,
  with plots minus stands degrees of freedom. It's null if the standard error is, or the row has no
  trees.
- A sale's figures are worked from unrounded ones and rounded once, total trees to a whole number and
  the rest as a stand's are. A trees error percent that's within a ten-billionth of a tie counts as
  one. Total trees come from floating point, so only about their first 13 digits can be relied on.
- A sale's table gets `stand_not_cruised` if a stand has no plots, and the message names the first by
  name. Otherwise, it gets `sale_too_large` if it has more plots or trees in all than one stand may.
  Closing is refused in the same way, and the sale stays open.
- Only uploads make a closed sale `out_of_date`. A tally that's withdrawn and sent again under a new
  sequence number is a different upload, even if it has the same trees.

### Aliases
- There's one list for all stands, of up to 100 entries. No code comes twice, or is the species of any
  entry, including its own. A PUT of anything else gets 400, and the list stays as it was. A body
  of over 256 KiB, which no list needs, gets 413.
- The 400 for a clash names the first entry, in the order sent, whose code repeats an earlier entry's
  or is any entry's species, and its message says which. A blank or overlong code or species is
  reported before any clash.
- A code or a species needn't be in any tally. Both are compared and shown as a table spells species,
  and the list is in a table's order of codes.
- An overlong name that an earlier release saved still shows and counts. The office has to take it out
  or shorten it to put that list again.
