# Notes

## Open questions about the spec
None.

## Rules that must always hold
1. Each counted tree stands for the factor divided by its own basal area, in trees per acre. So on
   each plot, trees per acre times basal area per tree adds up to the factor times the count.
2. Every diameter falls into exactly one two-inch class, and one on a boundary goes to the upper.
3. An upload that's resent with the same device and sequence number changes nothing. A resend of any
   upload that any release acknowledged gets 200. So a release that tightens a limit on uploads
   applies it only to those that aren't resends.
4. A stand with a single plot reports no standard error, rather than zero.
5. No plot is counted twice, and a plot with no trees of some kind counts as a zero for that kind.
6. A tally that the server has acknowledged is never lost or altered.
7. Only a tablet with a live key can upload, and only as itself. Only the office sees the results.
8. Only the office can withdraw a tally, and nobody can undo that.
9. A tablet's replies tell it nothing of other tablets' tallies, beyond that a plot is taken or a
   stand is full. README.md says what it can work out from those.
10. A stand's JSON and its sheet show the same figures and the same blanks, from just that stand's
    plots that aren't withdrawn.
11. Once a sale is closed, its table and sheet never change, whatever is uploaded or withdrawn,
    whatever becomes of the aliases, and across restarts and releases. So a release that changes the
    arithmetic, the classes, the spelling of species or the sheet keeps the old for closed sales.
12. A sale counts each of its plots once, and weighs stands by acres alone. A sale of one stand has
    that stand's figures per acre.
13. Sales make no difference to any tablet's replies.
14. A species and its codes get the figures that they'd have had if the crews had all written that
    species.
15. Aliases lose no tree and count none twice, so the rows for all species are the same with and
    without them.
16. A list of aliases that's accepted can be sent back as it's shown, and stays the same.

## Other rules
- There's one office, and its account can use every office route. Starting the server with another
  OFFICE_NAME adds a second such account. A name that's already there keeps its password. No
  account can be removed.
- A tablet signs an upload by sending its own secret key with it, as a bearer token. One with a live
  key may upload to any stand, and has no quota of its own there.
- A device has at most one key, so asking for a second gets 409 `too_many_keys` until the first is
  revoked. Sequence numbers belong to the device, and carry over to its next key.
- Sequence and plot numbers are whole numbers from 0. Uploads may come in any order, and with gaps.
- A resend is recognized for good, even once its upload is withdrawn. It has to list the same trees
  in the same order.
- A sequence number that's reused for a different tally changes nothing, and gets 409.
- A plot that's uploaded again, under another sequence number or by another device, gets 409 until
  the office withdraws the tally that's there.
- An upload that's refused doesn't use up its sequence number, so it may be saved if it's sent later.
  Of two refused corrections, whichever is resent first after a withdrawal is saved, even the older.
- An upload with several reasons to be refused gets the first of a 400, `sequence_reused`,
  `plot_taken`, `stand_full` and `device_full`.
- No route shows or restores a withdrawn tally. A tablet that kept its copy can upload it again under
  a new sequence number.
- A stand exists while it has a plot that isn't withdrawn. Nobody creates it first.
- A stand's or a device's name is 1 to 64 ASCII letters, digits, hyphens or underscores. Its case is
  ignored, and it's shown in lower case.
- A species is any text of up to 60 characters that isn't blank. Its case and the spaces around it
  are ignored, and it's shown in capitals. A table also leaves out characters that can't be seen, and
  takes any run of spaces or line breaks as one space. The list of plots shows those as they came.
- A species with nothing that can be seen is blank, and gets 400 in anything but a resend. Trees that
  the first release saved with one still count, in rows whose species is empty. No alias can name them.
- There's no list of species, so `DF` and `D F`, `12` and `012`, or a Latin and a Cyrillic `C` get
  separate rows, with no warning, unless the office makes one an alias of the other.
- The sheet puts a ' before a species that a spreadsheet would run or turn into a number, such as `=A`
  or `012`. It doesn't mark one like `MAR12`, though a spreadsheet may read that as a date.
- A diameter is in inches, above 0 and up to 500. A factor is in square feet per acre, above 0 and up
  to 1,000. Both have two decimal places at most, and more is refused and not rounded.
- Classes are named by their even midpoints: the 12-inch class runs from 11.00 up to, but not
  including, 13.00. A tree under one inch is in class 0.
- A tree is expanded by its measured diameter, and not by its class's midpoint.
- A stand's plots may have different factors. Each has the same weight, including one with no trees.
- A standard error is the plots' sample standard deviation over the square root of their number, with
  no finite population correction. A total has its own, from each plot's total.
- Figures are rounded to three places, and a tie goes up. Each is rounded by itself, so rows may not
  add up in the last digit.
- A plot has at most 500 trees. A stand has at most 10,000 plots and 100,000 trees. A device may save
  100,000 uploads and 1,000,000 trees, counting those that were withdrawn. Tallies stay in memory for
  good, even withdrawn ones.

### Sales
- A sale is named as a stand is, and has 1 to 100 stands, none twice. Each has acres above 0 and up to
  10,000, with two decimal places at most. A PUT of anything else gets 400, even for a bad name in its
  path or a sale that's closed.
- A sale's stand may have no plots yet, and may be in several sales. Removing a sale removes no tally.
- A stand's weight is its share of the sale's acres, and it counts as zero where it lacks a row's
  trees. A figure per acre is the sum of weight times the stand's mean, and its standard error is the
  root of the sum of the squares of weight times the stand's standard error.
- If any of a sale's stands has a single plot, every standard error is null.
- A total is the figure per acre times the sale's acres. An error percent is 100 times t times the
  standard error over the figure per acre, where t is Student's two-sided 95% value to three places,
  with plots minus stands degrees of freedom. It's null if the standard error is, or the row has no
  trees.
- A sale's figures are worked from unrounded ones and rounded once, total trees to a whole number and
  the rest as a stand's are. A trees error percent that's within a ten-billionth of a tie counts as
  one. Total trees come from floating point, so only about their first 13 digits can be relied on.
- A sale's table gets 409 `stand_not_cruised` if a stand has no plots, and the message names the first
  by name. Otherwise, over 10,000 plots or 100,000 trees in all gets 409 `sale_too_large`. Closing is
  refused in the same way, and the sale stays open.
- Closing a sale again changes nothing, and nothing reopens one. A valid PUT or a DELETE of it gets 409
  `sale_closed`. Uploads and withdrawals go on, and stands' tables and open sales follow them.
- A closed sale is `out_of_date` just while the uploads that count in its stands differ from those
  that counted at closing. A tally that's withdrawn and sent again under a new sequence number is a
  different upload, even if it has the same trees. It's about uploads alone, whatever becomes of the
  aliases.

### Aliases
- There's one list for all stands, of up to 100 entries. No code comes twice, or is the species of any
  entry, including its own. A PUT of anything else gets 400, and the list stays as it was. A body
  of over 256 KiB, which no list needs, gets 413.
- The 400 for a clash has the `field` `aliases[N].code`, counting from 0 in the order sent. That's the
  first entry whose code repeats an earlier entry's, or is any entry's species. The message says which,
  and a repeat wins if it's both. A blank or overlong code or species is reported before any clash.
- A code or a species is any text that a new upload may have as a species, and that's also shown with
  60 characters at most. It needn't be in any tally. Both are compared and shown as a table spells
  species, and the list is in a table's order of codes.
- A longer name that an earlier release saved still shows and counts, in the list or in a closed sale.
  The office has to take it out or shorten it to put that list again.
- In tables and sheets, a tree that was tallied under a code counts as that code's species, whenever
  it was uploaded, for as long as the code is in the list. The list of plots shows what the crew sent,
  and a resend is compared with that.
- A closed sale keeps the aliases that there were at its closing. One that was closed before there
  were any has none.
