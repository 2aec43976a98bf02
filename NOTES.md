# Notes

## Open questions about the spec
- **Where do the two-inch classes break?** The spec doesn't say. They follow cruising custom, and
  are named by their even midpoints: the 12-inch class runs from 11.00 up to, but not including,
  13.00. A tree under one inch is in class 0.
- **What if a device reuses a sequence number for a different tally?** Nothing changes, as for a
  resend, but the tablet gets 409, so that it doesn't take the new tally for saved.
- **What if a plot is uploaded again under another sequence number, or by another device?** It could
  be a correction, or two cruisers could have used one plot number. So it's refused with 409 until
  the office withdraws the tally that's there.
- **Does "signs its uploads" ask for a signature over the body?** It's taken to mean that a tablet
  sends its own secret key with each upload, as a bearer token.
- **Should a refused upload stay refused when it's resent?** The spec says that a resend changes
  nothing, which is taken to be about uploads that were saved. So if a cruiser corrects a plot twice,
  and the office then withdraws the first tally, whichever correction is resent first is saved, even
  the older. The alternative is to remember refusals, and have the tablet use a new number.
- **Are the tablets trusted with a stand's results?** One with a live key can fill any stand in about
  200 uploads. That shuts the other tablets out until the office withdraws those, one at a time. The
  room that it found also tells it how many trees the others counted, and so, with the factor and the
  plots that are taken, the stand's basal area. The alternative is a quota for each device in a stand,
  or having the office assign stands to devices.
- **Should species come from a list?** They're free text, so `DF` and `D F`, `12` and `012`, or a
  Latin and a Cyrillic `C` get separate rows, with no warning. A list that the office keeps would stop
  that, but would refuse a tally with a species that it lacks.
- **Should the office be able to get a withdrawn tally back?** No route shows or restores one. So if
  the office withdraws the wrong one, only a tablet that kept its copy can send it again.
- **Should an office account be removable?** None is. If its password is lost or stolen, a new
  OFFICE_NAME lets the office back in, but the old account and its sessions keep working.
- **How much memory will the server have?** Tallies stay in memory for good, even withdrawn ones.
  Within its quotas, one tablet that sends the longest species can store about 700 MB. With
  STET_MEMORY=256M, one filled the server, and every tablet's new uploads then got 507. The
  alternative is lower quotas or shorter species.

## Rules that must always hold
1. Each counted tree stands for the factor divided by its own basal area, in trees per acre. So on
   each plot, trees per acre times basal area per tree adds up to the factor times the count.
2. Every diameter falls into exactly one two-inch class, and one on a boundary goes to the upper.
3. An upload that's resent with the same device and sequence number changes nothing.
4. A stand with a single plot reports no standard error, rather than zero.
5. No plot is counted twice, and a plot with no trees of some kind counts as a zero for that kind.
6. A tally that the server has acknowledged is never lost or altered.
7. Only a tablet with a live key can upload, and only as itself. Only the office sees the results.
8. Only the office can withdraw a tally, and nobody can undo that.
9. A tablet's replies tell it nothing of other tablets' tallies, beyond that a plot is taken or a
   stand is full. The open questions say what it can work out from those.
10. A stand's JSON and its sheet show the same figures and the same blanks, from just that stand's
    plots that aren't withdrawn.

## Other rules
- There's one office, and its account can use every office route. Starting the server with another
  OFFICE_NAME adds a second such account. A name that's already there keeps its password.
- A device has at most one key, so asking for a second gets 409 until the first is revoked. Sequence
  numbers belong to the device, and carry over to its next key.
- Sequence and plot numbers are whole numbers from 0. Uploads may come in any order, and with gaps.
- A resend is recognized for good, even once its upload is withdrawn. It has to list the same trees
  in the same order.
- An upload that's refused doesn't use up its sequence number, so it may be saved if it's sent later.
- An upload with several reasons to be refused gets the first of `sequence_reused`, `plot_taken`,
  `stand_full` and `device_full`.
- A withdrawn tally can be uploaded again under a new sequence number.
- A stand exists while it has a plot that isn't withdrawn. Nobody creates it first.
- A stand's or a device's name is 1 to 64 ASCII letters, digits, hyphens or underscores. Its case is
  ignored, and it's shown in lower case.
- A species is any text of up to 60 characters that isn't blank. Its case and the spaces around it
  are ignored, and it's shown in capitals. A table also leaves out characters that can't be seen, and
  takes any run of spaces or line breaks as one space. The list of plots shows those as they came.
- The sheet puts a ' before a species that a spreadsheet would run or turn into a number, such as `=A`
  or `012`.
- A diameter is in inches, above 0 and up to 500. A factor is in square feet per acre, above 0 and up
  to 1,000. Both have two decimal places at most, and more is refused and not rounded.
- A tree is expanded by its measured diameter, and not by its class's midpoint.
- A stand's plots may have different factors. Each has the same weight, including one with no trees.
- A standard error is the plots' sample standard deviation over the square root of their number, with
  no finite population correction. A total has its own, from each plot's total.
- Figures are rounded to three places, and a tie goes up. Each is rounded by itself, so rows may not
  add up in the last digit.
- A plot has at most 500 trees. A stand has at most 10,000 plots and 100,000 trees. A device may save
  100,000 uploads and 1,000,000 trees, counting those that were withdrawn.
