# Notes

## Open questions about the spec
- **Where do the two-inch classes break?** The spec doesn't say. They follow cruising custom, and
  are named by their even midpoints: the 12-inch class runs from 11.00 up to, but not including,
  13.00. A tree under one inch is in class 0.
- **What if a device reuses a sequence number for a different tally?** Nothing changes, as for a
  resend, but the tablet gets 409, so that it doesn't take the new tally for saved.
- **What if a plot is uploaded again under another sequence number, or by another device?** It could
  be a correction, or two cruisers could have used one plot number. So it's refused with 409 until
  the office withdraws the tally that's there.
- **Does "signs its uploads" ask for a signature over the body?** It's taken to mean that a tablet
  sends its own secret key with each upload, as a bearer token.

## Rules that must always hold
1. Each counted tree stands for the factor divided by its own basal area, in trees per acre. So on
   each plot, trees per acre times basal area per tree adds up to the factor times the count.
2. Every diameter falls into exactly one two-inch class, and one on a boundary goes to the upper.
3. An upload that's resent with the same device and sequence number changes nothing.
4. A stand with a single plot reports no standard error, rather than zero.
5. No plot is counted twice, and a plot with no trees of some kind counts as a zero for that kind.
6. A tally that the server has acknowledged is never lost or altered.
7. Only a tablet with a live key can upload, and only as itself. Only the office sees the results.
