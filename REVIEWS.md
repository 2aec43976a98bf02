# Reviews

## 2027-01-07, of 9c203cb: no bug found

Tried on the built server:
- **Figures.** 500 drawn sales and a stand of each, with drawn aliases, against a separate model in
  exact fractions. All 13,789 rows agreed to the last digit, in the JSON and the sheet. Each sale was
  then closed, and was byte for byte the same after other aliases, withdrawals and a kill.
- **Input.** Numbers at and past their limits and in odd forms, missing, repeated and unknown fields,
  names that begin with one another, paging, and species that look like formulas or totals.
- **Spelling.** Each letter with a case or an accent, and 15,000 drawn mixes of marks and unseen
  characters. An alias spells each just as a table does, and spelling it again changes nothing.
- **Callers.** Strangers and tablets on the office's routes, a device named `office`, a key revoked
  in mid-upload, repeats, and 64 copies or rivals of an upload, 16 at a time.
- **Storage.** Six kills while busy lost none of 5,354 acknowledged uploads. With each data file cut
  short, altered or missing, the server had every tally or refused to start. It works through a link,
  and a second server can't open the same data.
- **Size.** Tables of 200,000 rows took 7 s at worst, with species that grow when they're spelled.
  The largest figures fit, and an upload isn't held up by eight large tables at once.

### For the owner to decide
1. **Should a full server still give its tables?** README.md warns that one tablet can fill memory and
   stop uploads, but reports stop too, and sooner. With STET_MEMORY=256M, a closed sale of 10,000 plots
   had its table. Another tablet then sent 1,200 uploads of 500 trees with 60-character species, to
   other stands, and all were saved. The sale's sheet now got 503, and still did after a restart.
   Withdrawn tallies stay in memory, so the office's only way out is more of it.
2. **Should a change of aliases make a closed sale `out_of_date`?** This is the open question in
   NOTES.md. Close a sale with one plot of DF and one of PSME, and then list PSME as DF. The sale still
   gives DF 10.000 square feet per acre, where a new one gives 20.000, and `out_of_date` stays false.
   No route shows which aliases it was closed with.
3. **Should the sheet mark a species that looks like a date?** `MAR12` is written with no ', though
   `012` and `1-2` get one. The csv library says that a spreadsheet reads it as a date. No spreadsheet
   was tried.
4. **Should the list that GET gives always be fit to PUT back?** A code of sixty `ß` is saved as 120
   `S`, and sending that list back gets 400. NOTES.md allows it, and no likely code is so long.
