# Notes

## Open questions
- **Is a floor of 30 weighings right?** SPEC.md gives no least sample. But by its formula alone, two
  passengers who weigh the same have no deviation, and would set a standard mass. So nothing is
  published from fewer than 30. A regulator may ask for far more.
- **Is 1.96 right for 95% confidence?** It's the normal distribution's figure. Student's t is stricter
  for a small sample: by it, a mass from 30 weighings can have an error of 1.04%.
- **What if a scale's counter is reset, or two scales share a name?** A reading is known by its scale
  and number alone. So in a log whose numbers were partly used before, those lines are rejected, or
  taken for repeats if their masses happen to match, and the rest are counted. If that whole log is
  then sent under a new name, **the rest are counted twice.** The alternative is to refuse a log
  whole if any of its numbers clash.
- **Should a whole log need a last line break?** It does if its last column is the scale, the reading
  or the category. Without one its last line is rejected, even if it's whole, since a cut there
  wouldn't show. The alternative is to count that line, and risk counting a weighing twice.
- **What does a scale's log look like?** SPEC.md doesn't say. It's taken to be CSV, with a scale, a
  reading's number, a category and a mass on each line.
- **What's plausible?** SPEC.md gives no ranges. They're taken to be 30 to 300 kg for an adult, 5 to
  100 kg for a child, and 0.1 to 30 kg for a carry-on bag.
- **Should a station, a season or a route type have standard masses of its own?** They're recorded
  with each upload, but all uploads make up one survey, with one standard mass for each category.
- **Should an upload be able to be withdrawn?** It can't be, even if its scale was found to be
  faulty or its form was filled in wrongly.
- **Who may do what?** Only a survey lead may upload. Anyone who can reach the server may read.
  That includes the leads' names and the text of rejected lines, with any extra columns, such as a
  passenger's name or seat. The alternative is to need a lead's token for uploads' lists and reports.

## Rules that must always hold
1. No standard mass is published from a sample too small for 1% error at 95% confidence. A refusal
   says how many more weighings are needed.
2. A published mass is the mean, rounded up to the whole kilogram. It's never below the mean.
3. No weighing is counted twice, however often its log is uploaded.
4. No reading is dropped unseen. Each is counted, was counted before, or is listed as rejected.
5. An implausible reading never moves a mean.
6. A category's figures come from just the weighings that were counted in it.
7. An upload is saved whole or not at all, and one that was acknowledged is never lost.
8. Each weighing is a reading from an uploaded log, just as it was written. A repeat is never listed
   as rejected, unless its line may have been cut short.

## Other rules
- The deviation is the sample's, with n − 1. The size that's required is worked out again at each
  upload, so it can rise or fall, and a mass that was published can change or be refused again.
- The mean is shown to the nearest 0.01 kg, but the standard mass comes from the exact mean. So a
  mean that's shown as 80.00 can be published as 81.
- A reading is known by its scale and number alone, whatever station it's uploaded under. Case and
  surrounding spaces in a scale's name don't matter, and nor do zeros before a number.
- If a scale and number come again with another category or mass, the first stands and the later
  one is rejected. So a scale whose counter is reset needs a new name, before its log is uploaded.
- A rejected line doesn't use up its number, so a corrected log is counted. The line stays on its
  upload's list, and is listed again under each upload that has it.
- A line that can't be read is rejected by itself, and the rest of its log is counted. That includes
  a mass with no decimal, which might be in tenths or cut short. A cell can't have a line break.
- A mass may have a sign, and needs no digit before its point. So .5 is 0.5 kg, and -0.5 is rejected
  as too light.
- If a log's last column is the scale, the reading or the category, its last line is rejected unless
  it ends with a line break. Otherwise reading 12, cut short, could be counted as reading 1 as well.
- Logs with the same columns may be joined in one file, and each later header is listed as rejected.
  Any other line with three of the column names for cells is a bad header, since the lines below it
  would be misread.
- A rejected line's first 500 bytes are shown, and a file name's first 255.
- A header may have up to 1,000 columns.
- A log with a bad header, a bad form or too many readings is refused whole, and isn't recorded.
- A form is bad if it has anything besides its three fields and one file, as that could be a log.
- A dashboard that loses its server, or hears nothing from it for 45 seconds, says that its figures
  may be out of date, and keeps trying. One in a hidden tab rests, and catches up when it's shown.
