# Notes

## Open questions
- **Is a floor of 30 weighings right?** SPEC.md gives no least sample. But by its formula alone, two
  passengers who weigh the same have no deviation, and would set a standard mass. So nothing is
  published from fewer than 30. A regulator may ask for far more.
- **What does a scale's log look like?** SPEC.md doesn't say. It's taken to be CSV, with a scale, a
  reading's number, a category and a mass on each line.
- **What's plausible?** SPEC.md gives no ranges. They're taken to be 30 to 300 kg for an adult, 5 to
  100 kg for a child, and 0.1 to 30 kg for a carry-on bag.
- **Should a station, a season or a route type have standard masses of its own?** They're recorded
  with each upload, but all uploads make up one survey, with one standard mass for each category.
- **Should an upload be able to be withdrawn?** It can't be, even if its scale was found to be
  faulty or its form was filled in wrongly.
- **Who may do what?** Only a survey lead may upload. Anyone who can reach the server may read.

## Rules that must always hold
1. No standard mass is published from a sample too small for 1% error at 95% confidence. A refusal
   says how many more weighings are needed.
2. A published mass is the mean, rounded up to the whole kilogram. It's never below the mean.
3. No weighing is counted twice, however often its log is uploaded.
4. No reading is dropped unseen. Each is counted, was counted before, or is listed as rejected.
5. An implausible reading never moves a mean.
6. A category's figures come from just the weighings that were counted in it.
7. An upload is saved whole or not at all, and one that was acknowledged is never lost.
