# Notes

## Rules that must always hold
1. No standard mass is published from a sample too small for 1% error at 95% confidence. A refusal
   says how many more weighings are needed. That includes the all-adult mass, which needs a large
   enough sample of men unless its mix has none, and likewise of women.
2. A published mass, a category's or a mix's, is the exact mean rounded up to the whole kilogram. So
   it's never below that mean, and is less than a kilogram above it.
3. A category's figures come from just the weighings that were counted in it, and an implausible
   reading never moves a mean.
4. The dashboard and `GET /adult-mass` always agree.
5. Each weighing is a reading from an uploaded log, just as it was written. In a file of valid logs
   joined together, no reading is ever read by another log's columns.
6. No weighing is counted twice, however often its log is uploaded. That holds under a look-alike of
   its scale's name too, unless older data already has both names.
7. No reading of a standing upload is dropped unseen. Each is counted, is a repeat of one that's
   counted, or is listed as rejected. A repeat is never listed as rejected, unless its line may have
   been cut short. README.md gives the limit for older data.
8. The figures are those that the standing uploads alone would give, in their order, whatever was
   withdrawn and when. So are those uploads' numbers, means and rejected lines. The same limit for
   older data applies.
9. Nothing but a withdrawal changes what an earlier upload counted or listed. A withdrawn upload
   keeps the numbers, means and rejected lines that it had just before.
10. An upload or a withdrawal is saved whole or not at all. One that's refused changes nothing, and
    one that's acknowledged is never lost and never leaves the record.
11. Only a survey lead may upload or withdraw, and any lead may withdraw any upload.
12. A withdrawal is never refused for the time that it takes, or because an upload arrives. Reading
    goes on meanwhile.

## Other rules
These are the ones that neither SPEC.md nor README.md gives.

- The deviation is the sample's, with n − 1. The size that's required is worked out again at each
  upload and withdrawal, so it can rise or fall, and a published mass can change or be refused again.
- The mean is shown to the nearest 0.01 kg, but the standard mass comes from the exact mean. So a
  mean that's shown as 80.00 can be published as 81.
- A reading is known by its scale and number alone, whatever station it's uploaded under. Case and
  surrounding spaces in a scale's name don't matter, and nor do zeros before a number.
- A rejected line, even one that's only rejected as cut short, never makes a look-alike of a name.
  Names that are all zeros, such as 0 and 00, are look-alikes.
- If older data has two look-alikes and all of one's weighings are withdrawn, that name is refused
  from then on, as a new one would be.
- When a weighing's upload is withdrawn, the next standing line with its scale and number takes its
  place. So the weighing is only `kept` if that line agrees with it, even if a later one does.
- Stopping the server cuts short a withdrawal that needs over about 8 more seconds. Its caller gets
  504 or no answer, and should send it again, which gets 409 if it was saved after all.
- A withdrawal's reason is trimmed of any Unicode white space, and its characters are code points.
  A bad reason gets 400 even if the upload is unknown or already withdrawn.
- A rejected line doesn't use up its number, so a corrected log is counted. The line stays on its
  upload's list, and is listed again under each upload that has it. Only a line that was rejected as
  `number_taken` can leave a list, when a withdrawal has it judged again.
- A mass with no decimal is rejected, as it might be in tenths or cut short.
- A mass may have a sign, and needs no digit before its point. So .5 is 0.5 kg, and -0.5 is rejected
  as too light.
- If a log's last column is the scale, the reading or the category, its last line is rejected unless
  it ends with a line break. Otherwise reading 12, cut short, could be counted as reading 1 as well.
- A later header is the same header again if it has as many columns as the first, with the four in
  the same places. Its capitals, its quotes and the names of its other columns don't matter.
- An implausible reading isn't a valid one, so it refuses its log if it has `mass_kg` in it.
- A rejected line's first 500 bytes are shown, and a file name's first 255.
- A header may have up to 1,000 columns.
- While a page is sending an upload or a withdrawal, pressing its button again does nothing. After
  any answer or failure, the form works again.
- A dashboard that loses its server, or hears nothing from it for 45 seconds, says that its figures
  may be out of date, and keeps trying. One in a hidden tab rests, and catches up when it's shown.
