# Passenger Weight Survey

An HTTP service that derives an airline's standard passenger masses from its survey's scale logs.
A category's mass is its mean, rounded up to the whole kilogram. It's published once the category
has (1.96 × deviation ÷ 1% of the mean)² weighings, and at least 30. Until then it's refused, with
the number still needed.

## Running it

    stet build
    LEAD_TOKENS=ann:[REDACTED] tmp/main

`LEAD_TOKENS` has a name:token pair for each survey lead, with commas between them. Only a lead may
upload or withdraw, but **anyone who can reach the server may read it.** `HOST` and `PORT` say
where it listens, and `DATA` is the folder for its data.

The live dashboard and its upload form are at http://127.0.0.1:8080. Or, from a shell:

    printf 'scale,reading,category,mass_kg\nOSL-1,1,M,88.4\nOSL-1,2,B,7.0\nOSL-1,3,F,671.0\n' > gate.csv
    curl 127.0.0.1:8080/uploads -H 'Authorization: Bearer [REDACTED]' \
      -F log=@gate.csv -F station=OSL -F season=winter -F route_type=domestic
    curl 127.0.0.1:8080/categories.csv

| Route | What it does |
|-|-|
| `POST /uploads` | Takes a log, and says how many readings were counted, repeated and rejected |
| `GET /uploads` | Lists the uploads, newest first. For more, pass the reply's `next` as `?from=` |
| `GET /uploads/:id` | Gives an upload's count and mean in each category, and its rejected lines and why, with pages in the same way |
| `POST /uploads/:id/withdrawal` | Takes `{"reason": "..."}`, and withdraws the upload |
| `GET /categories`, `/categories.csv` | Each category's count, mean, progress and standard mass |
| `GET /categories/:name/standard-mass` | The published mass, or 409 with `still_needed` |
| `GET /adult-mass?male_percent=80` | One mass for all adults, at that mix of men and women |
| `GET /events` | Sends the event `changed` at first, and after each upload or withdrawal |
| `GET /healthz` | Says that the server is up |

`station` is an airport's code, `season` is summer or winter, and `route_type` is domestic,
regional, intercontinental or charter.

The figures are always the whole survey's. So the three routes under `/categories`, and
`/adult-mass`, answer 400 to any query parameter but `male_percent` on `/adult-mass`, and name it.

## One mass for all adults
`GET /adult-mass` is for a load sheet that only knows that a passenger is an adult. `male_percent`
is a whole number from 0 to 100, and is 80 if it's left out. Any other value, or an empty one, gets
400. The mix's mean is that percentage of the men's exact mean plus the rest of the women's, however
many of each were weighed. For men of 88.1 kg and women of 70.1 kg, the answer is:

    {"male_percent":80,"mean_kg":84.50,"standard_mass_kg":85}

`mean_kg` is to the nearest 0.01 kg, with a tie going up, and the mass is the exact mean, rounded up
to the whole kilogram. The dashboard shows both for 80% and 50% men.

**A mix is refused while the men's or the women's own mass is,** unless that category has no share
in it, as at 0 or 100. The answer is then 409 `sample_too_small`, with no mass. Its `still_needed`
adds up what the categories with a share need, and `GET /categories` says which they are. It also
has `male_percent` and `mean_kg`, which is null while one of them has no weighings.

## A scale's log
A log is CSV, of up to 20,000 readings and 4 MiB. Its header names the four columns above, in any
order, and may have others. `scale` is a name that no other scale in the survey has, and `reading`
is that scale's number for the weighing. `mass_kg` always has one decimal, as in 82.0.

| `category` | Or its code | Plausible masses |
|-|-|-|
| adult_male | M | 30.0 to 300.0 kg |
| adult_female | F | 30.0 to 300.0 kg |
| child | C | 5.0 to 100.0 kg |
| carry_on_bag | B | 0.1 to 30.0 kg |

**A log that's sent under a new scale name is counted again,** unless the names are *look-alikes*:
both all digits, and different only by zeros in front, as when a spreadsheet saves `007` as `7`. A
log is refused whole, with 400 `bad_log`, if a valid reading in it has a name with no counted
weighing, while a look-alike has one or is on another of its valid readings. Restore the name, or
choose another if it's a different scale. Look-alikes that were both counted before this program
refused them stay counted, and both can still be used.

**Logs may be joined in one file only if each ends with a line break,** and all have the same
columns. Each later header is then listed as a rejected line. The file is refused whole, with 400
`bad_log`, if any other line seems to hold a header. That's a line with three of the four column
names for cells, or one that has `mass_kg` anywhere in it, in any case, and isn't a valid reading.
**A header such as `scale,number,category,mass_lb` is still missed,** and the lines below it are
read by the first header's columns. So send logs whose columns differ one by one.

## Withdrawing an upload
The dashboard links to each upload's page, whose means help to find a bad one. Any lead may withdraw
it by the form there, or by the route, with a reason of 1 to 500 characters. The survey then becomes
what the standing uploads alone would have made it, in their order. So their repeats, and their
lines that were rejected as `number_taken`, are judged again.

The answer has the `upload` and three numbers. Of the weighings that were counted under it,
`removed` no longer count, and `kept` still do, under another upload. So a bad log that was sent
twice has to be withdrawn twice. `added` is how many count now that didn't before.

A withdrawn upload stays listed, with the numbers, means and rejected lines that it had just before,
and its `withdrawn` has `by`, `at` and `reason`. There's no undo, and a second withdrawal gets 409
`already_withdrawn`. Sending its log again makes a new upload.

**After a scale's counter is reset,** withdraw the clashing upload, even if it counted nothing,
before sending its log under a new scale name. Otherwise its readings can be counted twice, at once
or after a later withdrawal.

**Uploads from before this program had withdrawals** can be withdrawn too. But their repeats and
rejected lines weren't kept in full, so those stay as recorded and are never judged again. If you
withdraw an upload that such a log repeated or clashed with, **send that log again** to have its
readings counted.

**A withdrawal takes as long as it needs,** and goes on if its caller hangs up. Withdrawing 20,000
readings from a survey of 500,000 weighings takes under a second. Later lines with the same scale
and numbers add to that: expect half a minute for 3.6 million, and two to four minutes for 7.2
million, as when a growing log was sent 730 times. It takes about twice as long if the store's own
upkeep makes it begin again. Reading goes on meanwhile, with the figures from before, and other
withdrawals wait. An upload waits for up to 20 seconds, and then gets 503 with nothing saved.

**Lack of memory can still refuse a withdrawal,** usually with 507 `over_memory`, and nothing is
then changed. The data and the work have to fit in three quarters of `STET_MEMORY`, which is the
machine's memory unless it's set. The work takes about 200 bytes for each of those later lines, or
1.2 KB if they're 200 characters long, so the 7.2 million need a limit of about 3.5 GB. Restart the
server with a higher limit, as in `STET_MEMORY=8G`, and withdraw again. If there's no more memory to
give, first withdraw the later copies of the log, newest first, and send the newest again afterward.

## What's checked
**Proved,** taking the store and the csv library to work as they say:
- **Reading a log.** Each line below the header that isn't blank is read once, under its own line
  number. A valid line gives the scale, number, category and mass that are written in it, and any
  other is rejected for its first fault. A last line that may have been cut short is rejected too
  (NOTES.md). src/log_format.stet says what's valid.
- **Refusing a log.** A log's text is refused just when its header is bad, a later line seems to hold
  another log's header by the rule above, or it has over 20,000 lines below the header that aren't
  blank. That the rule catches every valid log that could be misread is only tested.
- **Counting.** An upload counts no lines but those of its form's one file, and isn't accepted with
  a second file or an unknown field. Each line is counted, repeats a counted weighing, or is listed
  as rejected. A new weighing is the log's first valid reading with a scale and number that hadn't
  been counted. Unless it may have been cut short, a valid reading is only rejected if its scale and
  number were counted with another category or mass. Counting the same readings again moves no
  figure. Repeats and `number_taken` lines are saved, so that a withdrawal can judge them again.
- **Withdrawing.** Each scale and number that was counted under the upload goes to the earliest
  saved line of another upload that has it, or is free if there's none. The other saved lines with
  it are then listed as `number_taken` just if their category or mass differs. No other weighing or
  rejected line changes. The upload keeps its numbers, and records who withdrew it, when and why. A
  withdrawal is refused as unknown, or as already withdrawn, just when that's so.
- **What's saved.** On every route, each category's totals follow its stored weighings, and the
  standing uploads' counted readings and all uploads' rejected ones add up to the rows that were
  saved. Only a withdrawal edits or removes a row, other than those totals. A standing upload never
  loses a weighing, and no upload is removed. A withdrawn upload and its rejected lines never change.
- **Publishing.** A mass is published just when its sample has 30 weighings and is large enough for
  1% error at 95% confidence. Otherwise the number still needed is what's missing from the least such
  size, at the present mean and deviation. A published mass is the exact mean, rounded up to the
  whole kilogram.
- **The figures.** Each category's count, mean, required size, number still needed and mass come
  from its own totals, and the mean is the exact one to the nearest 0.01 kg. The standard-mass route
  builds its reply for the category that's named, with 200 and that mass, or 409 and that number.
- **All adults.** A mix's mass is published just when each category with a share in it has a large
  enough sample, and otherwise the number still needed is the sum of theirs. The mass is never below
  the mix's exact mean, and is less than a kilogram above it. When the men's and the women's masses
  are both published, it's never outside them. The mean is the exact one to the nearest 0.01 kg. The
  figures come from the men's and the women's totals, and the reply that's built from them has 200
  and that mass, or 409 and that number.
- **Access.** A route that can save needs a credential.

The proofs begin once a request has been taken apart, and end before its reply is written out. They
don't say that a valid upload or withdrawal goes on to be saved, or that a withdrawal is given the
upload, lead and reason that its request named. Those are only tested. Nor do they rule out a panic.

**Checked as it runs:** a stored weighing is plausible for its category, each upload's numbers of
counted and rejected readings match the rows that are saved under it, and no scale gets its first
counted weighing while a look-alike has one.

**Only tested:**
- That any series of uploads and withdrawals leaves what the standing uploads alone would give.
- Which names are look-alikes, and that just the logs which bring one in are refused for it.
- The form's other fields, the 4 MiB limit, query parameters, and which tokens are a lead's.
- An upload's means, and a withdrawal's reason, status and three numbers.
- The JSON, the CSV, the pages and the live events. That includes that the dashboard and
  `/adult-mass` agree, though one function gives both their figures.
- Older data, uploads and withdrawals at the same time, and crashes and disk faults.
- That a refused upload or withdrawal changes nothing, and that no withdrawal is refused for its
  time or for an upload. The longest take minutes, so run `slow/withdrawals.py` for those by hand.

src/pages.js, which sends the forms and refreshes the pages, is tested against the built server in a small stand-in for a browser. That needs Node, and test/dashboard.sh is
skipped without it.

**Not tested:** the pages in a real browser, and the 409 for a category that has reached 100 million
weighings. A withdrawal that runs out of memory was only tried by hand.
