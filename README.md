# Passenger Weight Survey

An airline doesn't weigh every passenger before a flight. It allows a *standard mass* for each, and
may set its own only from a survey of its own passengers. This HTTP service works those masses out.

A survey lead uploads the logs from the scales at the gates. The service sorts the readings into men,
women, children and carry-on bags, counts each weighing once, and lists any line that it rejects. It
publishes a category's standard mass once enough has been weighed to trust it. Until then it
refuses, and says how many more weighings it needs. All stations, seasons and route types make up
one survey.

## From an empty survey to a published mass
Build the server, and start it with one survey lead, whose name is ann:

    stet build
    LEAD_TOKENS=ann:[REDACTED] tmp/main

In another shell, ask for the men's standard mass. Nobody has been weighed, so it's refused:

    $ curl 127.0.0.1:8080/categories/adult_male/standard-mass
    {"error":"sample_too_small","message":"The sample is too small. It needs 30 more weighings.","still_needed":30}

Write a log of 29 men and a woman whose mass can't be right, and upload it. Your upload will have
another id and time.

    $ echo scale,reading,category,mass_kg > gate.csv
    $ for n in $(seq 29); do echo OSL-1,$n,M,82.4; done >> gate.csv
    $ echo OSL-1,30,F,671.0 >> gate.csv
    $ curl 127.0.0.1:8080/uploads -H 'Authorization: Bearer [REDACTED]' \
        -F log=@gate.csv -F station=OSL -F season=winter -F route_type=domestic
    {"id":"06647f35c29a1047ab527d20dc75a524","file_name":"gate.csv","uploaded_by":"ann","uploaded_at":"2027-01-07T18:43:05.834Z","station":"OSL","season":"winter","route_type":"domestic","counted":29,"repeated":0,"rejected":1,"withdrawn":null}

The men were counted, and the woman's line was rejected. The sample is still one short:

    $ curl 127.0.0.1:8080/categories/adult_male/standard-mass
    {"error":"sample_too_small","message":"The sample is too small. It needs 1 more weighing.","still_needed":1}

Weigh one more man, and upload the whole log again. The first 29 aren't counted twice.

    $ echo OSL-1,31,M,85.0 >> gate.csv
    $ curl 127.0.0.1:8080/uploads -H 'Authorization: Bearer [REDACTED]' \
        -F log=@gate.csv -F station=OSL -F season=winter -F route_type=domestic
    {"id":"06647f36a81e0d93c47f1b6e52a90c17","file_name":"gate.csv","uploaded_by":"ann","uploaded_at":"2027-01-07T18:43:20.112Z","station":"OSL","season":"winter","route_type":"domestic","counted":1,"repeated":29,"rejected":1,"withdrawn":null}

The mass is now published. It's the men's mean of 82.49 kg, rounded up.

    $ curl 127.0.0.1:8080/categories/adult_male/standard-mass
    {"category":"adult_male","standard_mass_kg":83}

The dashboard at http://127.0.0.1:8080 shows these figures as they change, and has a form for
uploading.

## When a sample is large enough
A category's mass is its mean, rounded up to the whole kilogram. It's published once the sample
gives 1% error at 95% confidence, which takes (1.96 × deviation ÷ 1% of the mean)² weighings. Real
passengers differ far more than those above, and so need hundreds.

It also takes at least 30 weighings. A few that happen to agree show almost no deviation, and the
formula alone would ask for no more of them.

## Using it
`LEAD_TOKENS` has a name:token pair for each survey lead, with commas between them. Only a lead may
upload or withdraw, but **anyone who can reach the server may read it.** `HOST` and `PORT` say
where it listens, and `DATA` is the folder for its data.

| Route | What it does |
|-|-|
| `POST /uploads` | Takes a log, and says how many readings were counted, repeated and rejected |
| `GET /uploads` | Lists the uploads, newest first. For more, pass the reply's `next` as `?from=` |
| `GET /uploads/:id` | Gives an upload's count and mean in each category, and its rejected lines and why, with pages in the same way |
| `POST /uploads/:id/withdrawal` | Takes `{"reason": "..."}`, and withdraws the upload |
| `GET /categories`, `/categories.csv` | Gives each category's count, mean, progress and standard mass |
| `GET /categories/:name/standard-mass` | Gives the published mass, or 409 with `still_needed` |
| `GET /adult-mass?male_percent=80` | Gives one mass for all adults, at that mix of men and women |
| `GET /events` | Sends the event `changed` at first, and after each upload or withdrawal |
| `GET /healthz` | Says that the server is up |

The figures are always the whole survey's. So the three routes under `/categories`, and
`/adult-mass`, answer 400 to any query parameter but `male_percent` on `/adult-mass`, and name it.

### Uploading a log
The form has one file, `log`, and three fields, and is refused if it has anything else. `station` is
an airport's code, `season` is summer or winter, and `route_type` is domestic, regional,
intercontinental or charter.

A log is CSV. Its header names the four columns in the example, in any order, and may have others.
`scale` is a name that no other scale in the survey has, and `reading` is that scale's number for
the weighing. `mass_kg` always has one decimal, as in 82.0.

| `category` | Or its code | Plausible masses |
|-|-|-|
| adult_male | M | 30.0 to 300.0 kg |
| adult_female | F | 30.0 to 300.0 kg |
| child | C | 5.0 to 100.0 kg |
| carry_on_bag | B | 0.1 to 30.0 kg |

A line is rejected if it can't be read or its mass isn't plausible. If its scale and number were
already counted with the same category and mass, it's a *repeat*. If they were counted with another,
it's a *clash*, and is rejected as `number_taken`. The rest of the log is counted either way.
A log that's refused whole, as for a bad header or a bad form, isn't recorded at all.

### One mass for all adults
`GET /adult-mass` is for a load sheet that only knows that a passenger is an adult. `male_percent`
is a whole number from 0 to 100, and is 80 if it's left out. Any other value, or an empty one, gets
400. The mix's mean is that percentage of the men's exact mean plus the rest of the women's, however
many of each were weighed. For men of 88.1 kg and women of 70.1 kg, the answer is:

    {"male_percent":80,"mean_kg":84.50,"standard_mass_kg":85}

`mean_kg` is to the nearest 0.01 kg, with a tie going up, and the mass is the exact mean, rounded up
to the whole kilogram. The dashboard shows both for 80% and 50% men.

A mix is refused while the men's or the women's own mass is, unless that category has no share in
it, as at 0 or 100. The answer is then 409 `sample_too_small`, with no mass. Its `still_needed` adds
up what the categories with a share need, and `GET /categories` says which they are. It also has
`male_percent` and `mean_kg`, which is null while one of them has no weighings.

### Withdrawing an upload
The dashboard links to each upload's page, whose means help to find a bad one. Any lead may withdraw
it by the form there, or by the route, with a reason of 1 to 500 characters. An upload is *standing*
until then. The survey becomes what the standing uploads alone would have made it, in their order,
so their repeats and clashes are judged again.

The answer has the `upload` and three numbers. Of the weighings that were counted under it,
`removed` no longer count, and `kept` still do, under another upload. So a bad log that was sent
twice has to be withdrawn twice. `added` is how many count now that didn't before.

A withdrawn upload stays listed, with the numbers, means and rejected lines that it had just before,
and its `withdrawn` has `by`, `at` and `reason`. There's no undo, and a second withdrawal gets 409
`already_withdrawn`. Sending its log again makes a new upload.

## What's proved, and what's only tested
`stet prove --thorough` checks the proofs, which hold for every input. `stet test --thorough
--scripts` runs the tests, which try examples and random inputs.

### Proved
The proofs take Stet's data store and its CSV library to work as they say.

- **A log is read as it's written.** Each line below the header that isn't blank is read once, under
  its own line number. A valid line gives the scale, number, category and mass that are in it, and
  any other is rejected for its first fault. A last line that may have been cut short is rejected
  too, and NOTES.md says when.
- **A log's text is refused for just three faults.** They are a bad header, a later line that seems
  to hold another log's header (see "Joined logs"), and over 20,000 lines below the header that
  aren't blank.
- **An upload counts only its own file.** It isn't accepted with a second file or an unknown field.
- **Every line is accounted for.** Each one is counted, is a repeat, or is listed as rejected. A new
  weighing is the log's first valid reading with a scale and number that hadn't been counted. A
  valid reading is only rejected if it's a clash, or may have been cut short. Counting the same
  readings again moves no figure. Repeats and clashes are saved for a withdrawal to judge.
- **A withdrawal hands each number on.** Each scale and number that was counted under the upload
  goes to the earliest saved line of another upload that has it, or is free if there's none. The
  other saved lines with it are then listed as clashes just if their category or mass differs. No
  other weighing or rejected line changes. The upload keeps its numbers, and records who withdrew
  it, when and why. It's refused as unknown, or as already withdrawn, just when that's so.
- **The saved data adds up, on every route.** Each category's totals follow its weighings. The
  standing uploads' numbers of counted readings add up to the weighings that were saved, and all
  uploads' numbers of rejected readings add up to the rejected lines.
- **The record stays, on every route.** Apart from those totals, only a withdrawal edits or removes
  anything. A standing upload never loses a weighing, and no upload is removed. A withdrawn upload
  and its rejected lines never change.
- **A mass is published just when its sample is large enough,** with at least 30 weighings. It's the
  exact mean, rounded up to the whole kilogram. Otherwise the number still needed is what's missing
  from the least size that would do, at the present mean and deviation.
- **A category's figures come from its own totals.** Those are its count, mean, required size,
  number still needed and mass, and the mean is the exact one to the nearest 0.01 kg. The
  standard-mass route builds its reply for the category that's named, with 200 and that mass, or
  409 and that number.
- **The mass for all adults comes from the men's and the women's totals.** It's published just when
  each category with a share in the mix has a large enough sample, and otherwise the number still
  needed is the sum of theirs. It's never below the mix's exact mean, and is less than a kilogram
  above it. When the men's and the women's masses are both published, it's never outside them. The
  mean is the exact one to the nearest 0.01 kg. The reply is built with 200 and that mass, or 409
  and that number.
- **A route that can save needs a credential.**

The proofs begin once a request has been taken apart, and end before its reply is written out. They
don't rule out a panic, which is Stet's word for stopping at a bug.

### Checked as the server runs
These three aren't proved, but a change that broke one wouldn't be saved:
- A stored weighing is plausible for its category.
- Each upload's numbers of counted and rejected readings match what's saved under it.
- No scale gets its first counted weighing while a look-alike has one (see "Scales' names").

### Only tested
- A valid upload or withdrawal goes on to be saved, and a refused one changes nothing.
- A withdrawal is given the upload, lead and reason that its request named. Its status and its three
  numbers are right, and so are an upload's means.
- Any series of uploads and withdrawals leaves what the standing uploads alone would give.
- The rule on later headers catches every valid log that could be misread.
- The right names count as look-alikes, and just the logs that bring one in are refused for it.
- The form's other fields, the 4 MiB limit, query parameters, reasons and tokens are checked rightly.
- The JSON, the CSV, the pages and the live events are right. That includes that the dashboard and
  `/adult-mass` agree, though one function gives both their figures.
- Older data opens, and the survey stays right through crashes, disk faults, and uploads and
  withdrawals at the same time.
- No withdrawal is refused for its time or for an upload. The longest take minutes, so run
  `slow/withdrawals.py` for those by hand.
- The pages' script, src/pages.js, sends the forms and refreshes the pages. It's run against the
  built server in a small stand-in for a browser. That needs Node, and test/dashboard.sh is skipped
  without it.

### Not tested
The pages haven't been tried in a real browser. Nor has the 409 for a category that has reached 100
million weighings. A withdrawal that runs out of memory was only tried by hand.

## Limits and warnings
### What's in a log
**A log may have 4 MiB, and 20,000 lines below its header** that aren't blank. Rejected lines count
toward that, so two logs of 10,000 readings get 413 if they're joined with both their headers.

**Rejected lines are public,** with any extra columns, such as a passenger's name or seat. So are
the leads' names, and their reasons for withdrawing. No route deletes a rejected line, and it's
still shown once its upload is withdrawn.

**A column that gives the unit is ignored,** like any other extra column. So `U,1,M,176.0,lb` counts
as 176 kg.

**A cell can't have a line break, even in quotes.** Each line is read by itself. So if a line of a
note looks like a reading, it's counted, and the real reading with that number is then a clash.

### Scales' names
**A log that's sent under a new scale name is counted again,** unless the names are *look-alikes*:
both all digits, and different only by zeros in front, as when a spreadsheet saves `007` as `7`. A
log is refused whole, with 400 `bad_log`, if a valid reading in it has a name with no counted
weighing, while a look-alike has one or is on another of its valid readings. Restore the name, or
choose another if it's a different scale.

**After a scale's counter is reset,** withdraw the clashing upload, even if it counted nothing,
before sending its log under a new scale name. Otherwise its readings can be counted twice, at once
or after a later withdrawal.

### Joined logs
**Logs may be joined in one file only if each ends with a line break,** and all have the same
columns. Each later header is then listed as a rejected line. The file is refused whole, with 400
`bad_log`, if any other line seems to hold a header. That's a line with three of the four column
names for cells, or one that has `mass_kg` anywhere in it, in any case, and isn't a valid reading.

**A header such as `scale,number,category,mass_lb` is still missed,** and the lines below it are
read by the first header's columns. So send logs whose columns differ one by one.

### Time, memory and the disk
**A withdrawal takes as long as it needs,** and goes on if its caller hangs up. Withdrawing 20,000
readings from a survey of 500,000 weighings takes under a second. Later lines with the same scale
and numbers add to that: expect half a minute for 3.6 million, and two to four minutes for 7.2
million, as when a growing log was sent 730 times. It takes about twice as long if the store's own
upkeep makes it begin again. Reading goes on meanwhile, with the figures from before, and other
withdrawals wait. An upload waits for up to 20 seconds, and then gets 503 with nothing saved.

**Repeats and clashes are kept in memory, and can fill it.** With `STET_MEMORY=300M`, about 120
copies of a 20,000-line log do. Uploads then get 503, and so can a withdrawal, but nothing is lost.

**Lack of memory can refuse a withdrawal,** usually with 507 `over_memory`, and nothing is then
changed. The data and the work have to fit in three quarters of `STET_MEMORY`, which is the
machine's memory unless it's set. The work takes about 200 bytes for each of those later lines, or
1.2 KB if they're 200 characters long, so the 7.2 million need a limit of about 3.5 GB. Restart the
server with a higher limit, as in `STET_MEMORY=8G`, and withdraw again. If there's no more memory to
give, first withdraw the later copies of the log, newest first, and send the newest again afterward.

**A data file that's cut short after a crash loses acknowledged uploads.** The server starts with
what's left, and only says so in its log. After a clean stop, it refuses to start on such a file.

### Older data
**Uploads from before this program had withdrawals** can be withdrawn too. But their repeats and
rejected lines weren't kept in full, so those stay as recorded and are never judged again. If you
withdraw an upload that such a log repeated or clashed with, **send that log again** to have its
readings counted. If a newer upload clashed with the same numbers, its lines take them first, so
withdraw that one too.

**Look-alikes that were both counted before this program refused them** stay counted, and both can
still be used.
