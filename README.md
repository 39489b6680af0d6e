# Passenger Weight Survey

An HTTP service that derives an airline's standard passenger masses from its survey's scale logs.
A category's mass is its mean, rounded up to the whole kilogram. It's published once the category
has (1.96 × deviation ÷ 1% of the mean)² weighings, and at least 30. Until then it's refused, with
the number still needed.

## Running it

    stet build
    LEAD_TOKENS=ann:[REDACTED] tmp/main

`LEAD_TOKENS` has a name:token pair for each survey lead, with commas between them. Only a lead may
upload, but **anyone who can reach the server may read it.** `HOST` and `PORT` say where it listens,
and `DATA` is the folder for its data.

The live dashboard and its upload form are at http://127.0.0.1:8080. Or, from a shell:

    printf 'scale,reading,category,mass_kg\nOSL-1,1,M,88.4\nOSL-1,2,B,7.0\nOSL-1,3,F,671.0\n' > gate.csv
    curl 127.0.0.1:8080/uploads -H 'Authorization: Bearer [REDACTED]' \
      -F log=@gate.csv -F station=OSL -F season=winter -F route_type=domestic
    curl 127.0.0.1:8080/categories.csv

| Route | What it does |
|-|-|
| `POST /uploads` | Takes a log, and says how many readings were counted, repeated and rejected |
| `GET /uploads` | Lists the uploads, newest first. For more, pass the reply's `next` as `?from=` |
| `GET /uploads/:id` | Lists an upload's rejected lines and why, with pages in the same way |
| `GET /categories`, `/categories.csv` | Each category's count, mean, progress and standard mass |
| `GET /categories/:name/standard-mass` | The published mass, or 409 with `still_needed` |
| `GET /events` | Sends the event `changed` at first, and after each upload |
| `GET /healthz` | Says that the server is up |

`station` is an airport's code, `season` is summer or winter, and `route_type` is domestic,
regional, intercontinental or charter.

## A scale's log
A log is CSV, of up to 20,000 readings and 4 MiB. Its header names the four columns above, in any
order, and may have others. `scale` is a name that no other scale in the survey has, and `reading`
is that scale's number for the weighing. `mass_kg` always has one decimal, as in 82.0.

| `category` | Or its code | Plausible masses |
|-|-|-|
| adult_male | M | 30.0 to 300.0 kg |
| adult_female | F | 30.0 to 300.0 kg |
| child | C | 5.0 to 100.0 kg |
| carry_on_bag | B | 0.1 to 30.0 kg |

## What's checked
**Proved,** taking the store and the csv library to work as they say:
- **Reading a log.** A log's text is refused just when its header is bad, a later header differs
  from it, or it has over 20,000 readings. Otherwise each line below the header that isn't blank is
  reported once, under its own number. A valid line gives the scale, number, category and mass that
  are written in it, and any other is rejected for its first fault. So is a last line that may have
  been cut short (NOTES.md). src/log_format.stet says what's valid, and what's taken for a header.
- **Counting.** An upload counts no lines but those of its form's one file, and isn't accepted with
  a second file or an unknown field. When a log is counted, each line ends up stored as a weighing or
  listed as rejected. Each new weighing is the log's first valid reading with a scale and number that
  hadn't been counted. A valid reading is only rejected if those were counted with another category
  or mass. So a repeat never is, unless it's on a last line that may have been cut short. Counting
  the same readings again moves no figure.
- **What's saved.** On every route, each category's totals follow its stored weighings, and the
  uploads' numbers of counted and rejected readings add up to the rows that were saved. No route
  edits or removes a weighing, a rejected line or an upload.
- **Publishing.** A mass is published just when its sample has 30 weighings and is large enough for
  1% error at 95% confidence. Otherwise the number still needed is what's missing from the least such
  size, at the present mean and deviation. A published mass is the exact mean, rounded up to the
  whole kilogram.
- **The figures.** Each category's count, mean, required size, number still needed and mass come
  from its own totals, and the mean is the exact one to the nearest 0.01 kg. The standard-mass route
  builds its reply for the category that's named, with 200 and that mass, or 409 and that number.
- **Access.** A route that can save needs a credential.

The proofs begin at a form that has been taken apart, and end at the figures and the reply's values.
They don't say that a valid upload goes on to be counted, and they don't rule out a panic.

**Checked as it runs:** a stored weighing is plausible for its category, and an upload's rejected
lines are saved under that upload.

**Only tested:** that a valid upload is counted, the form's other fields, the 4 MiB limit, which
tokens are a lead's, writing the figures and the rejected lines as JSON, CSV and pages, the live
events, uploads at the same time, and crashes and disk faults.

src/dashboard.js, which sends the form and refreshes the page, is tested against the built server in
a small stand-in for a browser. That needs Node, and test/dashboard.sh is skipped without it.

**Not tested:** the pages in a real browser, and the 409 for a category that has reached 100 million
weighings.
