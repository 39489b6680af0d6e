# Reviews

## 2027-01-07, second review, of commit a6797e8
One new bug, in large withdrawals. The code hasn't changed since the review below, so its bug stands.

### Bug: a bad upload can't be withdrawn once its numbers have been sent again often enough
It takes some millions of later lines with that upload's scale and numbers, as when a scale's whole
log is sent again each day. The times are from a machine with 4 cores and memory to spare.

**Input.** On an empty survey, upload these logs, which all have the usual four columns:
1. A bad one, with the lines `G1,n,M,176.0` for n from 1 to 20,000.
2. For each k from 1 to 730, one with `G1,n,M,80.0` for n from 1 to 27 × k. Each gets 201.

Then withdraw the first upload, with a lead's token and a valid reason.

**The right answer** is 200, with 20,000 removed and 19,710 added, and then 80 kg for men. By rule 12
in NOTES.md any lead may withdraw any upload. README.md says that each other upload with the same
numbers makes it slower, and gives no limit.

**What it did.** After 30 s it answered 503 `unavailable`, "it can't be done now", and saved nothing.
It did the same after a restart, with no other caller. The server goes on publishing 176 kg for men.
Sending the bad log once and the same 20,000 numbers 200 times also does it, if each line has a
64-character scale name and a 120-character note.

**A smaller withdrawal fails if someone uploads meanwhile.** Take k from 1 to 365 and n up to 54 × k.
Half a second into the withdrawal, upload one reading from another scale. README.md says that uploads
wait for a withdrawal. This one waited 10 s and got 201, and the withdrawal got the same 503 after
22 s. Sent again with no other caller, it got 200 after 24 s. A withdrawal that took 8 s wasn't hurt.

### For the owner to decide
These aren't counted as bugs, but each was seen and could hurt a user.
1. **A stranger can read a passenger's name and mass, and nobody can take them down.** NOTES.md says
   that rejected lines are public. `G,1,F,71,Kari Nordmann` is rejected for its missing decimal, and
   `GET /uploads/:id` still shows it, with no token, after the upload is withdrawn.
2. **A season or route type in a query is ignored.** With only winter, domestic uploads,
   `/categories/adult_male/standard-mass?season=summer&route_type=charter` gets 200 and their mass.
3. **Zeros before a scale's name matter,** though those before a reading's number don't. If a
   spreadsheet turns scale `007` into `7` and the log is sent again, 30 weighings become 60.
4. **A column that gives the unit is ignored.** `U,1,M,176.0,lb` counts as 176 kg.
5. **One rejected line can hide a whole log.** If a log of 1,000 readings whose lines end in CR alone
   is joined below a valid one, the answer is 201 with 1 rejected, and 500 bytes of it are shown.
6. **Logs with the same columns can't always be joined,** though NOTES.md says that they may be. If
   the first has no final line break, the 400 says that the second's header "differs from the first".
7. **Repeats can fill the memory, and then block a withdrawal.** With `STET_MEMORY=300M`, about 120
   copies of one 20,000-line log did so. The next upload got 503, and so did withdrawing the first,
   which a clashing upload had followed. Nothing was lost, and the last copy could be withdrawn
   after a restart.

### What was tried
All of it was against the built server, and nothing else went wrong.
- Withdrawals that judge up to 10 million lines again, alone and beside uploads. A hang-up, a stop
  and a kill in the middle of one, and a restart after one that changed 3 million rows.
- 475,000 weighings saved by the version before withdrawals, with a kill at eight points in the
  first start of this one, and then a withdrawal.
- 60 logs of nearly 4 MiB at once, 20,000 small uploads from eight callers, paging through them
  while more arrived, made-up `from` values, and 900 event streams from one stranger.
- Forms that were chunked, compressed, in base64 or cut short, or had the boundary in the log or a
  second file with no name. Logs of 4 MiB of line breaks, quotes or bad bytes, with mixed line
  endings, or with NULs or Ctrl-Z at the end. Reasons with control characters or half a surrogate.

The pages' scripts were only read, as there's no browser here.

## 2027-01-07, of commit 8f55571
One bug, in joined logs. None was found in the all-adult mass or in withdrawals.

### Bug: a joined log with a quoted header is read from the wrong columns
It happens when the first log has no final line break and ends in an unquoted cell, and the second
has a quoted header with the columns in another order. Each log is valid by itself.

    printf '"scale","reading","category","mass_kg"\n7,1,"M",80.0\n7,2,"M",80.0' > a.csv
    printf '"reading","scale","category","mass_kg"\n1,8,"M",90.0\n2,8,"M",90.0\n3,8,"M",90.0\n' > b.csv
    cat a.csv b.csv > both.csv

**Input.** On an empty survey, upload a.csv and b.csv, which gives 5 men with a mean of 86.00. Then
upload both.csv.

**The right answer** is 400 `bad_log`, with the figures unchanged. README.md says that a log is
refused if a later header differs, and the same file is refused if its quotes are taken out or a line
break is put between the logs. By rules 3 and 8 in NOTES.md, no weighing is counted twice, and each
is a reading just as it was written.

**What it did.** It answered 201, with 3 counted, 1 repeated and 1 rejected (`malformed_line`, where
the logs meet). There are now 8 men with a mean of 87.50. Scale 8's three readings were counted
again, as reading 8 of scales 1, 2 and 3.

**It can also publish a wrong mass.** On an empty survey, upload this file, where the third line goes
on for readings 1 to 30:

    "scale","reading","category","mass_kg","with_bag_kg"
    "G1",1,"M",80.0,88.0"scale","reading","category","with_bag_kg","mass_kg"
    "G2",1,"M",88.0,80.0

It publishes 88 kg for men, though every `mass_kg` is 80.0. Sent one at a time, the logs give 80 kg.

### For the owner to decide
These aren't counted as bugs, but each was seen and could hurt a user.
1. **A joined header with under three of the four column names isn't noticed.** Below a valid log,
   `scale,number,category,mass_lb` is one rejected line, and `D,2,M,176.0` under it counts as 176 kg.
2. **A misspelt parameter gets the 80% mix.** `/adult-mass?male-percent=50` and `?female_percent=50`
   get 200 and 85 kg, where the 50% mix is 80 kg. Only the reply's `male_percent` shows it.
3. **`/adult-mass` answers 409 while a sample is too small,** though its ticket says 200. That's the
   open question in NOTES.md. The refusal agrees with SPEC.md.
4. **Sending an older log again doesn't always get it counted.** On test/older/data, upload G1 21–30
   at 176.0, which is all rejected. Withdraw the first upload, and send the second's log (G1 21–40
   at 80.0) again, as README.md says. The ten at 176.0 now count, and the ten at 80.0 that came
   before them are rejected, so the mean is 128.00. Withdrawing the clashing upload mends it.
5. **A reset counter can count readings twice,** as README.md warns. G1 1–100 at 80.0, G1 1–150 at
   90.0 and then that log as G1B, with no withdrawal, give 300 men for 250 weighings.
6. **A double click on Upload records two uploads.** The page then says "0 counted, 1 counted before"
   of a new log. Nothing is counted twice, but withdrawing the first upload leaves the reading counted.
7. **A line inside a quoted cell can count.** If a note has line breaks, and one of its lines looks
   like a reading (`G,2,M,90.0,x`), that's counted, and the real reading 2 is rejected.
8. **The limit of 20,000 is on lines below the header,** so two logs of 10,000 readings get 413 when
   they're joined.
9. **A data file that's cut short after a crash loses acknowledged uploads.** With state.1 halved
   after a kill, the server started with 1,000 of 2,500 weighings, and said so only in its log.
   After a clean stop it refuses to start. That's the store's way.

### What was tried
All of it was against the built server.
- 500 random steps of uploads, withdrawals and kills, some at the same time. After each, the
  categories, five mixes, the dashboard's mixes and every upload's report matched a separate model
  in exact fractions.
- Logs with each kind of line ending, byte order marks, Latin-1, UTF-16, stray quotes, the edges of
  each range and huge numbers. Odd file names, a repeated field, a stranger's token, a reused
  idempotency key, and 27 forms of the query for `/adult-mass`.
- The largest logs, with 1,000 columns or with one number on all 20,000 lines: 0.25 s at most.
  Withdrawing the first of 300 copies of a 20,000-line log took 6.5 s, and reads didn't wait.
- Kills while busy, a full disk, damaged and missing data files, a linked data folder, a second
  server on the same data, older data, and reading the figures straight after each of 130 events.

The pages weren't tried in a real browser, as there's none here. The double click was in the
stand-in, test/browser.mjs.
