# Reviews

## 2027-01-07, of commit 8f55571
One bug, in joined logs. None was found in the all-adult mass or in withdrawals.

### Bug: a joined log with a quoted header is read from the wrong columns
It happens when the first log has no final line break and ends in an unquoted cell, and the second
has a quoted header with the columns in another order. Each log is valid by itself.

    printf '"scale","reading","category","mass_kg"\n7,1,"M",80.0\n7,2,"M",80.0' > a.csv
    printf '"reading","scale","category","mass_kg"\n1,8,"M",90.0\n2,8,"M",90.0\n3,8,"M",90.0\n' > b.csv
    cat a.csv b.csv > both.csv

**Input.** On an empty survey, upload a.csv and b.csv, which gives 5 men with a mean of 86.00. Then
upload both.csv.

**The right answer** is 400 `bad_log`, with the figures unchanged. README.md says that a log is
refused if a later header differs, and the same file is refused if its quotes are taken out or a line
break is put between the logs. By rules 3 and 8 in NOTES.md, no weighing is counted twice, and each
is a reading just as it was written.

**What it did.** It answered 201, with 3 counted, 1 repeated and 1 rejected (`malformed_line`, where
the logs meet). There are now 8 men with a mean of 87.50. Scale 8's three readings were counted
again, as reading 8 of scales 1, 2 and 3.

**It can also publish a wrong mass.** On an empty survey, upload this file, where the third line goes
on for readings 1 to 30:

    "scale","reading","category","mass_kg","with_bag_kg"
    "G1",1,"M",80.0,88.0"scale","reading","category","with_bag_kg","mass_kg"
    "G2",1,"M",88.0,80.0

It publishes 88 kg for men, though every `mass_kg` is 80.0. Sent one at a time, the logs give 80 kg.

### For the owner to decide
These aren't counted as bugs, but each was seen and could hurt a user.
1. **A joined header with under three of the four column names isn't noticed.** Below a valid log,
   `scale,number,category,mass_lb` is one rejected line, and `D,2,M,176.0` under it counts as 176 kg.
2. **A misspelt parameter gets the 80% mix.** `/adult-mass?male-percent=50` and `?female_percent=50`
   get 200 and 85 kg, where the 50% mix is 80 kg. Only the reply's `male_percent` shows it.
3. **`/adult-mass` answers 409 while a sample is too small,** though its ticket says 200. That's the
   open question in NOTES.md. The refusal agrees with SPEC.md.
4. **Sending an older log again doesn't always get it counted.** On test/older/data, upload G1 21–30
   at 176.0, which is all rejected. Withdraw the first upload, and send the second's log (G1 21–40
   at 80.0) again, as README.md says. The ten at 176.0 now count, and the ten at 80.0 that came
   before them are rejected, so the mean is 128.00. Withdrawing the clashing upload mends it.
5. **A reset counter can count readings twice,** as README.md warns. G1 1–100 at 80.0, G1 1–150 at
   90.0 and then that log as G1B, with no withdrawal, give 300 men for 250 weighings.
6. **A double click on Upload records two uploads.** The page then says "0 counted, 1 counted before"
   of a new log. Nothing is counted twice, but withdrawing the first upload leaves the reading counted.
7. **A line inside a quoted cell can count.** If a note has line breaks, and one of its lines looks
   like a reading (`G,2,M,90.0,x`), that's counted, and the real reading 2 is rejected.
8. **The limit of 20,000 is on lines below the header,** so two logs of 10,000 readings get 413 when
   they're joined.
9. **A data file that's cut short after a crash loses acknowledged uploads.** With state.1 halved
   after a kill, the server started with 1,000 of 2,500 weighings, and said so only in its log.
   After a clean stop it refuses to start. That's the store's way.

### What was tried
All of it was against the built server.
- 500 random steps of uploads, withdrawals and kills, some at the same time. After each, the
  categories, five mixes, the dashboard's mixes and every upload's report matched a separate model
  in exact fractions.
- Logs with each kind of line ending, byte order marks, Latin-1, UTF-16, stray quotes, the edges of
  each range and huge numbers. Odd file names, a repeated field, a stranger's token, a reused
  idempotency key, and 27 forms of the query for `/adult-mass`.
- The largest logs, with 1,000 columns or with one number on all 20,000 lines: 0.25 s at most.
  Withdrawing the first of 300 copies of a 20,000-line log took 6.5 s, and reads didn't wait.
- Kills while busy, a full disk, damaged and missing data files, a linked data folder, a second
  server on the same data, older data, and reading the figures straight after each of 130 events.

The pages weren't tried in a real browser, as there's none here. The double click was in the
stand-in, test/browser.mjs.
