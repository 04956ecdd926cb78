# Reviews

Bugs 1 to 5 below were fixed on 2027-01-07, as was the token without its closing `==` in gap 4.

## 2027-01-06, at 1fa82bb

Two bugs, both seen in the built program against a fake service.

### Bug 1: customers who were already read are lost in an instant that's divided by a field

**Input.** There are 1,600 customers, all created at 1600000000, with the ids 2000000001 to 2000001600, in that order. Run `customer-export out --split-by id:2000000001..2000001600`.

1. The first customer is deleted just before the second page (offset 99) of `id:2000000001..2000000800` is answered. The program reads the rest of that window's pages, so it has now been sent 800 customers.
2. It halves that window, and reads `id:2000000001..2000000400` in full.
3. From the first search for `id:2000000401..2000000800` on, every search gets a 401, as when a token expires.

**Right answer.** An incomplete export with at least the 799 who were read and still exist. README.md says "If a search fails, the records that were already read are still exported". NOTES.md has rule 8, and "In a divided instant nobody goes until all of it is read in full". The same events in windows of dates do give 799.

**What it did.** `INCOMPLETE: exported 399 records.`, with exit code 1. The 400 customers from 2000000401 to 2000000800 were read, and aren't in customers.jsonl. It's the same with Ctrl-C in place of the 401s.

It happens with small ids too. Take the ids 1 to 1600, `--split-by id:1..1600 --passes 1`, the same deletion, and a 401 only for `id:1..400`. All 1,600 are sent, and 1,300 are exported, without 101 to 400.

A later pass or a resume gets them back, but only if the service answers again.

### Bug 2: a token that's percent-encoded or JSON-escaped can be saved

**Input.** CUSTOMERS_TOKEN is the made-up `Zk9x/Qm4+7Lw2pA==`. There are 300 customers, and every search after the first page gets a 401, with either of these bodies:

| Content-Type | Body | How the token is written |
|-|-|-|
| `application/json` | `{"message": "Bad token Zk9x/Qm4%2B7Lw2pA%3D%3D"}` | Percent-encoded by Python's `urllib.parse.quote`, which leaves `/` alone |
| `text/plain` | `{"detail":"Bad token Zk9x/Qm4+7Lw2pA\u003d\u003d"}` | JSON-escaped by an encoder that escapes `=` |

**Right answer.** `***` in the token's place. Rule 14 says that the token isn't saved, and NOTES.md says that it's found when it's "percent-encoded, percent-decoded or JSON-escaped".

**What it did.** The whole token, as written above, is in account.json, in resume.jsonl and in the summary: `answered 401: Bad token Zk9x/Qm4%2B7Lw2pA%3D%3D`. If the opening counts get that answer, it's on standard error. With `/` written as `%2F`, it is hidden.

### For the owner to decide

I saw each of these. README.md or NOTES.md names or implies the first seven, but they could hurt a user.

1. **A resume can say Complete with the wrong customers.** After an export of 500, one was deleted, one was imported with an old date, and one was edited. The resume reused all 500, lacked the new one, and exited with 0.
2. **A complete export can miss someone who was there all along.** Each of the three limits of rule 5 gave exit code 0 without that customer.
3. **Steady signups hide a customer with no creation time.** With one such customer and a signup at every search, the run said Complete, with `records_without_dates` 0.
4. **A token in another disguise is saved.** It was in base64, and it was with only its last `==` left off, which gives all of it away.
5. **Closing the terminal loses the whole run.** SIGHUP after four pages left no export to use or resume.
6. **Some waits are cut short.** `Retry-After: 8` got 1 s with 300 KB of headers, and on a 302 whose body broke off. `Retry-After: 90` got 61 s when Ctrl-C cut off a 429's body, and when a 302's body stalled.
7. **One mistaken Retry-After spoils an export for resuming.** A Unix time sent as the wait is taken for 31 years. Ctrl-C saves the export, but a resume starts on the rest of that wait, and no option skips it.
8. **Two waits that a gateway has joined aren't read.** A 429 with `Retry-After: 3, 8` got 1 s.
9. **Times in milliseconds give an empty export that's called complete.** For 500 such customers it says `Complete: exported 0 records.`, mentions 500 outside the dates, and exits with 0. README.md does ask for seconds.
10. **A `filter` in CUSTOMERS_URL is sent beside the program's own.** With `?filter=plan:pro`, and a service that takes the last one, it exported every plan, overlooked a customer with no creation time, and said Complete.

### What else I tried, with nothing found

- 400 random quiet services, with small caps, crowded instants, bad ids and missing fields. Each had three runs that were disturbed by 401s or SIGTERM, and then a quiet resume. None lost or repeated a customer, or ended with another verdict than an undisturbed run's.
- Exporting and resuming records with half a surrogate pair, NUL, 600 levels of nesting over many lines, 20 MB of text, and odd ids.
- The ticket's first case, the edges of `--message-length`, messages with byte-order marks and joiners, an echoed address, and the token and control characters in answers that aren't pages.
- Retry-After as a fraction, as a huge number, in the year 9999, on a 204, 302 and 304, and on a 200, 403, 429 and 503 whose body stalls.
- Each saved file cut short, OLD through a link, NEW inside OLD through a link, folders that exist, two runs into one folder at once, and the largest dates, caps and ranges.
- A million customers, by test/export.py, which took 37 s in all.

## 2027-01-06, at 00d388d

Three more bugs, all seen in the built program against a fake service. Each of these exports says INCOMPLETE. The two bugs above are still open.

### Bug 3: a resume drops a customer whom the earlier export had, if the instant has a bad record

**Input.** There are 1,202 records, all created at 1600000000, and none changes. In order, their ids are `null`, 5000, and 1 to 1200. In a search by id, the service takes `null` for 0, as src/service.stet says that it may.

1. `customer-export a --passes 1` reaches the cap, and saves 999 customers, with 5000 among them.
2. Run `customer-export b --resume a --split-by id:0..2000`, whose range is too narrow for 5000.

**Right answer.** 1,201 customers, with 5000 kept from `a`, and an instant that doesn't add up. By rule 11, a resume loses nobody unless their window was read again in full, and this one is short of a customer as well as its bad record. That's what happens if the service leaves `null` out of searches by id.

**What it did.** `INCOMPLETE: exported 1,200 records.` Customer 5000 still exists, and isn't in `b`. The summary blames only the record with no id, so nothing says to widen the range.

### Bug 4: one fraction in a `--split-by` field costs nearly everyone at that instant

**Input.** There are 3,000 customers, all created at 1600000000, with the ids 1 to 3000, in order. Each has its id modulo 100 as its `score`, but customer 5 has 7.5. The service rightly counts 7.5 as inside `score:0..100`. Run `customer-export out --split-by score:0..100`.

**Right answer.** An incomplete export with the other 2,999. NOTES.md says that a customer whose field "isn't among the given values" isn't exported, "and the instant is reported as not adding up". A score of 500 or `null` does give that. NOTES.md lets a record from outside its window fail a search, but this one is inside the range that was sent.

**What it did.** `INCOMPLETE: exported 99 records.`, with `"items[4].score": isn't what was searched for`. A resume gives 99 again.

### Bug 5: a refused window shows an old error, and not why the service refused

**Input.** There are 1,600 customers, and customer N is `{"id": N, "created": 1600000000 + N}`.

1. Run `customer-export a --since 2020-09-13T12:26:41Z --until 2020-09-13T12:53:21Z`, and press Ctrl-C during the first search for `created:1600000801..1600001600`. Nothing of that window has been read.
2. From now on, each search with that filter gets a 403, with `{"message": "These customers are archived"}`. The others are answered.
3. Run `customer-export b --resume a`, and leave it alone.

**Right answer.** That window's error is `answered 403: These customers are archived`, as it is in a fresh run. The ticket asks for the message when a search fails, and it and README.md say that "the last answer counts". NOTES.md lets a window keep its standing if it "was already read", which this one wasn't.

**What it did.** The window was refused five times, and the account and the summary say `the run was stopped`. Neither the 403 nor its message is shown anywhere, and another resume does the same. If the first run ended on a 401, the resume still says `answered 401: Your session has expired`, though the token now works. Within one run, five passes that are refused with `No 1` to `No 5` give `No 1`.

### For the owner to decide

I saw each of these, and they go on from the ten above.

11. **A service that caps its count too gives a short export that's called complete.** With 900 customers, and both the results and `total_count` cut off at 500, it says `Complete: exported 500 records.`, and exits with 0. README.md does ask for the true count.
12. **A rate limit that's sent as a 403 can keep a window from ever finishing.** With a 403 and `Retry-After: 1` at every eighth search, each wait is obeyed, but the window starts over. A run and its resume both ended at 595 of 900.
13. **One odd record can stop the whole export.** With a `created` of 1600000051.5 on the first page, 0 of 3,000 were exported. With one `plan` of `Free`, which the service matched to `free`, it was 99 of 2,400.
14. **A misspelled `--split-by` field gives less than none would.** With `plna:free,pro`, which matched nobody, 0 of 1,500 were exported, not even those on the instant's first page. The summary doesn't name the field.
15. **An older record can replace a newer one.** In an instant divided by `plan:free,team`, a customer from its first page moved to `free`, and was read there. The search for `plan:team` then failed, and the export says `team`, though the account counts them in a complete `plan:free`.
16. **If saving fails, all the searching is lost.** That happened when a write failed, and when an empty folder with the export's name was made during the run. The exit code is 3, with nothing to resume.

### What else I tried, with nothing found

- 1,000 random busy services, with additions, deletions, edits, moves and 401s. Each had three runs with a new choice of `--cap`, `--page-size` and `--split-by`, and then a quiet resume. No customer was repeated, no resume lost one who still existed, and every quiet resume was complete. They did show bug 1 once, and gap 15 three times.
- Pages with a 103 first, in one-byte chunks, over HTTP/1.0, in two gzip members, or with a byte-order mark. Connections that close without warning, a service that goes down, a redirect to another host, and the token in a status line or a header.
- Huge and odd numbers in a record, through a resume, and `--split-by` values with spaces, `+`, `&`, `%`, `#`, `:` and `é`.
- Odd addresses, tokens and folder names, dates with offsets and leap seconds, and repeated Ctrl-C while 80 MB was being saved.
