# Reviews

## 2027-01-06, at 1fa82bb

Two bugs, both seen in the built program against a fake service.

### Bug 1: customers who were already read are lost in an instant that's divided by a field

**Input.** There are 1,600 customers, all created at 1600000000, with the ids 2000000001 to 2000001600, in that order. Run `customer-export out --split-by id:2000000001..2000001600`.

1. The first customer is deleted just before the second page (offset 99) of `id:2000000001..2000000800` is answered. The program reads the rest of that window's pages, so it has now been sent 800 customers.
2. It halves that window, and reads `id:2000000001..2000000400` in full.
3. From the first search for `id:2000000401..2000000800` on, every search gets a 401, as when a token expires.

**Right answer.** An incomplete export with at least the 799 who were read and still exist. README.md says "If a search fails, the records that were already read are still exported". NOTES.md has rule 8, and "In a divided instant nobody goes until all of it is read in full". The same events in windows of dates do give 799.

**What it did.** `INCOMPLETE: exported 399 records.`, with exit code 1. The 400 customers from 2000000401 to 2000000800 were read, and aren't in customers.jsonl. It's the same with Ctrl-C in place of the 401s.

It happens with small ids too. Take the ids 1 to 1600, `--split-by id:1..1600 --passes 1`, the same deletion, and a 401 only for `id:1..400`. All 1,600 are sent, and 1,300 are exported, without 101 to 400.

A later pass or a resume gets them back, but only if the service answers again.

### Bug 2: a token that's percent-encoded or JSON-escaped can be saved

**Input.** CUSTOMERS_TOKEN is the made-up `Zk9x/Qm4+7Lw2pA==`. There are 300 customers, and every search after the first page gets a 401, with either of these bodies:

| Content-Type | Body | How the token is written |
|-|-|-|
| `application/json` | `{"message": "Bad token Zk9x/Qm4%2B7Lw2pA%3D%3D"}` | Percent-encoded by Python's `urllib.parse.quote`, which leaves `/` alone |
| `text/plain` | `{"detail":"Bad token Zk9x/Qm4+7Lw2pA\u003d\u003d"}` | JSON-escaped by an encoder that escapes `=` |

**Right answer.** `***` in the token's place. Rule 14 says that the token isn't saved, and NOTES.md says that it's found when it's "percent-encoded, percent-decoded or JSON-escaped".

**What it did.** The whole token, as written above, is in account.json, in resume.jsonl and in the summary: `answered 401: Bad token Zk9x/Qm4%2B7Lw2pA%3D%3D`. If the opening counts get that answer, it's on standard error. With `/` written as `%2F`, it is hidden.

### For the owner to decide

I saw each of these. README.md or NOTES.md names or implies the first seven, but they could hurt a user.

1. **A resume can say Complete with the wrong customers.** After an export of 500, one was deleted, one was imported with an old date, and one was edited. The resume reused all 500, lacked the new one, and exited with 0.
2. **A complete export can miss someone who was there all along.** Each of the three limits of rule 5 gave exit code 0 without that customer.
3. **Steady signups hide a customer with no creation time.** With one such customer and a signup at every search, the run said Complete, with `records_without_dates` 0.
4. **A token in another disguise is saved.** It was in base64, and it was with only its last `==` left off, which gives all of it away.
5. **Closing the terminal loses the whole run.** SIGHUP after four pages left no export to use or resume.
6. **Some waits are cut short.** `Retry-After: 8` got 1 s with 300 KB of headers, and on a 302 whose body broke off. `Retry-After: 90` got 61 s when Ctrl-C cut off a 429's body, and when a 302's body stalled.
7. **One mistaken Retry-After spoils an export for resuming.** A Unix time sent as the wait is taken for 31 years. Ctrl-C saves the export, but a resume starts on the rest of that wait, and no option skips it.
8. **Two waits that a gateway has joined aren't read.** A 429 with `Retry-After: 3, 8` got 1 s.
9. **Times in milliseconds give an empty export that's called complete.** For 500 such customers it says `Complete: exported 0 records.`, mentions 500 outside the dates, and exits with 0. README.md does ask for seconds.
10. **A `filter` in CUSTOMERS_URL is sent beside the program's own.** With `?filter=plan:pro`, and a service that takes the last one, it exported every plan, overlooked a customer with no creation time, and said Complete.

### What else I tried, with nothing found

- 400 random quiet services, with small caps, crowded instants, bad ids and missing fields. Each had three runs that were disturbed by 401s or SIGTERM, and then a quiet resume. None lost or repeated a customer, or ended with another verdict than an undisturbed run's.
- Exporting and resuming records with half a surrogate pair, NUL, 600 levels of nesting over many lines, 20 MB of text, and odd ids.
- The ticket's first case, the edges of `--message-length`, messages with byte-order marks and joiners, an echoed address, and the token and control characters in answers that aren't pages.
- Retry-After as a fraction, as a huge number, in the year 9999, on a 204, 302 and 304, and on a 200, 403, 429 and 503 whose body stalls.
- Each saved file cut short, OLD through a link, NEW inside OLD through a link, folders that exist, two runs into one folder at once, and the largest dates, caps and ranges.
- A million customers, by test/export.py, which took 37 s in all.
