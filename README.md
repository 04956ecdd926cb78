# customer-export

Exports every customer from a service that only returns the first 1,000 matches of a search. It halves the creation dates until each window is below that cap, divides a crowded instant by other fields, and checks that the pieces add up.

Build it with `stet release -o out/customer-export`, and keep the files in out/ together. Then:

    export CUSTOMERS_URL=https://shop.example/v1/customers CUSTOMERS_TOKEN=your-token
    out/customer-export everyone --split-by plan:free,team,pro --split-by id:0..99999999
    out/customer-export may --since 2026-05-01 --until 2026-06-01
    out/customer-export everyone-2 --resume everyone

Each run makes a new folder, which only you can read:

- **customers.jsonl** has one record on each line.
- **account.json** says whether the export is `complete`, and lists every window with its dates, filters, the server's count, its distinct records, its status and any `error`. It also counts the service's `records_outside_dates`, and its `records_without_dates`, which have no creation time. `records_reused` is how many records came from an earlier export, and weren't read again.
- **resume.jsonl** is for `--resume`. It has the run's options, each window's ids and the files' checksums. It has a salted hash of the service's address, and neither the address nor the token.

A record that has no usable id, or isn't UTF-8, is left out. If a search fails, the records that were already read are still exported. Either way the window is incomplete, and says why.

`--split-by` is needed if a thousand customers were created in one second, as in an import. Give a range of whole numbers or a list of values, covering everyone at that instant. A fraction isn't among a range's values, so its customer is only exported if an earlier reading had them, and the export is incomplete. The fields are tried in order, and those that never change work best. `--help` has the other options.

| Exit code | Meaning |
|-|-|
| 0 | The export is complete for its dates, which by default end as the run starts |
| 1 | It's saved but incomplete, and the summary says why |
| 2 | An option or a setting is wrong, or the export to resume is refused |
| 3 | The service couldn't be searched at all, the run was stopped during its opening counts, or the folder exists or couldn't be saved |

The records are held in memory until the end. A million records (296 MB) took 490 MB of memory and about 11,600 searches. Resuming that export took 640 MB.

## When the service refuses

If a search fails on a status of 400 or more, its error ends with the service's message, as in `answered 422: Only the first 500 results are available`. That's in the account and the summary, or on standard error if the opening counts fail. After several tries, the last answer counts, and so does the latest failure of a window that fails again in a later pass or a resume.

- The message is the first string among a JSON object's `message`, its `error`, and the `message` inside its `error`. Failing that, it's the whole body, if that's `text/plain`. A body that's damaged, over 16 MiB or not UTF-8 has none.
- Each run of white space and control characters becomes one space, and the ends are trimmed.
- If it repeats the token, or the address or a part that could give it away, that becomes `***`. NOTES.md says which parts. They're found whichever of their characters are percent-encoded or JSON-escaped, in any mixture, and the token is found without its closing `=` signs too. Other disguises aren't found, such as base64, escaping twice over, or only a part of the token.
- It's then cut to 200 characters (Unicode code points), followed by `...` if it was longer. `--message-length N` changes the 200, and 0 leaves messages out. That doesn't change the errors that an earlier run saved.

## Stopping and resuming

On Ctrl-C or SIGTERM, a run stops searching at once, and saves what it has. If work was left, the summary says that it was interrupted, and it exits with 1.

`customer-export NEW --resume OLD` goes on from the export in OLD, complete or not, and never changes it. NEW is a whole export, and can be resumed in turn without OLD.

- The dates are the first run's, even a default end, so newer customers aren't added. `--cap` and `--split-by` carry over unless you give them, and `--page-size`, `--passes` and `--message-length` don't. New fields replace the whole list, and any instant that was divided by the old ones is read again.
- A complete window is reused if the service's count for it is unchanged. Any other unsplit window, or divided instant, is read from its start. A window that isn't reached stays as it was.
- A new reading replaces the old one if it's complete, or only short of its bad records. Otherwise the customers of both are kept, each with its newer record, and the window is incomplete.
- If OLD's run ended during a Retry-After, the rest of it is waited out first. If a signal cut off the body of an error, its headers were lost, so a resume waits until a minute after the signal, whatever they said.
- OLD is refused if a file is missing, unreadable, cut short, edited or another export's, if it came from another CUSTOMERS_URL, or if it was saved before there was `--resume`. That guards against accidents, not forgery.

## The service

The program sends this, with the token as a bearer token and the filter percent-encoded:

    GET $CUSTOMERS_URL?offset=99&limit=100&filter=created:1600000000..1600000000;plan:free,team

    {"total_count": 2650, "items": [{"id": 17, "created": 1600000000, "plan": "free"}]}

Ranges include both ends, `created` is in whole Unix seconds and never changes, and an `id` is a string or a number. `total_count` is the true number of matches, even beyond the cap. To count the customers who are in no window, a run begins with a search that has no filter, and others over the whole range of 64-bit times. Only a 200 is a page. A rate limit is a 429, with or without Retry-After, and a Retry-After on any other answer is obeyed too. For another API, change src/service.stet.

## What's proved, and what's tested

The proofs start from options and pages that have already been read, and end before the bytes are written. So for every rule below, these are only tested: reading the command line and its defaults, turning a search into a request, finding the count, the ids and the bad records in an answer, and writing the files.

Proved, each with where else its proof stops:

- **The export.** Each customer whom the windows hold when the searching ends gets exactly one line, with a record that's held for that id. There are as many lines as the account's `records`. In a complete export, that's the count for the whole search. That everyone who was read is still held at the end is only tested.
- **The verdict.** A saved export exits with 0 if its account says `complete`, and with 1 if not. It says so exactly when all of these hold:
  - Every window, split or not, has as many distinct records as its count.
  - Every window that reached the cap was split.
  - No window is marked as having shifted while it was read, or has an error, a record that was left out, or a customer whom only an earlier reading found.
  - If the run is for everyone, it counted nobody with no creation time, or from before the year 1.
- **Counts.** A window's count is one that the service gave for that window, unless it's from OLD. A resumed export is complete only if it matches a count for the whole search from this run.
- **The account.** It lists every window that the run ends with, in order. Each has its own dates, filters, count and distinct records, the window that it's a piece of, and whether it's complete. The wording of a filter, and the reason that's given for an incomplete window, are only tested.
- **Splitting.** A window's pieces never overlap or reach outside it. Each customer in the dates is in exactly one unsplit window, provided that you gave its `--split-by` values, and that no instant is still divided by an earlier run's fields. A window can be split until it's down to one second and one value of each field. Choosing when to split is only tested.
- **Paging.** One reading of a window's pages keeps every id on them and no other, even if a later page fails. It's never judged complete after a failed page or a bad record. If it is judged complete, it has every customer who was there throughout and changed places with nobody in the sort order, however others came and went. That supposes that the service's pages and counts are true. Noticing moves and edits, and carrying these rules through splits and later passes, are only tested.
- **Two readings.** When two readings of a window are combined, everyone in the later one is kept, and a mixture of the two is never complete. Someone in the earlier one is dropped only if the window, or the piece of its dates that has their creation time, was read again in full. Judging what's read in full, dropping deleted customers, keeping the newer record, that an instant keeps those who moved between its pieces, and that a whole resume loses nobody, are only tested.
- **Refusing to resume.** If reading OLD fails, or its address is found not to match, nothing is searched or saved, and the exit code is 2. Noticing damage, and that an export reads back as it was saved, are only tested.
- **Customers with no creation time.** Their number is worked out from three counts, as the next section says. If those are true, it's exact when nothing changed, and never too high under signups alone or deletions alone. Asking for those counts is only tested.
- **Answers.** Only the body of a 200 is read as a page. A 2xx keeps the status and the whole body that the HTTP library gave, unless the body breaks off or can't be unzipped. Telling from the headers whether it's zipped is only tested.
- **Messages.** The service's message adds no line break or control character to an error, and no more characters than `--message-length` allows, besides `: ` and `...`. It adds nothing if that's 0, or the status is below 400. Finding and showing the message, removing marks of text direction, and that the rest of an error takes one line, are only tested. So is hiding the token and the address.
- **Waits.** Every request first pauses for the wait that was found in the last answer's headers, whatever its status. Getting those headers when the body is damaged, reading Retry-After, handing a wait on to a resume, and that the pause lasts that long, are only tested. NOTES.md lists the answers whose wait is missed.
- **Files.** The program changes files only by saving a whole new folder, which it never allows to replace another. That the folder's files all appear, or none does, is only tested.

Also only tested: that a quiet service is exported in full but for its bad records, that a failed piece keeps its customers from the first pages of larger windows, that a fraction costs only its own customer, which error a window keeps, which windows a resume reuses, that it ends as an undisturbed run would, stopping at a signal, that no secret is saved, that a message changes nothing but an error's wording, retries, the waits after a 429 that names none, the count of those outside the dates, and the printed summary. The tests include generated customers that change between searches, and simulated network and disk faults.

Checked at run time: each record that's exported is inside the window that was asked for, and no record has a line break.

## What counts can't reveal

An export isn't a snapshot, and may have a customer who was deleted or edited after being read.

Between runs, an unchanged count is all that a resume asks of a complete window. It can't reveal an edit, so a reused record may be out of date. Nor can it reveal deletions that were matched by as many additions, such as an import with old dates, anywhere in that window or its pieces. The export then keeps the deleted customers, lacks the added ones, and is still called complete. For current records, start a new export.

A reading that's only short of its bad records drops the customers whom it didn't find. A bad record that moves or is mended meanwhile can be counted twice, so one of those customers may still exist. Such an export is never called complete.

A fraction in `created` fails its search. So does a string such as "7.0" in a range.

A customer with no creation time is in no window, so is never exported. Any such customer makes a run with neither `--since` nor `--until` incomplete, and so does one dated before the year 1, which the account gives as `records_before_year_1`. A run with either option is judged on its dates alone.

The number with no creation time is found as the run starts. It's the count with no filter, less the larger of the counts over all times just before and just after it. If those two differ, the counting is done again, up to `--passes` times in all, and the last try decides. That rule has a limit: each signup or deletion during the last try can hide one customer with no creation time, so a service that never holds still can hide a few. It takes both a signup and a deletion in that try to report one who isn't there.

A complete export can also miss a customer who was there all along. For that, someone has to be added to the customer's window of dates, and someone deleted from it, between that window's first search and its last. One visitor who comes and goes can be both. And in that time, one of these has to be true too:

- The customer gets ahead of another in the sort order, whichever of the two moved.
- The window is an instant that was divided by `--split-by`, and one of those fields of the customer is edited.
- It's such an instant, and the customer lacks one of those fields, or has a value that you didn't give.

So it's safest if the service sorts by something that never changes, and you split by such a field with all of its values, as in `id:0..99999999`. src/blind_spots.tests shows each case, and searches 100,000 small, busy services for any other.
