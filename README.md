# customer-export

This command exports every customer from a service that only returns the first 1,000 matches of a search. It splits the creation dates into windows that are below that cap, reads each one, and checks the results against the service's own counts. It then tells you whether the export is complete.

## Try it

Run these from the project's top folder. They build the program, and start a stand-in service with 5,000 customers, which needs Python 3 and stops by itself after half an hour.

    $ python3 example/stand_in.py &
    $ stet build -o tmp/customer-export
    $ export CUSTOMERS_URL=http://127.0.0.1:8765/customers CUSTOMERS_TOKEN=example

Export the first half of 2026 into a new folder:

    $ tmp/customer-export tmp/half --since 2026-01-01 --until 2026-07-01
    Complete: exported 2,172 records.
    The service also has 2,828 other records, outside the dates that were searched.

The whole year is harder, because 1,500 customers were imported in one second. The run takes about ten seconds, since it goes back over an incomplete window before it gives up.

    $ tmp/customer-export tmp/year --since 2026-01-01 --until 2027-01-01
    INCOMPLETE: exported 4,500 records.
    Window 46 (2026-09-01T09:30:00Z to 2026-09-01T09:30:01Z): it reaches the cap, and can't be split any further (1000 of 1500)

Resume that export, with a field that divides the crowded second:

    $ tmp/customer-export tmp/year-2 --resume tmp/year --split-by plan:free,team,pro
    Complete: exported 5,000 records.
    3,500 records were reused from the earlier export.

## Running an export

For real use, build with `stet release -o out/customer-export`, and keep the files in out/ together. Set CUSTOMERS_URL and CUSTOMERS_TOKEN to your service's address and token.

Dates are in UTC. `--since` is included, and `--until` isn't. With neither, the export is for everyone who was created before the run began.

You need `--split-by` if a thousand customers were created at one instant, which means in the same second. Give it a list of values, or a range of whole numbers such as `id:0..99999999`, that covers all of them. You can repeat it, and the fields are tried in order. Those that never change work best. A customer with any other value, such as a fraction in a range, is left out unless an earlier reading had them, and the instant doesn't add up. `--help` has the other options.

Each run makes a new folder, which only you can read:

- **customers.jsonl** has one record on each line.
- **account.json** says whether the export is `complete`. It lists each window with its dates, filters, counts, status and any `error`. It also counts the records that are outside the dates, have no date, or were reused.
- **resume.jsonl** has what a resume needs.

| Exit code | Meaning |
|-|-|
| 0 | The export is complete for its dates. |
| 1 | It's saved but incomplete, and the summary says why. |
| 2 | An option or a setting is wrong, or the export to resume is refused. |
| 3 | Nothing was saved, because the opening counts failed or were stopped, or the folder exists or couldn't be written. |

Rate limits are waited out. If a search keeps failing, what was already read is still exported, and the window's error ends with the service's message, with your token and address hidden. A *bad record*, which has no usable id or isn't UTF-8, is left out. Either of those makes the export incomplete.

## Stopping and resuming

On Ctrl-C or SIGTERM, a run stops searching at once, and saves what it has. If work was left, the summary says that it was interrupted.

`customer-export NEW --resume OLD` goes on from the export in OLD, complete or not, and never changes it. It reuses each complete window whose count is unchanged, and reads the others again. NEW is a whole export, and can be resumed in turn without OLD.

A resume keeps the first run's dates, so newer customers aren't added. `--cap` and `--split-by` carry over unless you give them, and the other options don't. OLD is refused if a file is missing or damaged, or if it came from another CUSTOMERS_URL.

## The service

The program sends the request below, with a bearer token and with the filter percent-encoded. It expects a 200 with a body like the second line.

    GET $CUSTOMERS_URL?offset=99&limit=100&filter=created:1600000000..1600000000;plan:free,team

    {"total_count": 2650, "items": [{"id": 17, "created": 1600000000, "plan": "free"}]}

Ranges include both ends, `created` is in whole Unix seconds and never changes, and an `id` is a string or a number. `total_count` is the true number of matches, even beyond the cap. A run opens with a few counts, including one with no filter and others over all 64-bit times. A rate limit is a 429. For another API, change src/service.stet.

## What's proved, and what's only tested

The proofs start from options and pages that have already been read, and end before the bytes are written. Reading the command line, building requests, parsing answers and writing files are only tested.

- **Each customer gets one line.** That's proved for everyone whom the windows hold at the end, and the account gives the number of lines. It's only tested that everyone who was read is still held.
- **Complete means that the counts match.** An export is called complete, and exits with 0, exactly when every window matches its count, was split if it reached the cap, and has no error, no record left out, no shift that was noticed and nobody whom only an earlier reading found. A run for everyone also has to count nobody with no creation time, or from before the year 1.
- **The counts are the service's.** Each was given for that very window, unless it's from OLD. A resume is only complete against its own count of the whole search.
- **The account lists every window,** with its own dates, filters, counts and verdict. The wording of filters and reasons is only tested.
- **Splitting loses nobody.** Each customer in the dates is in exactly one unsplit window, if you gave their `--split-by` values and no instant is still divided by an earlier run's fields. Choosing when to split is only tested.
- **Paging keeps every customer whom it was sent,** even if a later page fails. If the service's pages and counts are true, a complete reading has everyone who was there throughout and changed places with nobody. Noticing moves and edits, and carrying this through splits and later passes, are only tested.
- **Combining two readings drops someone only if their window was read again in full,** and a mixture of the two is never complete. Judging what's read in full, dropping deleted customers, keeping the newer record, and keeping those who move within an instant are only tested.
- **Nothing is searched or saved if reading OLD fails,** or its address is found not to match. Noticing damage, and that an export reads back as it was saved, are only tested.
- **Customers with no creation time are counted** exactly if nothing changes, and never too high under signups alone or deletions alone. That supposes true counts, and asking for them is only tested.
- **Only the body of a 200 is read as a page.** Telling whether it's zipped is only tested.
- **Each request first pauses for the wait that was found in the last answer.** Finding that wait, handing it on to a resume, and the length of the pause are only tested.
- **The service's message adds no control character to an error,** and no more of it is shown than `--message-length` allows. Finding it, and hiding the token and the address, are only tested.
- **Files change only by saving a new folder,** which is never allowed to replace another. It's only tested that its files all appear together.

The rest is only tested too, including that a quiet service is exported in full, that a resume loses nobody, which error a window keeps, retries, signals and the summary. The tests use generated customers who change between searches, and simulated network and disk faults. Each run checks that every record it exports is inside its window, and has no line break.

## Limits

An export that's called complete can still be wrong in these ways:

- It isn't a snapshot, so it may have a customer who was deleted or edited after being read.
- A resume trusts an unchanged count, which can't reveal an edit, or deletions that were matched by as many additions. For current records, start a new export.
- If someone is added to a window and someone deleted while it's read, a customer who was there all along can be missed. That customer also has to get ahead of another in the sort order, or be at a divided instant with a `--split-by` field that's edited, missing or outside your values. src/blind_spots.tests shows each case.
- A customer with no creation time is never exported, and each signup or deletion during the opening counts can hide one.
- If the service caps `total_count` too, and below `--cap`, the export is short.
- If `created` is in milliseconds, everyone is outside the dates, and the export is empty.
- A `filter` in CUSTOMERS_URL is sent beside the program's own, so the service may ignore it or miscount.

These cases make an export incomplete, and can cost more than you'd expect:

- A reading that's only short of its bad records drops the customers whom it didn't find. If a bad record moved or was mended meanwhile, and was counted twice, one of those may still exist.
- A fraction in `created` fails its search, and so does a string such as "7.0" in a range. So does any record from outside the search, such as `Free` for `plan:free`. One such record on a first page can stop nearly the whole export.
- A misspelled `--split-by` field matches nobody, so it gives fewer customers than no field would. The summary doesn't name it.
- If a customer moves between an instant's pieces and a search there fails, their older record may be exported.
- A rate limit that's sent as a 403 fails the search, and its window starts over each time, so it may never finish.

Some other limits apply to any run:

- If saving fails, all the searching is lost, and there's nothing to resume.
- Two waits in one header, as in `Retry-After: 3, 8`, aren't read.
- The token isn't hidden if a message has it in base64, escaped twice over, or only in part.
- The records are held in memory. A million of them (296 MB) took 490 MB and about 11,600 searches, and resuming them took 640 MB.

NOTES.md has the rules that must always hold, and the finer ones that this page leaves out.
