# Notes

## Rules that must always hold
1. No record appears twice in the export.
2. A window that reaches the cap is split further, or reported as incomplete.
3. The export is called complete only when every window's distinct records match the server's count for it. That includes the windows that were split, even while customers are being deleted.
4. Splitting a window loses nothing: each creation time is in exactly one piece.
5. A customer who was there all along isn't missing from a complete export because others came and went. Counts are the judge of that, so it has three limits, each of which takes both an addition to the customer's window and a deletion from it while it's read:
   - The customer gets ahead of another in the sort order.
   - The window is an instant that was divided by `--split-by`, and one of those fields of the customer is edited.
   - It's such an instant, and the customer lacks one of those fields, or has a value that wasn't given.
6. The service isn't asked again before the wait that it demanded is over. That has three limits. A wait is missed if the answer's headers are over 256 KB or can't be read, or if it's a redirect whose body breaks off. And if a signal cuts off the body of an error, its headers are lost, so a resume waits until a minute after the signal, whatever they said.
7. The export and its account appear together or not at all, and never replace an earlier export.
8. A bad record costs only itself, and a failed page never costs the pages before it. A customer who was exported earlier or read in a window's pages, and still exists, isn't lost to a failed search or another's record. The exception is a reading that's only short of its bad records, which drops the customers whom it didn't find. A bad record that moves or is mended during that reading can be counted twice, and so stand in for a customer who still exists.
9. An export of everyone, from a service that isn't changing, is called complete only if it has every customer but those created since the run began.
10. Signups alone during a run, or deletions alone, aren't taken for customers with no creation time.
11. Resuming loses no customer that the earlier export had, unless a window that held that customer was read again in full without them. A reading that's only short of its bad records counts as full, even if one of them was counted twice and the customer still exists. Resuming never changes the earlier export.
12. If the service's customers and the options don't change, then however often a run is stopped and resumed, a last resume that runs undisturbed gives every customer that one undisturbed run would, and the same verdict.
13. A resumed export is complete only against a count for the whole search that the service gave in that run. Rules 5 and 9 take the first run and its resumes as one long run.
14. Neither the token nor the service's address appears in what's saved, in any mixture of plain, percent-encoded and JSON-escaped characters.
15. A service's message never changes which searches are sent, the waits, the customers exported, the verdict or the exit code.
16. Whatever the service sends, an error takes one line, with no control characters.

## Other rules

### Dates and opening counts
- The default dates run from the year 1 until the run begins, by this machine's clock. If that's slow, the newest customers count as outside the dates. Those from before the year 1 are given as `records_before_year_1`. A run with `--since` or `--until` is judged on its dates alone.
- The number with no creation time is the count with no filter, less the larger of the counts over all times just before and just after it. If those two differ, the counting is done again, up to `--passes` times in all, and the last try decides.

### Records
- A usable id is a number, or a string with something in it. The ids 7 and "7" are the same customer, and in a range, 7, "7" and 7.0 are the same number. A record that repeats a name is exported with both values, and the last one counts in an id or a search.
- A bad record is never repaired or given an id. Its window says why in its `error` and in the summary, unless it's in no piece of a divided instant and the service never sent it. Even a bad record fails the search if it's from outside the window, but one with no usable id isn't put outside by that id, or by a field that it lacks.
- A fraction, such as 7.5 or "7.5", that's inside a `--split-by` range fails no search, and a window that's left with it says so in its `error`. Its record isn't a bad one, so that window isn't read in full.

### Windows and later readings
- A window with exactly as many records as the cap has reached it. If it isn't split, it's `capped`, what could be read is still exported, and the summary says whether it can't be split or hasn't been yet. A window that shifts or misses its count is split too, unless it all came on one page, or it's only short of its bad records.
- There are up to five passes, two seconds apart. A later one asks for counts again, and rereads only what's changed or incomplete, each window from its start. A divided instant is reread as a whole, and its count has to be the same before and after.
- A window is read in full if it's complete, or only short of its bad records. Such a reading replaces any earlier one, within a run or between runs, and so does a half of the dates that's read in full. Otherwise the customers of both are kept, each with its newer record, and the status is `mixed` if nothing else is wrong. In a divided instant nobody goes until all of it is read in full, not even someone who was only on the first page of a window that was split, so long as their values were given.
- If an instant's pieces are short of a customer, its status is `does_not_add_up`, even if it has a bad record too, unless its count changed or one of its searches failed. A bad record that seems to be in no piece is taken to be the same as one that the service put in a piece, if that has the same flaw and doesn't show that it belongs there.

### Waits, failures and messages
- A Retry-After holds back the next search, whatever its status and however long it is, and a 429 is waited out however often it comes. Of several waits the longest counts, and a date is read by this machine's clock or by the answer's Date header, whichever gives the longer wait. If a 429 names none, the waits go from 1 s doubling to 1 min. Each wait is logged, and a run with no search left doesn't wait. A resume first waits out the rest of the wait that its export was saved with, and knows of no other run's.
- A search has a minute to answer. After no answer, a damaged one, a 408 or a 5xx, it's tried six times in all. An answer that isn't a page counts as a refusal, as when one with no length is cut short, or a byte outside its records isn't UTF-8. After three searches in a row go unanswered, the rest aren't sent.
- If a search still fails, or is refused, its window's reading ends there for that pass, and isn't split. It keeps the records already read, its customers from the first pages of larger windows, and the last count that the service gave for it.
- A window's error is its latest failure, but a search that's cut off by a signal, or isn't sent in an outage, leaves an earlier error as it was. A window that had no failure keeps its standing if it can't be counted again, and so do its pieces. But if a resume's last try at counting the whole search fails, the first window has that error.
- An error has a message only if its search's last try got a status of 400 or more. If the opening counts fail, it's on standard error. The message is the first string among a JSON object's `message`, its `error`, and the `message` inside its `error`, whatever the Content-Type, and of a repeated name the last counts. Failing that, it's the whole body, if that's `text/plain`. A body that's damaged, isn't UTF-8 or is over 16 MiB, zipped or unzipped, has none. One that's sent with no length is taken to be whole.
- In a message, each run of Unicode white space, control characters and marks of text direction becomes one space, and the ends are trimmed. Once secrets are hidden, it's cut to `--message-length` code points, followed by `...` if it was longer. A length of 0 leaves it out, and no length changes an error that an earlier run saved.
- In a message, `***` replaces the token, with or without its closing `=` signs, the address, and the address's host, path and query. It also replaces a path segment, a query parameter or its value, if that has six or more bytes, though a segment of lowercase letters, such as `customers`, has to follow a slash. Besides the spellings in rule 14, they're found with ASCII letters in either case, and with `+` and a space for each other. A resume hides them in the earlier export's messages too.

### Resuming and ending
- resume.jsonl has the run's options, each window's ids, the files' checksums and a salted hash of the address. So OLD is refused if a file is edited or another export's, if CUSTOMERS_URL is spelled differently, or if it was saved before there was `--resume`. That guards against accidents, not forgery. A new folder inside OLD is refused too.
- A new `--split-by` list replaces the whole of the old one, and any change counts, even an added field. An instant that was divided by the old list is read again, and the export is incomplete until then. Like any window that a resume doesn't reach, it stays as it was meanwhile.
- A record counts as reused if its line came from the earlier export, even if the service showed it again beside a count, or on the first page of a window that was then split.
- A signal leaves work undone if it cuts off any search or a later pass. One that comes while the export is being saved is ignored. A run that's killed in another way leaves a hidden folder, .partial-tree-of-FOLDER, which the next run into FOLDER removes.
- If the summary can't be printed, that's logged, and the exit code is still 0 or 1.
