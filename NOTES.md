# Notes

## Rules that must always hold
1. No record appears twice in the export.
2. A window that reaches the cap is split further, or reported as incomplete.
3. The export is called complete only when every window's distinct records match the server's count for it. That includes the windows that were split, even while customers are being deleted.
4. Splitting a window loses nothing: each creation time is in exactly one piece.
5. A customer who was there all along isn't missing from a complete export because others came and went. Counts are the judge of that, so it has three limits, each of which takes both an addition to the customer's window and a deletion from it while it's read:
   - The customer gets ahead of another in the sort order.
   - The window is an instant that was divided by `--split-by`, and one of those fields of the customer is edited.
   - It's such an instant, and the customer lacks one of those fields, or has a value that wasn't given.
6. The service isn't asked again before the wait that it demanded is over. That has three limits. A wait is missed if the answer's headers are over 256 KB or can't be read, or if it's a redirect whose body breaks off. And if a signal cuts off the body of an error, its headers are lost, so a resume waits until a minute after the signal, whatever they said.
7. The export and its account appear together or not at all, and never replace an earlier export.
8. A bad record costs only itself, and a failed page never costs the pages before it. A customer who was exported earlier or read in a window's pages, and still exists, isn't lost to a failed search or another's record. The exception is a reading that's only short of its bad records, which drops the customers whom it didn't find. A bad record that moves or is mended during that reading can be counted twice, and so stand in for a customer who still exists.
9. An export of everyone, from a service that isn't changing, is called complete only if it has every customer but those created since the run began.
10. Signups alone during a run, or deletions alone, aren't taken for customers with no creation time.
11. Resuming loses no customer that the earlier export had, unless a window that held that customer was read again in full without them. A reading that's only short of its bad records counts as full, even if one of them was counted twice and the customer still exists. Resuming never changes the earlier export.
12. If the service's customers and the options don't change, then however often a run is stopped and resumed, a last resume that runs undisturbed gives every customer that one undisturbed run would, and the same verdict.
13. A resumed export is complete only against a count for the whole search that the service gave in that run. Rules 5 and 9 take the first run and its resumes as one long run.
14. Neither the token nor the service's address appears in what's saved, in any mixture of plain, percent-encoded and JSON-escaped characters.
15. A service's message never changes which searches are sent, the waits, the customers exported, the verdict or the exit code.
16. Whatever the service sends, an error takes one line, with no control characters.

## Other rules
- The service is the one in README.md. The user names the fields that divide an instant, with their values, and the program doesn't guess.
- By default, a run covers those created before it began, by the clock of the machine that runs it. If that's slow, the newest customers count as outside the dates.
- A window with exactly as many records as the cap has reached it. If it can't be split, it's incomplete, and the records that could be read are still exported. If it could be split, as when a resume lowers the cap or adds a field and doesn't reach it, it's `capped` too, but the summary says that it hasn't been split yet.
- A window that shifts or misses its count is split too, unless it all came on one page, or it's only short of its bad records.
- A record is bad if it isn't UTF-8, or has no id that's a number or a string with something in it. It's left out, and never repaired or given an id. Its window is incomplete, and says why in its `error` and in the summary. If a crowded instant is divided by a field that the record lacks, such as `id`, and the service never sent it, the instant only says that it doesn't add up.
- If an instant's pieces are short of a customer as well as a bad record, it isn't read in full. Its status is `does_not_add_up`, unless its count changed or one of its searches failed. A bad record that seems to be in no piece is taken to be the same as one that the service put in a piece, if that has the same flaw and doesn't show that it belongs there.
- A record from outside its window fails the search, even a bad one. But one with no usable id isn't put outside by that id, or by a field that it lacks. An answer with a byte that isn't UTF-8 outside its records isn't a page.
- There are up to five passes, two seconds apart. A later one asks for counts again, and rereads only what's changed or incomplete. A service that never holds still for a pass gives an incomplete export.
- A later reading of a window replaces the earlier if it's complete, or only short of its bad records. Otherwise the customers of both are kept, each with its newer record. Such a mixture is never complete, and its status is `mixed` if nothing else is wrong with it. That holds within a run and between runs.
- If an unsplit window is read again in halves, a half that's read in full drops its deleted customers, even if the other isn't. In a divided instant nobody goes until all of it is read in full, not even someone who was only on the first page of a window that was split, so long as their values were given.
- An instant that was divided by fields is reread as a whole, and its count has to be the same before and after.
- A customer at such an instant whose field is missing, or isn't among the given values, isn't exported unless an earlier reading had them, and the instant is reported as not adding up, unless others came and went meanwhile (see rule 5).
- A fraction, such as 7.5 or "7.5", isn't among a range's values. If it's inside the range that was searched, it fails no search, and a window that's left with it says so in its `error`. Its record isn't a bad one, so that window isn't read in full. A fraction in `created` does fail the search.
- The ids 7 and "7" are the same customer. In a range, 7, "7" and 7.0 are the same number.
- A record that repeats a name is exported with both values. If that's its id or a field that's searched, the last one counts.
- Dates are in UTC. `--since` is included, and is the year 1 by default. `--until` isn't included.
- A run is for everyone if it has neither `--since` nor `--until`. By rule 9, a customer dated before the year 1 makes it incomplete, as one with no creation time does.
- Those who are outside the dates, or have none, are counted before any window is read. If one of those counts fails or is interrupted, nothing is saved, and the exit code is 3.
- A Retry-After holds back the next search, whatever its status and however long it is. If an answer has several, the longest counts. A date is read by this machine's clock or by the answer's Date header, whichever gives the longer wait. Each wait is logged. A run with no search left doesn't wait. A resumed run first waits out the rest of the wait that its export was saved with, and knows of no other run's.
- A 429 is waited out however often it comes. With no Retry-After, the waits go from 1 s doubling to 1 min, and are logged too.
- A search has a minute to answer. After no answer, a damaged one, a 408 or a 5xx, it's tried six times in all. An answer that isn't a page, as when one with no length is cut short, counts as a refusal.
- If a search still fails, or is refused, its window's reading ends there for that pass, and isn't split. It keeps the records already read, with its customers from the first pages of the larger windows that it's a piece of. Its entry has the last count that the service gave for it, if any, and the error, and it's never complete. After three searches in a row go unanswered, the rest aren't sent, and the other windows that were read are saved as incomplete.
- If a search's last try is answered with a status of 400 or more, its error ends with the service's message, as README.md describes. If that try gets no answer, an earlier try's message isn't used.
- A body is tried as JSON whatever its Content-Type, and of a repeated name the last counts. An error's body has no message if it's over 16 MiB, which is all that the HTTP library reads, or unzips to more. One that's sent with no length is taken to be whole.
- In a message, white space is Unicode's, and the marks that change the direction of text count as control characters.
- Before a message is cut, and on standard error too, `***` replaces the token, the address, and the address's host, path and query. It also replaces a path segment, a query parameter or its value, if that has six or more bytes, though a segment of lowercase letters, such as `customers`, has to follow a slash. Besides the spellings in README.md, they're found with ASCII letters in either case, and with `+` and a space for each other.
- A resume hides its own token and address in the messages that the earlier export saved, too.
- If a window's search had failed, and fails again in a later pass or a resume, its error is the latest failure. A search that's cut off by a signal, or not sent because the service had stopped answering, leaves the error as it was, even if the pages before it were answered.
- If a window that had no failure can't be counted again, it and its pieces keep their records and their standing. But if a resumed run's last try at counting the whole search fails, the first window has that error, and the export is incomplete.
- An instant that was divided by other fields keeps its old filters and its standing until a run reaches it. The export is incomplete until then. Any change to the `--split-by` list counts as other fields, even an added one.
- A record counts as reused if its line came from the earlier export, even if the service showed it again beside a count, or on the first page of a window that was then split.
- CUSTOMERS_URL has to be spelled as it was for the earlier export. A new folder inside the earlier export's is a wrong option.
- A signal leaves work undone if it cuts off any search or a later pass. One that comes while the export is being saved is ignored.
- If the summary can't be printed, that's logged, and the exit code is still 0 or 1.
- A run that's killed, other than by Ctrl-C or SIGTERM, leaves a hidden folder, .partial-tree-of-FOLDER, which the next run into FOLDER removes.
