# Notes

## Open questions about the spec
- **Which service is it?** The spec names none, so README.md describes the search API that the program expects. Only src/service.stet knows it.
- **Which other fields can divide an instant?** The user names them, with their values. The program doesn't guess.
- **What does "every record" mean while customers keep signing up?** By default, those created before the run began. Any others are counted in the account, and don't make the export incomplete.

## Rules that must always hold
1. No record appears twice in the export.
2. A window that reaches the cap is split further, or reported as incomplete.
3. The export is called complete only when every window's distinct records match the server's count for it. That includes the windows that were split.
4. Splitting a window loses nothing: each creation time is in exactly one piece.
5. A customer who was there all along isn't missing from a complete export because others came and went.
6. The service isn't asked again before the wait that it demanded is over.
7. The export and its account appear together or not at all, and never replace an earlier export.
