# Notes

## Open questions
- **Can the cleaners' app be trusted to make the grid?** The spec has the grid sent with the picture, and the service doesn't decode pictures, so it can't tell that the two agree. A file that was sent before is caught whatever its grid says. Someone who both alters the file and forges its grid isn't.
- **Who says what a visit is?** Here a supervisor schedules it. If cleaners named their own visits, they could call any reuse a retry.

## Rules that must always hold
1. The index finds exactly the matches that comparing every fingerprint would find.
2. Sending my picture again for the same visit never gets me flagged.
3. No picture is rejected for looking like another. Only a supervisor's verdict rejects one.
4. If my picture is flagged, I can see why, and that evidence never changes.
5. A picture that's unusually close to another visit's waits for a supervisor.
6. A hotel gets the accepted pictures of its own rooms, and no others.
7. A picture or a verdict that the service has acknowledged is never lost.
