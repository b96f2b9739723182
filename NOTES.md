# Notes

## Open questions
None.

## Rules that must always hold
1. Flags and traces find exactly what comparing every picture in all eight poses would. Mirroring or turning an upload's grid never changes the status that it gets, what it's a retake of, or its matches and their distances.
2. A retry or a retake is never flagged. Once a file has been answered for a visit, it's a retry whenever it's sent for that visit again, unless the very first release answered it and kept no record. Any other picture that's unusually close to another visit's, or to a rejected one, waits for a supervisor.
3. No picture is rejected for looking like another. Only a supervisor's verdict rejects one, and a newly sent file is called rejected only if a supervisor rejected that very file.
4. If my picture is flagged, I can see why. That evidence never changes, and each distance in it can be checked from the grids that it shows.
5. A hotel gets the accepted pictures of its own rooms, and no others. If it always asks after the highest serial that it has, it gets each exactly once, unless a backup is restored.
6. A picture or a verdict that the service has acknowledged is never lost.
7. A visit gives one sample at most, and a room type with no `separate` verdict never has a threshold below 8.
8. Only supervisors trace, and tracing changes nothing. A trace's pages give each similar picture once, and one that arrives meanwhile makes them repeat or skip no other.
9. A visit has one cleaner at a time, who alone can add pictures to it. All that ever changes in a visit is that a supervisor hands it over, which changes no status, serial or threshold. No two visits have the same room, day, round and cleaner.
10. An account is disabled, enabled or reset only by someone who outranks it.
11. Supervisors see who really sent each picture, and nobody else is shown a `sender`.
12. One cleaner's unfinished uploads never count against another's, except in the limits on the whole server.

## Other rules
- One server is for one agency, and every supervisor serves all of its hotels.
- Whoever sets or resets an account's password could log in with it.
- Logging out leaves the account's other sessions open.
- No account, hotel, room, visit or picture is ever deleted.
- Scheduling a room, day and round for a cleaner who has that visit returns it, even if it was handed to them. For its former cleaner, that makes a new visit.
- A visit can be handed over at any time, and back again, even from a disabled cleaner. An unknown visit gets 404 whoever is named, and naming a disabled cleaner gets 400 even if they have the visit.
- After a handover, a former cleaner no longer sees the visit or its other pictures, nor its hotel unless they have another visit there.
- Anything but a retry of their own picture gets a former cleaner 404, even a picture that was on its way during the handover.
- A room's new type applies to visits that are scheduled afterward.
- A cleaner's unfinished uploads to one visit may add up to 1 GiB. Past that, their next to it can get 503.
- A retake that waits keeps its `evidence` link for good. That shows the flagged picture's status and verdict, so the retake's own `verdict` is in its details. A retake of a picture that's already cleared has no link.
- Only a picture that has had to wait takes a verdict. Repeating its finding changes nothing, not even its note, and contradicting it gets 409. After a mistaken rejection, the cleaner sends a new picture.
- A verdict moves the threshold by its closest pair. That pair doesn't count if it's the same file, or if it's cleared and within 4 bits, since every threshold flags those.
- A new threshold doesn't reopen earlier pictures.
- A picture that arrives between two pages of a trace is listed only if it belongs after the first of them.
- A trace goes on from the place of the picture that its `from` names, even if `within` has changed, so a lower `within` can give an empty page. A `from` that came from another picture's trace, or names no picture, gives the first page.
- A hotel gets each file exactly as it was sent, with any metadata. It's named for its visit's day and its photo's id, as in `2027-03-01-ID.png`.
