# Notes

## Open questions
- **Can the cleaners' app be trusted to make the grid?** The spec has the grid sent with the picture, and the service doesn't decode pictures, so it can't tell that the two agree. A file that was answered before is caught whatever its grid says. Someone who both alters the file and forges its grid isn't.
- **Who says what a visit is?** Here a supervisor schedules it. If cleaners named their own visits, they could call any reuse a retry.
- **Is a different file that looks the same a retry?** Here it is, since a phone may recompress before it resends. So a retake that's nearly identical isn't kept, and the reply's `sha256` is the first file's. After a rejection, a new look-alike is screened afresh, but a file that was already answered with the rejected photo still gets that answer.
- **May a hotel guess that a picture was held?** No reply says so, but a cleared picture appears later than its `uploaded_at`, which a hotel that keeps asking could notice.
- **Do the starting numbers suit real photographs?** The threshold's start, limits and margins were chosen with synthetic rooms.

## Rules that must always hold
1. The index finds exactly the matches that comparing every fingerprint would find.
2. Sending my picture again for the same visit never gets me flagged. Once a file has been answered for a visit, it's a retry whenever it's sent for that visit again.
3. No picture is rejected for looking like another. Only a supervisor's verdict rejects one.
4. If my picture is flagged, I can see why, and that evidence never changes.
5. A picture that's unusually close to another visit's, or to a rejected one, waits for a supervisor.
6. A hotel gets the accepted pictures of its own rooms, and no others.
7. A picture or a verdict that the service has acknowledged is never lost.

## Other rules
- One server is for one agency, and every supervisor serves all of its hotels.
- Supervisors set and reset the passwords of cleaners and hotels, and the admin those of supervisors, so they could log in as them.
- Nothing is ever deleted. An account can be disabled.
- A visit never changes. To send another cleaner, schedule another visit. Scheduling the same room, day, round and cleaner again returns the first.
- A room's new type applies to visits that are scheduled afterward.
- A visit takes up to 50 pictures, at any time. Each shows when it was uploaded.
- A visit remembers up to 1,000 files that were retries by their looks alone. A further one gets 409, and isn't remembered.
- Pictures that are waiting or rejected are searched too.
- A flag lists its ten closest matches, with identical files first, and counts the rest.
- A flag shows its cleaner the listed pictures, even from another cleaner or hotel, but not who sent them. A hotel is never told of a flag.
- Only a flagged picture takes a verdict. Repeating its finding changes nothing, and contradicting it gets 409. After a mistaken rejection, the cleaner sends a new picture.
- A verdict adjusts the baseline by its closest pair. It doesn't if that's the same file, or if it clears a pair within 4 bits, since every threshold flags those.
- A new threshold doesn't reopen earlier pictures.
- A hotel gets each file exactly as it was sent, with any metadata.
