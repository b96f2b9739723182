# Notes

## Open questions
- **Should a retake escape review when it's also close to another visit's picture?** Here it does, as the owner asked. But retakes can be chained: a cleaner can send a fresh picture, and then files that each move up to a threshold's worth of bits toward an old picture, until an altered copy of it is accepted. Only the very same file is still caught. The alternative is to measure a retake from the first picture of its chain, which would flag more honest shots.

## Rules that must always hold
1. The index finds exactly the matches that comparing every fingerprint would find.
2. A retry or a retake is never flagged. Once a file has been answered for a visit, it's a retry whenever it's sent for that visit again.
3. No picture is rejected for looking like another. Only a supervisor's verdict rejects one, and a newly sent file is called rejected only if a supervisor rejected that very file.
4. If my picture is flagged, I can see why, and that evidence never changes.
5. A picture that's unusually close to another visit's, or to a rejected one, waits for a supervisor, unless it's a retake.
6. A hotel gets the accepted pictures of its own rooms, and no others.
7. A picture or a verdict that the service has acknowledged is never lost.
8. A room type with no `separate` verdict never has a threshold below 8.
9. A hotel that always asks after the highest serial it has gets each of its accepted pictures exactly once, and no others.

## Other rules
- One server is for one agency, and every supervisor serves all of its hotels.
- Supervisors set and reset the passwords of cleaners and hotels, and the admin those of supervisors, so they could log in as them.
- Nothing is ever deleted. An account can be disabled.
- A visit never changes. To send another cleaner, schedule another visit. Scheduling the same room, day, round and cleaner again returns the first.
- A room's new type applies to visits that are scheduled afterward.
- A visit takes up to 50 pictures, counting retakes, at any time. Each shows when it was uploaded.
- A file that an earlier release answered as a look-alike still gets that photo, with its status, and counts as sent. Only its hash was kept, so an altered copy of one is compared with the kept pictures alone.
- A retake that waits keeps its `evidence` link for good. That shows the flagged picture's status and verdict, so the retake's own `verdict` is in its details. A retake of a picture that's already cleared has no link.
- Pictures that are waiting or rejected are searched too.
- A flag lists its ten closest matches, with identical files first, and counts the rest.
- A flag shows its cleaner the listed pictures, even from another cleaner or hotel, but not who sent them. A hotel is never told of a flag or a retake.
- Only a picture that has had to wait takes a verdict. Repeating its finding changes nothing, and contradicting it gets 409. After a mistaken rejection, the cleaner sends a new picture.
- A verdict moves the threshold by its closest pair. That pair doesn't count if it's the same file, or if it's cleared and within 4 bits, since every threshold flags those.
- A new threshold doesn't reopen earlier pictures.
- A hotel gets each file exactly as it was sent, with any metadata.
