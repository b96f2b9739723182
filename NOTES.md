# Notes

## Open questions
- **Should a retake share the fate of the picture that it looks like?** Here a different file within the threshold of its visit's picture is a retry, since a phone may recompress before it resends. It isn't kept, and the reply's `sha256` is the first file's. So a better shot can't replace a blurred or damaged one. And a retake that's sent while the first is waiting is answered `rejected` if that one is rejected, though no supervisor saw it, so the cleaner has to send a new file. The alternative is to keep and review retakes, which would flag some true retries.
- **Is a new file that looks like its visit's rejected picture a retry?** Here it isn't, and it waits for a review of its own. As a retry, it would be rejected for its looks alone.
- **How should a hotel learn of a late picture?** Its list is in order of the visits' days, so a hotel that only asks `since` its latest day misses an earlier day's picture that's cleared or sent afterward. One that keeps asking for earlier days can see a picture appear after its `uploaded_at`, and guess that it was held. Listing and dating a hotel's pictures by when they were accepted would end both.

## Rules that must always hold
1. The index finds exactly the matches that comparing every fingerprint would find.
2. Sending my picture again for the same visit never gets me flagged. Once a file has been answered for a visit, it's a retry whenever it's sent for that visit again.
3. No picture is rejected for looking like another. Only a supervisor's verdict rejects one.
4. If my picture is flagged, I can see why, and that evidence never changes.
5. A picture that's unusually close to another visit's, or to a rejected one, waits for a supervisor.
6. A hotel gets the accepted pictures of its own rooms, and no others.
7. A picture or a verdict that the service has acknowledged is never lost.
8. A room type with no `separate` verdict never has a threshold below 8.

## Other rules
- One server is for one agency, and every supervisor serves all of its hotels.
- Supervisors set and reset the passwords of cleaners and hotels, and the admin those of supervisors, so they could log in as them.
- Nothing is ever deleted. An account can be disabled.
- A visit never changes. To send another cleaner, schedule another visit. Scheduling the same room, day, round and cleaner again returns the first.
- A room's new type applies to visits that are scheduled afterward.
- A visit takes up to 50 pictures, at any time. Each shows when it was uploaded.
- A visit remembers up to 1,000 files that were retries by their looks alone. A further one gets 409, and isn't remembered. Only their hashes are kept, so an altered copy of one is compared with the kept pictures alone.
- Pictures that are waiting or rejected are searched too.
- A flag lists its ten closest matches, with identical files first, and counts the rest.
- A flag shows its cleaner the listed pictures, even from another cleaner or hotel, but not who sent them. A hotel is never told of a flag.
- Only a flagged picture takes a verdict. Repeating its finding changes nothing, and contradicting it gets 409. After a mistaken rejection, the cleaner sends a new picture.
- A verdict moves the threshold by its closest pair. That pair doesn't count if it's the same file, or if it's cleared and within 4 bits, since every threshold flags those.
- A new threshold doesn't reopen earlier pictures.
- A hotel gets each file exactly as it was sent, with any metadata.
