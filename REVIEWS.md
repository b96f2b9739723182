# Reviews

## 2027-01-08, at 18d24ef
One small bug was found, and no wrong status, lost picture or panic.

### Bug: a former cleaner can stop a visit's cleaner from sending pictures
**Input.** Ann sends a picture for her visit, which is then handed to Bob. He sends a 3 MiB JPEG, and gets 201. Ann opens 52 connections, and starts `POST /visits/:id/photos` on each, with her token and any grid. The `Content-Length` is 20,971,520 on 51 of them, and 4,194,304 on the last. On each she sends a JPEG's first 2,000 bytes, and then one byte every 30 seconds. Bob now sends a new 3 MiB picture, and his first one again.

**Right answer.** 201 and 200. The ticket says that the new cleaner sends the visit's pictures from then on, and README.md says that a retry is never refused to the visit's cleaner. Someone who has lost a visit shouldn't be able to shut it.

**What it did.** Both got 503 `unavailable` at every try, for the three minutes that this was kept up. Bob's other visits worked. If Ann had sent no picture before the handover, her connections had no effect. It takes a deliberate act, nothing is lost, and it ended within a minute of disabling Ann.

### For the owner to decide
README.md or NOTES.md allows each of these, and each was seen.
1. **A copy that's found later can't be rejected.** A trace showed an accepted picture to be 1 bit from another visit's. `reused` got 409 `not_flagged`, so it stays accepted for its hotel.
2. **A retake's evidence can leave out the picture that it copies.** C was flagged for being 15 bits from X. Its retake D was 1 bit from another visit's picture Y, which is 17 bits from C. D waited, but its evidence listed only X, so a supervisor who doesn't trace D would clear a copy.
3. **A cleaner can get other people's pictures by making up a grid.** Ann sent a grid near some pictures of a hotel where she had never worked. The flag gave her their files, rooms and days. Likewise, she got 404 for Bob's picture of a visit that she had lost, but downloaded it after sending her own old picture for another visit. Files come with any metadata.
4. **Cheap copies pass.** An old file with one more byte and an unrelated grid was accepted. So was a copy 1 bit from an old picture, as the retake of one that was 17 bits from it. In 20 synthetic rooms, cropping 0.8% from each edge moved the fingerprint by 9 to 27 bits, and 11 were past the starting threshold. Cropping 2.3% moved it by 26 to 61, and 17 were past even a trace's reach.
5. **A visit that's full stays full after a handover.** Ann sent 50 pictures, and Bob's first got 409 `too_many_photos`.
6. **A picture can prove a cleaning that hasn't happened.** One for a visit in 2030 was accepted.
7. **A `reused` verdict can lower the threshold.** One at 16 bits raised it to 18. The 100th that followed, all at 0 bits, pushed it out of the latest 100, and the threshold fell to 16.

### What else was tried, on the built server
- 10,000 random steps against a model written separately in Python: uploads in every pose and at the threshold's edges, retries, retakes, verdicts, handovers, traces, paged lists, who may see what, and 61 kills. Every answer agreed, with thresholds from 4 to 25.
- The same file 16 times at once, for one visit and for 16. Two handovers into one slot at once. A handover or a disabled account in the middle of an upload. Kills during uploads, and reused idempotency keys.
- 50 pictures of 20 MiB in one visit and their retries, a byte too many, a body cut short, an upload that took 170 s, and a slow download. Among 10,000 pictures, 2,000 of them blank, an upload took 15 ms and a whole trace 0.2 s.
- Odd names, room numbers, days, rounds and cursors, and a supervisor acting on a peer or the admin. A room number can't have a slash, as in `1/2`.
- Handing over every visit in the three sets of old data, README.md's example, and a second server on the same data, which is refused.
- Damage by hand. A picture's file that's cut, altered or missing gets 503 and is never sent, but its retry still gets 200. A journal that's cut after a clean stop is refused. One that's cut after a kill opens without the rest, and logs a torn end.
