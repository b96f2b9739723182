# Reviews

## 2027-01-08, at 18d24ef
One small bug was found, and no wrong status, lost picture or panic.

### Bug: a former cleaner can stop a visit's cleaner from sending pictures
**Input.** Ann sends a picture for her visit, which is then handed to Bob. He sends a 3 MiB JPEG, and gets 201. Ann opens 52 connections, and starts `POST /visits/:id/photos` on each, with her token and any grid. The `Content-Length` is 20,971,520 on 51 of them, and 4,194,304 on the last. On each she sends a JPEG's first 2,000 bytes, and then one byte every 30 seconds. Bob now sends a new 3 MiB picture, and his first one again.

**Right answer.** 201 and 200. The ticket says that the new cleaner sends the visit's pictures from then on, and README.md says that a retry is never refused to the visit's cleaner. Someone who has lost a visit shouldn't be able to shut it.

**What it did.** Both got 503 `unavailable` at every try, for the three minutes that this was kept up. Bob's other visits worked. If Ann had sent no picture before the handover, her connections had no effect. It takes a deliberate act, nothing is lost, and it ended within a minute of disabling Ann.

### For the owner to decide
README.md or NOTES.md allows each of these, and each was seen.
1. **A copy that's found later can't be rejected.** A trace showed an accepted picture to be 1 bit from another visit's. `reused` got 409 `not_flagged`, so it stays accepted for its hotel.
2. **A retake's evidence can leave out the picture that it copies.** C was flagged for being 15 bits from X. Its retake D was 1 bit from another visit's picture Y, which is 17 bits from C. D waited, but its evidence listed only X, so a supervisor who doesn't trace D would clear a copy.
3. **A cleaner can get other people's pictures by making up a grid.** Ann sent a grid near some pictures of a hotel where she had never worked. The flag gave her their files, rooms and days. Likewise, she got 404 for Bob's picture of a visit that she had lost, but downloaded it after sending her own old picture for another visit. Files come with any metadata.
4. **Cheap copies pass.** An old file with one more byte and an unrelated grid was accepted. So was a copy 1 bit from an old picture, as the retake of one that was 17 bits from it. In 20 synthetic rooms, cropping 0.8% from each edge moved the fingerprint by 9 to 27 bits, and 11 were past the starting threshold. Cropping 2.3% moved it by 26 to 61, and 17 were past even a trace's reach.
5. **A visit that's full stays full after a handover.** Ann sent 50 pictures, and Bob's first got 409 `too_many_photos`.
6. **A picture can prove a cleaning that hasn't happened.** One for a visit in 2030 was accepted.
7. **A `reused` verdict can lower the threshold.** One at 16 bits raised it to 18. The 100th that followed, all at 0 bits, pushed it out of the latest 100, and the threshold fell to 16.

### What else was tried, on the built server
- 10,000 random steps against a model written separately in Python: uploads in every pose and at the threshold's edges, retries, retakes, verdicts, handovers, traces, paged lists, who may see what, and 61 kills. Every answer agreed, with thresholds from 4 to 25.
- The same file 16 times at once, for one visit and for 16. Two handovers into one slot at once. A handover or a disabled account in the middle of an upload. Kills during uploads, and reused idempotency keys.
- 50 pictures of 20 MiB in one visit and their retries, a byte too many, a body cut short, an upload that took 170 s, and a slow download. Among 10,000 pictures, 2,000 of them blank, an upload took 15 ms and a whole trace 0.2 s.
- Odd names, room numbers, days, rounds and cursors, and a supervisor acting on a peer or the admin. A room number can't have a slash, as in `1/2`.
- Handing over every visit in the three sets of old data, README.md's example, and a second server on the same data, which is refused.
- Damage by hand. A picture's file that's cut, altered or missing gets 503 and is never sent, but its retry still gets 200. A journal that's cut after a clean stop is refused. One that's cut after a kill opens without the rest, and logs a torn end.

## 2027-01-08, second review, at 031a888
The code is the same as above, so that bug is still open. This review looked elsewhere, and found one more bug, and no lost picture or panic.

### Bug: an admin's access can never be ended
**Input.** Start the server with `ADMIN_NAME=boss`. Someone who has that password, such as a manager who has left, changes it by `POST /password`. The owner restarts with `ADMIN_NAME=owner`, which adds a second admin, and logs in. She sends `PUT /accounts/:id/disabled` with `{"disabled": true}` for boss, and then `PUT /accounts/:id/password`.

**Right answer.** Whoever runs the server has some way to shut boss out. NOTES.md says that an account can be disabled, and makes no exception. It's fair to refuse a supervisor or a peer, but not everyone, since this account sees every hotel's pictures and gives final verdicts.

**What it did.** Both got 403 `outranked`, as they do from a supervisor. Boss can't disable that account either. Restarting with `ADMIN_NAME=boss` and the owner's `ADMIN_PASSWORD` doesn't reset the password. Afterward boss logged in, downloaded a picture, rejected it, and disabled a supervisor.

### For the owner to decide
Each of these was seen. They're numbered on from the list above.

8. **A thin border hides a copy, even with an honest grid.** README.md warns only of cropping. On two real photographs (150 by 103 pixels, and not of rooms), a black border of 1% on each edge moved the fingerprint by 19 and 26 bits, and both copies were accepted. With 2%, or bars of 5% above and below as in a screenshot, it moved by 40 to 64, and a trace found nothing. Darkening one by 50 gray levels, which clips its shadows, moved it by 17, and it was accepted too. JPEG quality 30 and half size moved them by 4 at most, and were flagged.
9. **One visit can halve a room type's threshold, for every cleaner.** In a type with one picture, Ann sent 20 made-up grids 17 bits from it, and then 3 at 12 bits, all for one visit. Each was accepted and gave a sample, so the threshold fell from 16 to 8 with no flag for a supervisor to see. Bob's copy at 9 bits was then accepted.
10. **After a backup is restored, a hotel can miss pictures without warning.** Astor's serials had reached 4, and the data was put back to a copy that had only 1. The next three pictures got 2, 3 and 4 again, and `after=4` gave an empty list. README.md advises a backup before upgrading, but doesn't say that hotels have to fetch again after a restore.
11. **A look-alike that the first release (3c952b5) answered is no retry now.** That release kept no record of them, so rule 2 and the note on look-alikes can't hold for its data. Of 47 such files that were sent again, all got 201, and 17 of them waited for review. Data from every later release was right.

### What else was tried, on the built server
- **Upgrades.** Four earlier releases were built, and each added 500 random steps to the same data before the next opened it. Three other runs skipped some releases. Apart from item 11, every file, status, serial, piece of evidence and retry was kept, and every picture's trace agreed with comparing all of them in Python.
- **Many callers and kills.** Eight uploaders, three supervisors giving opposite verdicts, handovers and a polling hotel all ran at once, through 41 kills. All 4,296 acknowledged pictures were kept, no verdict changed, no two near copies both passed as fresh, and the hotel got each of its 3,616 once.
- **No room left.** With writes refused by a limit on file size, or memory full, uploads got 507 and retries still got 200. Nothing acknowledged was lost in the first case, and both restarted after a kill.
- **Size.** Among 80,000 blank pictures, another took 0.4 s, and a grid that's nearly blank but differs in each pose took 1.7 s. With 96,000, a start took 1.5 s, the queue paged out whole, and 12 traces at once took under 2 s. Retries of 20 MiB, eight at once to a full visit, all got 200.
- **HTTP.** Real JPEG, PNG and WebP files of several kinds, bodies that were chunked, gzipped, partial, empty or sent a byte at a time, `Expect`, a doubled grid, one idempotency key for files a bit apart, and ranges and `HEAD` from strangers. Odd account names and passwords, and ids of 30,000 bytes. A file that's only a JPEG's first three bytes is accepted.
- **The data's folder** copied, reached by a link, and started without its pictures or without its journal. Putting them back lost nothing.
- **Cursors.** A trace's `from` gives an empty page, and not the first as NOTES.md says, if it's kept while `within` is lowered past it, or is edited to name an unrelated picture. That isn't counted as a bug, since it only goes on from the place that it names.
