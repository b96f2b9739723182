// What holds of a photo, from when it's added to its verdict.
part of state

fn keep_photo_rules(before: State, after: State, edit tx: Tx) {
  var kept = tx.keeps_rule(
    "only a visit's cleaner sends its pictures",
    after.photos.all_changes(before.photos, (_, was, now) => match (was, now) {
      (none, some(new)) => after.visits.get(new.visit_id) is some(visit)
        and visit.cleaner == tx.user_id
        and new.visit == VisitSnapshot(visit)
        and new.sender() == tx.user_id
      else => true
    }),
  )
  proved require kept

  kept = tx.keeps_rule(
    "photos, grids and fingerprints are kept for good",
    after.photos.all_changes(before.photos, (_, _, now) => now is not none)
      and after.grids.all_old_rows(before.grids, _ => false)
      and after.index.prints.all_old_rows(before.index.prints, _ => false),
  )
  proved require kept

  // A proof can't assume this of the photo that a verdict edits, so it's only checked as it runs.
  tx.guard_rule(
    "a photo has a grid and a fingerprint",
    after.photos.all_changes(
      before.photos,
      (id, _, _) => after.grids.has(id) and after.index.prints.has(id),
    ),
  )

  kept = tx.keeps_rule(
    "all that changes in a photo, besides its serial, is one verdict, by a supervisor",
    after.photos.all_changes(before.photos, (_, was, now) => match (was, now) {
      (none, some(new)) => new.verdict() is none
      (some(same), some(numbered)) if Photo { ..numbered, serial: same.serial } == same => true
      (some(waiting), some(judged)) => is_supervisor(tx)
        and waiting.status() == :under_review
        and judged.verdict() is some(verdict)
        and verdict.supervisor == tx.user_id
        and Photo { ..judged, serial: waiting.serial } == waiting.with_verdict(verdict)
      (_, none) => false
    }),
  )
  proved require kept
}
