// What holds of the photo that each file was answered with.
part of state

fn keep_answer_rules(before: State, after: State, edit tx: Tx) {
  kept = tx.keeps_rule(
    "no legacy answer is added, changed or removed",
    after.legacy_answers.all_changes(before.legacy_answers, (_, _, _) => false),
  )
  proved require kept

  if not tx.skips_proof {
    proved require after.remembers_answers_of(before)
    proved require after.keeps_files_sent_since(before)
  }
}

// Whether the photo `id` has been the answer when this file was sent for this visit.
pub spec fn State.has_answered(self, visit_id: Text, sha256: Text, id: Text) -> Bool {
  @photos.row(id) is some(photo)
    and photo.visit_id == visit_id
    and (photo.file.sha256 == sha256 or @legacy_answers.row((visit_id, sha256)) == id)
}

// The same, for whichever visit the photo `id` belongs to.
pub spec fn State.is_same_file(self, sha256: Text, id: Text) -> Bool {
  @photos.row(id) is some(photo) and @has_answered(photo.visit_id, sha256, id)
}

// Whether no visit has been sent this file.
pub spec fn State.is_new_file(self, sha256: Text) -> Bool {
  every id: Text { not @is_same_file(sha256, id) }
}

spec fn State.remembers_answers_of(self, before: State) -> Bool {
  every visit_id: Text {
    every sha256: Text {
      every id: Text {
        if before.has_answered(visit_id, sha256, id) { @has_answered(visit_id, sha256, id) }
      }
    }
  }
}

// Whether each file that's newly answered is kept as a photo of its own, which isn't rejected.
spec fn State.keeps_files_sent_since(self, before: State) -> Bool {
  every visit_id: Text {
    every sha256: Text {
      every id: Text {
        if @has_answered(visit_id, sha256, id)
            and not before.has_answered(visit_id, sha256, id)
            and before.legacy_answers.row((visit_id, sha256)) != id {
          @photos.row(id) is some(own) and own.file.sha256 == sha256 and own.status() != :rejected
        }
      }
    }
  }
}
