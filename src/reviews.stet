// The routes for a flag's evidence and its verdict.
import error
import json { Json }
import server/http { Request, Response, SignedIn, Staff }
import server/saved_state { Tx }
import server/verbs { Verbs }
import ./access
import ./learning
import ./photo { Finding, Note, Verdict }
import ./photo_views { evidence_view, EvidenceView, photo_view }
import ./serials
import ./state { database, State, supervisor_role }

pub fn add_routes(edit router: http.Router<Text>) {
  router.read("GET /photos/:id/evidence", show_evidence)
  router.write("PUT /photos/:id/verdict", put_verdict)
}

fn show_evidence(caller: SignedIn<Text>, request: Request, id: Str) -> EvidenceView {
  database.read(request, state => {
    viewer = access.viewer_for(state, caller)
    evidence_view(state, viewer, id, access.flag(state, viewer, id))
  })
}

data NewVerdict is Json { finding: Finding, note: Note = "" }

fn put_verdict(caller: Staff<Text>, request: Request, id: Str, new: NewVerdict) -> Response {
  database.write(request, caller, (state, tx) => {
    judge(edit state, tx, id, new)
    http.json_of(200, photo_view(:supervisor, id, state.photo(id)))
  })
}

// A verdict is final. Repeating its finding changes nothing, and contradicting it fails.
fn judge(edit state: State, tx: Tx, id: Str, new: NewVerdict) {
  claim succeeds
    == (tx.role >= supervisor_role
      and (old state).photos.row(id) is some(sent)
      and (sent.status() == :under_review or sent.verdict()?.finding == new.finding))
  claim if succeeds {
    state.photos.differs_only_at((old state).photos, id)
      and state.photos.row(id) is some(judged)
      and judged.status() == if new.finding == :reused { :rejected } else { :accepted }
  }

  claim if (old state).photos.row(id)?.retake is not none {
    identical(state.calibrations, (old state).calibrations)
  }

  claim state.samples_only_new_visits_since(old state)

  photo = access.photo_to_judge(state, tx, id)
  if not photo.was_held() {
    fail error.conflict("this picture wasn't flagged", code: "not_flagged")
  }

  if photo.verdict() is some(first) {
    if first.finding == new.finding { return }
    fail error.conflict("this picture already has the opposite verdict", code: "already_judged")
  }

  verdict = Verdict {
    finding: new.finding,
    note: new.note,
    supervisor: tx.user_id,
    given_at: tx.now,
  }

  state.photos.put(id, photo.with_verdict(verdict))
  serials.number_if_accepted(edit state, id)
  if photo.flag is some(flag) {
    learning.learn_from_verdict(edit state, id, flag, new.finding)
  }
}
