// The routes for a flag's evidence.
import server/http { Request, SignedIn }
import server/verbs { Verbs }
import ./access
import ./photo_views { evidence_view, EvidenceView }
import ./photos
import ./state { database }

pub fn add_routes(edit router: http.Router<Text>) {
  router.read("GET /photos/:id/evidence", show_evidence)
  router.stream("GET /photos/:id/evidence/:earlier", download_match)
}

fn show_evidence(caller: SignedIn<Text>, request: Request, id: Str) -> EvidenceView {
  database.read(request, state => {
    evidence_view(state, id, access.flag(state, access.viewer_for(state, caller), id))
  })
}

fn download_match(
  caller: SignedIn<Text>,
  edit out: http.Stream,
  id: Str,
  earlier: Str,
  request: Request,
) {
  photo = database.read(request, state => {
    access.matched_photo(state, access.viewer_for(state, caller), id, earlier)
  })

  photos.send_picture(request, earlier, photo, edit out)
}
