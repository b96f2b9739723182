// The route that takes a cleaner's picture. intake.stet decides what becomes of it.
import error
import server/attachments
import server/http { Request, Response, SignedIn }
import server/rules
import server/saved_state { Tx }
import server/verbs { Verbs }
import ./access { Viewer }
import ./fingerprint { Grid, grid_from_hex }
import ./intake
import ./photo_views { photo_view }
import ./pose { PosedPrints }
import ./screening { Upload }
import ./state { database, State }

const max_picture_bytes = 20 << 20

pub fn add_routes(edit router: http.Router<Text>) {
  // A search takes about 6 µs for each match. The usual CPU limit would refuse a picture for
  // looking like 40,000 others.
  router.with(http.Options { max_body: max_picture_bytes, stream_body: true, cpu: 5s }, group => {
    group.write_stream("POST /visits/:id/photos", upload)
  })
}

data GridHeader is http.Header { gray_grid: Text }

fn upload(
  caller: SignedIn<Text>,
  edit out: http.Stream,
  id: Str,
  request: Request,
  sent: GridHeader,
) {
  grid = grid_from_hex(sent.gray_grid) else fail error.bad_request(
    "gray-grid must be 32 by 32 gray values, as 2048 hex digits",
    code: "bad_grid",
  )
  poses = PosedPrints(grid)
  attachments.receive_only(
    [:jpeg, :png, :webp],
    request,
    rules.caller(caller),
    database.upload_folder(),
    max_picture_bytes,
    edit out,
    database,
    (state, tx) => authorize(state, tx, id),
    (state, tx, file, file_type) => save(edit state, edit tx, id, file, file_type, grid, poses),
  )
}

// Refuses a stranger before the file is read, and otherwise returns the file's owner.
fn authorize(state: State, tx: Tx, visit_id: Str) -> Text {
  _ = access.visit_to_photograph(state, tx, visit_id)
  file_owner(visit_id, tx.user_id)
}

// The store allows each owner 1 GiB of files, and as much in unfinished uploads. So an owner is one
// cleaner at one visit: a full visit's 50 pictures of 20 MiB fit, and a former cleaner's unfinished
// uploads can't hold up whoever has the visit now.
fn file_owner(visit_id: Str, cleaner_id: Str) -> Text { "{visit_id}/{cleaner_id}" }

// This runs once the whole file has arrived, by when the visit may have been handed over.
fn save(
  edit state: State,
  edit tx: Tx,
  visit_id: Str,
  file: attachments.File,
  file_type: attachments.FileType,
  grid: Grid,
  poses: PosedPrints,
) -> Response {
  proved require poses == PosedPrints(grid)

  visit = access.visit_to_photograph(state, tx, visit_id)
  arrived = Upload { visit_id, visit, file, media_type: file_type.media_type, grid, poses }
  access.check_upload(state, tx, arrived)
  viewer = Viewer.cleaner(tx.user_id)
  match intake.submit(edit state, edit tx, arrived) {
    :added(new) => http.json_of(201, photo_view(viewer, new, state.photo(new)))
    :retry(first) => http.json_of(200, photo_view(viewer, first, state.photo(first)))
  }
}
