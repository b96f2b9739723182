// The routes that send a picture's file.
import server/attachments
import server/http { Request, SignedIn }
import server/verbs { Verbs }
import ./access
import ./photo { Photo }
import ./state { database }

pub fn add_routes(edit router: http.Router<Text>) {
  router.stream("GET /photos/:id/picture", download)
  router.stream("GET /photos/:id/evidence/:earlier", download_match)
}

fn download(caller: SignedIn<Text>, edit out: http.Stream, id: Str, request: Request) {
  photo = database.read(request, state => access.photo(state, access.viewer_for(state, caller), id))
  send_picture(request, id, photo, edit out)
}

fn download_match(
  caller: SignedIn<Text>,
  edit out: http.Stream,
  id: Str,
  earlier: Str,
  request: Request,
) {
  photo = database.read(request, state => {
    access.matched_photo(state, access.viewer_for(state, caller), id, earlier)
  })

  send_picture(request, earlier, photo, edit out)
}

fn send_picture(request: Request, id: Str, photo: Photo, edit out: http.Stream) {
  name = "{photo.visit.day}-{id}.{photo.media_type.trim_prefix("image/")}"
  attachments.send(request, database.upload_folder(), photo.file, photo.media_type, name, edit out)
}
