// The routes that list photos by visit or by status, and that show one's details.
import time { Date }
import server/http { Request, SignedIn }
import server/verbs { Verbs }
import ./access { Viewer }
import ./paging { listing, Listing, PageSize, Paging }
import ./photo { Status }
import ./photo_views { is_fit_to_list, photo_view, PhotoView, view_if_seen }
import ./state { database, State }

pub fn add_routes(edit router: http.Router<Text>) {
  router.read("GET /visits/:id/photos", list_for_visit)
  router.read("GET /photos", list)
  router.read("GET /photos/:id", show)
}

fn list_for_visit(
  caller: SignedIn<Text>,
  request: Request,
  id: Str,
  paging: Paging,
) -> Listing<PhotoView> {
  database.read(
    request,
    state => page_of_visit(state, access.viewer_for(state, caller), id, paging),
  )
}

fn page_of_visit(state: State, viewer: Viewer, id: Str, paging: Paging) -> Listing<PhotoView> {
  claim if succeeds {
    every item in result.items { is_fit_to_list(state, viewer, item) }
  }

  // Whether it's refused depends on the visit, and not on its photos.
  claim succeeds
    == (state.visits.row(id) is some(visit)
      and (viewer == :supervisor
        or viewer == :cleaner(visit.cleaner)
        or viewer == :hotel(visit.hotel)))

  _ = access.visit(state, viewer, id)
  photos = state.photos.all_with_key(it => it.visit, id)
  listing(
    photos.page(paging.from, paging.limit, (key, photo) => view_if_seen(state, viewer, key, photo))
  )
}

data Wanted is http.Query {
  status: Status = :accepted,
  since: Date?,
  from: Text = "",
  limit: PageSize = 50,
}

fn list(caller: SignedIn<Text>, request: Request, wanted: Wanted) -> Listing<PhotoView> {
  database.read(request, state => page_of_wanted(state, access.viewer_for(state, caller), wanted))
}

// Lists the viewer's photos in order of their visits' days. A cleaner's are those that they sent.
fn page_of_wanted(state: State, viewer: Viewer, wanted: Wanted) -> Listing<PhotoView> {
  claim every item in result.items { is_fit_to_list(state, viewer, item) }
  claim if viewer is :cleaner(cleaner) {
    every item in result.items {
      state.photos.row(item.id) is some(photo) and photo.sender() == cleaner
    }
  }

  (audience, status) = (viewer.audience(), wanted.status.name)
  var photos = state.photos.all_by(it => it.audience).under((audience, status))
  if wanted.since is some(day) { photos = photos.from((audience, status, day)) }
  listing(photos.page(wanted.from, wanted.limit, (id, photo) => {
    if viewer.has_in_own_list(photo) { view_if_seen(state, viewer, id, photo) } else { none }
  }))
}

fn show(caller: SignedIn<Text>, request: Request, id: Str) -> PhotoView {
  database.read(request, state => {
    viewer = access.viewer_for(state, caller)
    photo_view(viewer, id, access.photo(state, viewer, id))
  })
}
