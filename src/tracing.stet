// The route that lets a supervisor look for a picture's original, or its copies.
import error
import server/http { Request, Staff }
import server/verbs { Verbs }
import ./access
import ./distance_index { max_radius, Radius }
import ./paging { Listing, PageSize, Paging, WholeNumber }
import ./photo { Match, Photo }
import ./photo_views { similar_view, SimilarView }
import ./pose { PosedPrints }
import ./screening { all_matches, closeness, compare, Upload }
import ./state { database, State }

pub fn add_routes(edit router: http.Router<Text>) {
  // Each page is a whole search, so it may take as long as an upload.
  router.with(http.Options { cpu: 5s }, group => group.read("GET /photos/:id/similar", list))
}

data Wanted is http.Query { within: WholeNumber = "{max_radius}" }

fn Wanted.radius(self) -> Radius? { Radius.of(try @within.to_int()) }

fn list(
  caller: Staff<Text>,
  request: Request,
  id: Str,
  wanted: Wanted,
  paging: Paging,
) -> Listing<SimilarView> {
  radius = error.check_field("within", wanted.radius(), "must be 0 to 31")
  database.read(request, state => {
    _ = access.photo_to_trace(state, caller.role, id)

    // A cursor is the traced photo's id and the last one listed. As in other lists, anything else
    // gives the first page.
    last_id = paging.from.strip_prefix("{id}.")
    after = if last_id is some(last) and state.photos.has(last) { some(copy last) } else { none }
    page = page_of_similar(state, as_upload(state, id), radius, after, paging.limit)
    Listing {
      items: page.items.map(found => similar_view(state, id, found)),
      next: page.next.map(last => "{id}.{last}"),
    }
  })
}

// A trace compares a photo with the others as if it were arriving now.
fn as_upload(state: State, id: Str) -> Upload {
  Photo { visit_id, visit, file, media_type, .. } = state.photo(id)
  grid = state.grid(id)
  Upload { visit_id, visit, file, media_type, grid, poses: PosedPrints(grid) }
}

// Lists the similar photos that come after the photo `after`, and gives the last one's id if there
// are more. Two photos never change places, so one that arrives between pages disturbs no other.
fn page_of_similar(
  state: State,
  traced: Upload,
  radius: Radius,
  after: Text?,
  limit: PageSize,
) -> Listing<Match> {
  own_photos = state.photos.all_with_key(it => it.visit, traced.visit_id).keys()
  last_listed = after.map(id => compare(state, traced, id))
  rest = all_matches(state, traced, radius)
    .filter(found => not own_photos.has(found.photo_id))
    .filter(found => last_listed is not some(last) or closeness(last) < closeness(found))
    .sorted_by(closeness)

  next = if rest.size > limit { some(copy rest[limit - 1].photo_id) } else { none }
  Listing { items: rest.first_items(limit), next }
}
