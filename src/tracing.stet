// The route that lets a supervisor look for a picture's original, or its copies.
import error
import server/http { Request, Staff }
import server/verbs { Verbs }
import ./access
import ./distance_index { max_radius, Radius }
import ./matching { closeness, compare, is_closer, is_true_comparison, Probe, resembles }
import ./paging { Listing, PageSize, Paging, WholeNumber }
import ./photo { Match, Photo }
import ./photo_views { similar_view, SimilarView }
import ./pose { PosedPrints }
import ./state { database, State }

pub fn add_routes(edit router: http.Router<Text>) {
  // Each page is a whole search, so it may take as long as an upload.
  router.with(http.Options { cpu: 5s }, group => group.read("GET /photos/:id/similar", list))
}

data Wanted is http.Query { within: WholeNumber = "{max_radius}" }

fn Wanted.radius(self) -> Radius? { Radius.of(try @within.to_int()) }

fn list(
  caller: Staff<Text>,
  request: Request,
  id: Str,
  wanted: Wanted,
  paging: Paging,
) -> Listing<SimilarView> {
  radius = error.check_field("within", wanted.radius(), "must be 0 to 31")
  database.read(request, state => {
    _ = access.photo_to_trace(state, caller.role, id)

    // A cursor is the traced photo's id and the last one listed. As in other lists, anything else
    // gives the first page.
    last_id = paging.from.strip_prefix("{id}.")
    after = if last_id is some(last) and state.photos.has(last) { some(copy last) } else { none }
    page = page_of_similar(state, probe_for(state, id), radius, after, paging.limit)
    Listing {
      items: page.items.map(found => similar_view(state, id, found)),
      next: page.next.map(last => "{id}.{last}"),
    }
  })
}

fn probe_for(state: State, id: Str) -> Probe {
  claim state.photos.row(id) is some(photo)
    and result.visit_id == photo.visit_id
    and result.sha256 == photo.file.sha256
  claim state.grids.row(id) is some(saved) and result.poses == PosedPrints(saved)

  Photo { visit_id, file, .. } = state.photo(id)
  Probe { visit_id, sha256: file.sha256, poses: PosedPrints(state.grid(id)) }
}

// Whether the photo `id` is another visit's, and is the same file or close enough in some pose.
spec fn is_similar(state: State, traced: Probe, radius: Int, id: Text) -> Bool {
  state.photos.row(id) is some(other)
    and other.visit_id != traced.visit_id
    and resembles(state, traced, radius, id)
}

// Whether the photo `id` belongs after `last`. Ids are in order of time.
spec fn follows(state: State, traced: Probe, last: Text?, id: Text) -> Bool {
  before = last else return true
  is_closer(state, traced, before, id) or (not is_closer(state, traced, id, before) and before < id)
}

// Lists the similar photos that come after the photo `after`, and gives the last one's id if there
// are more. Two photos never change places, so one that arrives between pages disturbs no other.
fn page_of_similar(
  state: State,
  traced: Probe,
  radius: Radius,
  after: Text?,
  limit: PageSize,
) -> Listing<Match> {
  claim every found in result.items {
    is_similar(state, traced, radius, found.photo_id)
      and is_true_comparison(state, traced, found)
      and follows(state, traced, after, found.photo_id)
  }

  claim every at in 1..result.items.size {
    follows(state, traced, result.items[at - 1].photo_id, result.items[at].photo_id)
  }

  claim result.items.size <= limit
  claim if result.next is some(last) {
    result.items.size == limit and result.items[limit - 1].photo_id == last
  }

  // Whatever this page leaves out belongs on an earlier one or a later one.
  claim every id: Text {
    if is_similar(state, traced, radius, id)
        and follows(state, traced, after, id)
        and not any found in result.items { found.photo_id == id } {
      result.next is not none and follows(state, traced, result.next, id)
    }
  }

  rest = similar_after(state, traced, radius, after)
  next = if rest.size > limit { some(copy rest[limit - 1].photo_id) } else { none }
  Listing { items: rest.first_items(limit), next }
}

fn similar_after(state: State, traced: Probe, radius: Radius, after: Text?) -> List<Match> {
  claim every found in result {
    is_similar(state, traced, radius, found.photo_id)
      and is_true_comparison(state, traced, found)
      and follows(state, traced, after, found.photo_id)
  }

  claim every id: Text {
    if is_similar(state, traced, radius, id) and follows(state, traced, after, id) {
      any found in result { found.photo_id == id }
    }
  }

  claim every i in 0..result.size {
    every j in i + 1..result.size {
      follows(state, traced, result[i].photo_id, result[j].photo_id)
    }
  }

  last_listed = after.map(id => compare(state, traced, id))
  rest = matching.search(state, traced, radius, :other_visits)
    .filter(found => last_listed is not some(last) or closeness(last) < closeness(found))

  prove rest.all_distinct(found => found.photo_id)
  sorted = rest.sorted_by(closeness)
  prove sorted.all_distinct(found => found.photo_id)
  sorted
}
