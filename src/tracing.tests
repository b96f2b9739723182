import codec
import tasks
import server/scenarios { anonymous, Reply }
import ./fixtures { flipped, grid_with, mirrored, print_of }
import ./scenes {
  add_cleaner, add_site, add_visit, Found, found, give_verdict, items_of, jpeg, pages_of, send,
  send_grid, Site, trace_of, with_server,
}

test "a trace lists the same file and then the closest, from every hotel and status"
    with scenarios {
  with_server(() => {
    (astor, savoy) = (add_site("astor"), add_site("savoy"))
    visit = add_visit(astor, 1)
    a = send(astor, visit, "a", print_of(1))
    b_grid = mirrored(grid_with(flipped(print_of(1), 25, first: 100)))
    b = send_grid(astor, add_visit(astor, 2), "b", b_grid)
    c = send(savoy, add_visit(savoy, 3), "c", flipped(print_of(1), 10))
    expect send(astor, visit, "retake", print_of(1)).text_at("retake_of") == a.text_at("id")
    same = send(astor, add_visit(astor, 4), "a", print_of(2))

    page = trace_of(astor.boss, a)
    items = items_of(page)
    expect items[0].photo == same.text_at("id")
    expect items[1..] == [found(c, 10, false, 0), found(b, 25, true, 0)]
    for at, (photo, content, status) in [
      (same, "a", "under_review"),
      (c, "c", "under_review"),
      (b, "b", "accepted"),
    ] {
      expect page.text_at("items.{at}.status") == status
      expect page.text_at("items.{at}.visit") == photo.text_at("visit")
      expect page.json_at("items.{at}.same_file") == "{at == 0}"
      expect astor.boss.get(page.text_at("items.{at}.picture")).bytes() == jpeg(content)
    }

    expect page.text_at("items.2.grid") == codec.hex(b_grid) and page.json_at("next") == "null"
    for (radius, count) in [(31, 3), (25, 3), (24, 2), (0, 1)] {
      expect items_of(trace_of(astor.boss, a, "within={radius}")) == items[..count]
    }

    for client in [astor.cleaner, astor.desk] { expect trace_of(client, a).status() == 403 }
    after = astor.desk.get("/photos/{b.text_at("id")}")
    expect after.text_at("status") == "accepted" and after.int_at("serial") == 2
  })
}

test "within is a whole number from 0 to 31, and defaults to 31" with scenarios {
  with_server(() => {
    site = add_site("astor")
    a = send(site, add_visit(site, 1), "a", print_of(1))
    edge = send(site, add_visit(site, 2), "b", flipped(print_of(1), 31))
    _ = send(site, add_visit(site, 3), "c", flipped(print_of(1), 32, first: 100))
    expect items_of(trace_of(site.boss, a)) == [found(edge, 31, false, 0)]
    for bad in ["32", "-1", "x", "", "1.5", "1e1", "%205", "%2B5", "-0", "9".repeat(30)] {
      expect trace_of(site.boss, a, "within={bad}").status() == 400
    }
  })
}

test "only a supervisor traces, or learns whether a picture exists" with scenarios {
  with_server(() => {
    site = add_site("astor")
    id = send(site, add_visit(site, 1), "a", print_of(1)).text_at("id")
    expect site.boss.get("/photos/unknown/similar").status() == 404
    for path in [
      "/photos/{id}/similar",
      "/photos/unknown/similar",
      "/photos/{id}/similar?within=x",
    ] {
      expect site.cleaner.get(path).status() == 403 and site.desk.get(path).status() == 403
      expect anonymous().get(path).status() == 401
    }
  })
}

test "an item is a match with its visit and status, and a rejected picture can be traced"
    with scenarios {
  with_server(() => {
    site = add_site("astor")
    a = send(site, add_visit(site, 1), "a", print_of(1))
    visit = add_visit(site, 2)
    b = send_grid(site, visit, "b", mirrored(grid_with(print_of(1))))
    _ = give_verdict(site.boss, b, "reused")
    _ = give_verdict(site.boss, send(site, visit, "c", print_of(1)), "reused")

    shown = site.boss.get(b.text_at("evidence")).json_at("matches.0")
    expect not shown.contains(`"visit"`) and not shown.contains(`"status"`)
    linked = shown.replace("{b.text_at("evidence")}/{a.text_at("id")}", a.text_at("picture"))
    expect trace_of(site.boss, b).json_at("items")
      == "[{linked.trim_suffix("}")},\"visit\":\"{a.text_at("visit")}\",\"status\":\"accepted\"}]"
    expect trace_of(site.boss, a).text_at("items.0.status") == "rejected"
  })
}

// Sends a picture, and then others that are 12, 11 and so on down to 1 bit from it.
fn add_original(site: Site) -> Reply {
  original = send(site, add_visit(site, 100), "a", print_of(1))
  for bits in reverse 1..=12 {
    _ = send(site, add_visit(site, bits), "{bits}", flipped(print_of(1), bits))
  }

  original
}

// Returns the items on the pages that follow `first`.
fn items_after(site: Site, traced: Reply, first: Reply) -> List<Found> {
  path = "/photos/{traced.text_at("id")}/similar?limit=5"
  pages_of(site.boss, path, from: first.text_at("next")).flat_map(items_of)
}

test "a closer picture that arrives between pages repeats and skips no other" with scenarios {
  with_server(() => {
    site = add_site("astor")
    a = add_original(site)
    first = trace_of(site.boss, a, "limit=5")
    expect items_of(first).map(it => it.distance) == [1, 2, 3, 4, 5]

    _ = send(site, add_visit(site, 13), "new", print_of(1))
    expect items_after(site, a, first).map(it => it.distance) == [6, 7, 8, 9, 10, 11, 12]
  })
}

test "nor do pictures that arrive while it's paged, even ones that tie with a page's last"
    with scenarios {
  with_server(() => {
    site = add_site("astor")
    a = add_original(site)
    earlier = items_of(trace_of(site.boss, a))
    visits = [add_visit(site, 13), add_visit(site, 14)]
    first = trace_of(site.boss, a, "limit=5")
    results = simulate(only: [], () => tasks.map_index(3, i => {
      if i == 2 { return items_after(site, a, first) }
      _ = send(site, visits[i], "new {i}", flipped(print_of(1), 5 + 5 * i))
      List<Found>()
    }))

    listed = items_of(first) + results[2]
    expect listed.filter(it => earlier.has(it)) == earlier
    expect Set.of(listed.map(it => copy it.photo)).size == listed.size
  })
}

test "a cursor that isn't the trace's own gives the first page" with scenarios {
  with_server(() => {
    site = add_site("astor")
    a = add_original(site)
    first = trace_of(site.boss, a, "limit=5")
    other = site.boss.get("/photos/{first.text_at("items.0.photo")}/similar?limit=5")
    for cursor in ["x", "{a.text_at("id")}.x", other.text_at("next")] {
      expect trace_of(site.boss, a, "limit=5&from={cursor}").body == first.body
    }

    expect trace_of(site.boss, a, "limit=12").json_at("next") == "null"
    for limit in [0, 201] {
      expect trace_of(site.boss, a, "limit={limit}").status() == 400
    }
  })
}

test "a cursor keeps its place when `within` is lowered past it" with scenarios {
  with_server(() => {
    ann = add_site("astor")
    bob = add_cleaner(ann, "bob")
    p = send(bob, add_visit(bob, 1), "p", print_of(1))
    copies = [5, 10, 20].map(bits => {
      found(send(ann, add_visit(ann, bits), "{bits}", flipped(print_of(1), bits)), bits, false, 0)
    })

    first = trace_of(ann.boss, p, "limit=2")
    expect items_of(first) == copies[..2]
    from = "from={first.text_at("next")}"
    second = trace_of(ann.boss, p, "limit=2&{from}")
    expect items_of(second) == copies[2..] and second.json_at("next") == "null"

    narrowed = trace_of(ann.boss, p, "within=7&{from}")
    expect narrowed.status() == 200 and items_of(narrowed).is_empty()
    expect narrowed.json_at("next") == "null"
    expect items_of(trace_of(ann.boss, p, "within=7")) == copies[..1]
  })
}
