// Uploads that are an earlier picture mirrored or turned.
import codec
import tasks
import server/scenarios
import ./fixtures { flipped, grid_with, mirrored, print_of, turned }
import ./scenes {
  add_site, add_visit, found, give_verdict, jpeg, learned, matches_of, send, send_grid, with_server,
}

test "a mirrored or turned copy waits, and its evidence says how it was posed" with scenarios {
  with_server(() => {
    (site, grid) = (add_site("astor"), grid_with(print_of(1)))
    a = send_grid(site, add_visit(site, 1), "a", grid)
    b = send_grid(site, add_visit(site, 2), "b", mirrored(grid))
    expect matches_of(site, b) == [found(a, 0, true, 0)]

    evidence = site.cleaner.get(b.text_at("evidence"))
    expect evidence.text_at("matches.0.posed_fingerprint") == print_of(1).hex()
    expect evidence.text_at("matches.0.fingerprint") == print_of(1).hex()
    expect evidence.text_at("matches.0.grid") == codec.hex(grid)
    expect evidence.text_at("grid") == codec.hex(mirrored(grid))
    expect evidence.text_at("fingerprint") != print_of(1).hex()

    expect turned(grid, 90)[31] == grid[0]
    c = send_grid(site, add_visit(site, 3), "c", turned(grid, 90))
    expect matches_of(site, c) == [found(a, 0, false, 270), found(b, 0, true, 90)]
  })
}

test "the threshold applies to the closest pose, and a verdict teaches that distance"
    with scenarios {
  with_server(() => {
    site = add_site("astor")
    a = send(site, add_visit(site, 1), "a", print_of(1))
    b = send_grid(site, add_visit(site, 2), "b", turned(grid_with(flipped(print_of(1), 16)), 180))
    expect matches_of(site, b) == [found(a, 16, false, 180)]

    past_threshold = mirrored(grid_with(flipped(print_of(1), 17, first: 100)))
    expect send_grid(site, add_visit(site, 3), "c", past_threshold).text_at("status") == "accepted"

    _ = give_verdict(site.boss, b, "reused")
    expect learned(site).samples == 1 and learned(site).threshold == 18
  })
}

test "a shot that's turned upright is a retake, but a rejected one that's mirrored isn't"
    with scenarios {
  with_server(() => {
    site = add_site("astor")
    (first, second) = (add_visit(site, 1), add_visit(site, 2))
    a = send(site, first, "a", print_of(1))
    b = send_grid(site, first, "b", turned(grid_with(print_of(1)), 90))
    expect b.text_at("status") == "accepted" and b.text_at("retake_of") == a.text_at("id")
    expect site.desk.get(b.text_at("picture")).bytes() == jpeg("b")

    c_grid = grid_with(flipped(print_of(1), 2))
    c = send_grid(site, second, "c", c_grid)
    expect matches_of(site, c) == [found(a, 2, false, 0), found(b, 2, false, 90)]
    _ = give_verdict(site.boss, c, "reused")

    d = send_grid(site, second, "d", mirrored(c_grid))
    expect not d.contains("retake_of")
    expect matches_of(site, d)
      == [found(c, 0, true, 0), found(a, 2, true, 0), found(b, 2, true, 90)]
  })
}

test "a picture that's close in every pose is listed and counted once" with scenarios {
  with_server(() => {
    site = add_site("astor")
    a = send_grid(site, add_visit(site, 1), "a", List.filled(1024, u8(10)))
    b = send_grid(site, add_visit(site, 2), "b", List.filled(1024, u8(200)))
    expect matches_of(site, b) == [found(a, 0, false, 0)]
    expect site.cleaner.get(b.text_at("evidence")).int_at("match_count") == 1
  })
}

test "of a picture and its mirror image that arrive together, just one is flagged" with scenarios {
  with_server(() => {
    site = add_site("astor")
    visits = [add_visit(site, 1), add_visit(site, 2)]
    grids = [grid_with(print_of(1)), mirrored(grid_with(print_of(1)))]
    sent =
      simulate(only: [], () => tasks.map_index(2, i => send_grid(site, visits[i], "{i}", grids[i])))
    expect sent.map(reply => reply.text_at("status")).sorted() == ["accepted", "under_review"]
  })
}
