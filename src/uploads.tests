// Sending a picture, and getting the same file back.
import server/scenarios { kill, start }
import ./fixtures { print_of }
import ./scenes {
  add_site, add_visit, is_time_since, jpeg, listed, refusal, send, try_schedule, with_grid,
  with_server,
}

test "a hotel downloads the picture that was sent, even after a crash" with scenarios {
  with_server(() => {
    (site, other) = (add_site("astor"), add_site("savoy"))
    sent = send(site, add_visit(site, 1), "a", print_of(1))
    expect sent.status() == 201 and sent.text_at("room") == "101"

    kill()
    start([])
    picture = site.desk.get(sent.text_at("picture"))
    expect picture.bytes() == jpeg("a") and picture.header("content-type") == "image/jpeg"
    for outsider in [other.desk, other.cleaner] {
      expect outsider.get(sent.text_at("picture")).status() == 404
      expect outsider.get("/photos/{sent.text_at("id")}").status() == 404
    }
  })
}

test "an upload needs the visit's own cleaner, a grid and a picture" with scenarios {
  with_server(() => {
    (site, other) = (add_site("astor"), add_site("savoy"))
    path = "/visits/{add_visit(site, 1)}/photos"
    for client in [site.boss, site.desk, other.cleaner] {
      expect with_grid(client, print_of(1)).call_with_bytes("POST", path, jpeg("a")).status() == 404
    }

    expect site.cleaner.call_with_bytes("POST", path, jpeg("a")).status() == 400
    short = site.cleaner.with_header("gray-grid", "00ff")
    expect short.call_with_bytes("POST", path, jpeg("a")).text_at("error") == "bad_grid"
    for body in ["", "<html>not a picture</html>"] {
      expect with_grid(site.cleaner, print_of(1)).call_with_bytes("POST", path, body).status()
        == 415
    }
  })
}

test "a PNG or a WebP is downloaded as it was sent, and a GIF or too large a JPEG is refused"
    with scenarios {
  with_server(() => {
    site = add_site("astor")
    path = "/visits/{add_visit(site, 1)}/photos"
    png: List<u8> = [0x89, 'P', 'N', 'G', 13, 10, 26, 10, 0, 0, 0, 13, 'I', 'H', 'D', 'R']
    webp = concat(["RIFF", [u8(8), 0, 0, 0], "WEBPVP8 "])
    for seed, (kind, file) in [("png", png), ("webp", webp)] {
      sent = with_grid(site.cleaner, print_of(seed)).call_with_bytes("POST", path, file)
      expect sent.status() == 201 and sent.text_at("status") == "accepted"
      expect sent.text_at("media_type") == "image/{kind}"

      picture = site.desk.get(sent.text_at("picture"))
      expect picture.bytes() == file and picture.header("content-type") == "image/{kind}"
      name = "2027-03-01-{sent.text_at("id")}.{kind}"
      expect picture.header("content-disposition").contains("filename=\"{name}\"")
    }

    cleaner = with_grid(site.cleaner, print_of(2))
    expect refusal(cleaner.call_with_bytes("POST", path, "GIF89a of a room")) == (415, "bad_type")
    var too_large = jpeg("a")
    too_large.grow_to(20_971_521, 0)
    expect cleaner.call_with_bytes("POST", path, too_large).status() == 413
    expect listed(site.boss, path).size == 2
  })
}

test "a picture is taken whatever its visit's day is, and shows when it was sent" with scenarios {
  with_server(() => {
    site = add_site("astor")
    visit = try_schedule(site, "2099-01-01").text_at("id")
    scenarios.wait(1h)
    before = Clock.now()
    sent = send(site, visit, "a", print_of(1))
    expect sent.status() == 201 and sent.text_at("status") == "accepted"
    expect sent.int_at("serial") == 1 and sent.text_at("day") == "2099-01-01"
    expect is_time_since(sent, "uploaded_at", before)
  })
}

test "a retry gets the first photo, even once the visit is full" with scenarios {
  with_server(() => {
    site = add_site("astor")
    visit = add_visit(site, 1)
    first = send(site, visit, "0", print_of(0))
    for seed in 1..50 {
      expect send(site, visit, "{seed}", print_of(seed)).status() == 201
    }

    expect send(site, visit, "50", print_of(50)).text_at("error") == "too_many_photos"

    again = send(site, visit, "0", print_of(0))
    expect again.status() == 200 and again.body == first.body
    expect site.desk.get(again.text_at("picture")).bytes() == jpeg("0")
  })
}
