// Another shot of a room that its visit already has a picture of.
import server/scenarios
import ./samples { flipped, print_of }
import ./scenes { add_site, add_visit, give_verdict, jpeg, send, with_server }

test "a waiting picture's retake is kept, and takes a verdict of its own" with scenarios {
  with_server(() => {
    site = add_site("astor")
    _ = send(site, add_visit(site, 1), "a", print_of(1))
    visit = add_visit(site, 2)
    c = send(site, visit, "c", flipped(print_of(1), 2))
    d = send(site, visit, "d", flipped(print_of(1), 3))

    expect give_verdict(site.boss, c, "reused").text_at("status") == "rejected"
    again = send(site, visit, "d", flipped(print_of(1), 3))
    expect again.text_at("status") == "under_review"
    expect again.status() == 200 and again.body == d.body
    expect d.status() == 201 and d.text_at("retake_of") == c.text_at("id")
    expect d.text_at("evidence") == c.text_at("evidence")

    expect site.desk.get(d.text_at("picture")).status() == 404
    expect give_verdict(site.boss, d, "separate").text_at("status") == "accepted"
    expect site.desk.get(d.text_at("picture")).bytes() == jpeg("d")
    expect site.desk.get(c.text_at("picture")).status() == 404

    learned = site.boss.get("/hotels/{site.hotel}/thresholds")
    expect learned.int_at("items.0.samples") == 0 and learned.int_at("items.0.verdicts") == 1
    expect learned.int_at("items.0.threshold") == 16
  })
}
