import server/access_test { Customer }
import server/scenarios { TestClient, anonymous }
import server/two_worlds
import ./account { joined, signed_in }
import ./bench
import ./floor { borrowing, checking, grade_with, listed, releasing }
import ./lending
import ./main { play }
import ./people { id_of, invited }
import ./release
import ./retests
import ./rows { Details }
import ./stock { NewPart }

// This fails if a user can see or change what's another's, or use what's only for staff. It finds
// each export by itself. What the whole floor is meant to share is listed here.
test "each route keeps users apart" with scenarios {
  set_time_limit(5m)
  access_test.run(play, set_up_users, [
    :shared("/_calls/account/join"),
    :shared("/_calls/reset/*"),
    :shared("/_calls/catalog/*"),
    :shared("/_calls/history/*"),
    :shared("/_calls/recalls/*"),
    :shared("/_calls/returns/*"),
    :shared_input("POST /_calls/lending/borrow", "tag"),
    :shared_reply("POST /_calls/lending/borrow"),  // A refusal names the return's grader.
  ])
}

// The test above lets a `:shared` route send anything. This one plays a scene twice, changing only
// a secret, and fails if any route then sends an outsider something different.
test "only leads can tell what someone's email address is" with scenarios {
  set_time_limit(5m)
  two_worlds.run(play, worlds => {
    (admin, (bo, _)) = (signed_in("admin"), invited("bo"))
    _ = worlds.secretly_either(
      owner: admin,
      outsiders: [bo, anonymous()],
      () => admin.post_call(Server.people.invite("Ann", "ann@example.com", :grader)),
      () => admin.post_call(Server.people.invite("Ann", "amy@example.com", :grader)),
    )

    _ = bo.post_call(Server.stock.load_samples())
    use_every_route("bo", bo, admin)
  })
}

// List what a lower role may use after `except`, so that a route that's added later is refused too.
const only_for_admins = """
  /_calls/people/* except /_calls/people/list /_calls/people/invite /_calls/people/withdraw
  /_calls/people/set_disabled
  """

// This is called for each of two users, on one server. If the test can't make an export work, it
// prints a line to add here, and a release waits for that.
fn set_up_users(name: Str) -> Customer {
  (user, signed_out, admin) = (joined(name), joined("old-{name}"), signed_in("admin"))
  expect signed_out.post("/_calls/sign_out", "").status() == 204
  ((clerk, _), (leaver, leaver_id)) =
    (invited("clerk-{name}", :lead), invited("left-{name}", :lead))
  use_every_route(name, user, admin)
  Customer {
    people: [user],
    staff: [copy admin, copy clerk],  // They may see every user's data.
    staff_only: [
      "/_calls/people/*", "/_calls/stock/*", "/_calls/checks/*", "/_calls/retests/waive",
      "/_calls/release/reassign",
    ],
    refused: [(signed_out, "/_calls/account/me"), (clerk, only_for_admins)],
    leavers: [(leaver, admin.new_call(Server.people.set_disabled(leaver_id, true)))],
  }
}

// The test copies these requests, as it couldn't guess ones that work.
fn use_every_route(name: Str, grader: TestClient, lead: TestClient) {
  details = Details { name: "Charger", fits: ["Dyson V11"], shelf: "A1" }
  tag = lead.send(Server.stock.add(NewPart { tag: name, details }))
  lead.send(checking(lead, tag, :good))
  grade_with(grader, tag, "{name}-0", :failed)
  for n in 1..=3 { _ = grader.send(borrowing(tag, "{name}-{n}")) }
  grader.send(Server.lending.leave_queue(tag, listed(grader, tag).queue[0].id))
  grader.send(Server.release.discard("{tag}-2"))
  grader.send(releasing("{tag}-0", :failed))
  grader.send(Server.release.reopen("{tag}-0"))
  lead.send(Server.release.reassign("{tag}-0", id_of(lead, name)))

  faulty = lead.send(Server.stock.add(NewPart { tag: "{name}-faulty", details }))
  for n in 4..=5 { grade_with(grader, faulty, "{name}-{n}", :failed) }
  lead.send(checking(lead, faulty, :faulty))
  doubts = grader.send(Server.bench.mine()).jobs.flat_map(job => job.doubts)
  lead.send(Server.retests.waive(doubts[0].id, "Already scrapped"))
}
