import calls { Edit }
import server/access_test { Customer }
import server/scenarios { Reply, TestClient, anonymous, as_user, checkpoint }
import server/two_worlds
import ../share/labels { Kind }
import ./account { joined, mailed_code, signed_in }
import ./bench
import ./floor {
  borrowing, carrying_on, checking, discarding, grade_with, handing_back, listed, moving,
  put_on_rack, releasing,
}
import ./lending
import ./main { play }
import ./people { id_of, invited }
import ./rack
import ./recalls
import ./release
import ./reset
import ./retests
import ./returns
import ./rows { Details }
import ./stock { NewPart }

// This fails if a user can see or change what's another's, or use what's only for staff. It finds
// each export by itself. What the whole floor is meant to share is listed here.
test "each route keeps users apart" with scenarios {
  set_time_limit(5m)
  access_test.run(play, set_up_users, [
    :shared("/_calls/account/join"),
    :shared("/_calls/reset/*"),
    :shared("/_calls/catalog/*"),
    :shared("/_calls/history/*"),
    :shared("/_calls/rack/list"),
    :shared("/_calls/rack/stakes"),
    :shared("/_calls/recalls/*"),
    :shared("/_calls/returns/*"),
    :shared_input("POST /_calls/lending/borrow", "tag"),
    :shared_reply("POST /_calls/lending/borrow"),  // A refusal names the return's grader.
  ])
}

// The test above lets a `:shared` route send anything. This one plays a scene twice, changing only
// a secret, and fails if any route then sends an outsider something different.
test "only leads can tell what someone's email address is" with scenarios {
  set_time_limit(5m)
  two_worlds.run(play, worlds => {
    (admin, (bo, _)) = (signed_in("admin"), invited("bo"))
    _ = worlds.secretly_either(
      owner: admin,
      outsiders: [bo, anonymous()],
      () => admin.post_call(Server.people.invite("Ann", "ann@example.com", :grader)),
      () => admin.post_call(Server.people.invite("Ann", "amy@example.com", :grader)),
    )

    _ = bo.post_call(Server.stock.load_samples())
    use_every_route("bo", bo, admin)
  })
}

// Here Ann's name is on loans, places, verdicts and retests, and in what Bo is refused. Signing in
// is left to the test above, since this one would hand Bo her own request, with its password.
test "a grader's work doesn't give away her email address" with scenarios {
  set_time_limit(5m)
  two_worlds.run(play, except: ["POST /_calls/account/sign_in"], worlds => {
    (admin, (bo, _)) = (signed_in("admin"), invited("bo"))
    signing_in = worlds.secretly_either(
      owner: admin,
      outsiders: [bo, anonymous()],
      () => join_as_ann(admin, "ann"),
      () => join_as_ann(admin, "amy"),
    )

    _ = bo.post_call(Server.stock.load_samples())
    use_every_route("bo", bo, admin)
    tag = fill_bench("hers", as_user("Ann").with_login(signing_in), admin)
    for n in 0..=3 {
      _ = bo.post_call(borrowing(tag, "{tag}-{n}"))
      _ = bo.post_call(carrying_on(bo, "BO-ACCESSORY", :passed, "{tag}-{n}"))
      _ = bo.post_call(Server.release.reopen("{tag}-{n}"))
      expect bo.send(Server.returns.find("{tag}-{n}", Moment.epoch())) is not none
    }

    expect bo.send(Server.recalls.misfits(tag, ["Dyson V11"])).size == 1
    _ = bo.post_call(handing_back(bo, tag, :passed))
    _ = bo.post_call(Server.lending.leave_queue(tag, listed(bo, tag).queue[0].id))
  })
}

// Ann accepts her invitation, and signs in.
fn join_as_ann(admin: TestClient, mailbox: Str) -> Reply {
  since = checkpoint()
  admin.send(Server.people.invite("Ann", "{mailbox}@example.com", :grader))
  anonymous().send(Server.reset.set_password(mailed_code(mailbox, since), "a-password"))
  anonymous().post_call(Server.account.sign_in("{mailbox}@example.com", "a-password"))
}

// Gives the grader a return that's released, one with a loan, one that's queued and one that's been
// sent back. Returns the lent part's tag.
fn fill_bench(name: Str, grader: TestClient, lead: TestClient) -> Text {
  details = Details { name: "Charger", fits: ["Dyson V11"], shelf: "A1" }
  tag = lead.send(Server.stock.add(NewPart { tag: name, details }))
  faulty = lead.send(Server.stock.add(NewPart { tag: "{name}-faulty", details }))
  grade_with(grader, tag, "{tag}-0", :failed)
  grade_with(grader, tag, "{tag}-0", :passed)
  grader.send(releasing(grader, "{tag}-0", :passed))
  for n in 1..=2 { _ = grader.send(borrowing(tag, "{tag}-{n}")) }
  grade_with(grader, faulty, "{tag}-3", :failed)
  lead.send(checking(lead, faulty, :faulty))
  tag
}

// List what a lower role may use after `except`, so that a route that's added later is refused too.
const only_for_admins = """
  /_calls/people/* except /_calls/people/list /_calls/people/invite /_calls/people/withdraw
  /_calls/people/set_disabled
  """

const not_for_visitors = """
  /_calls/* except /_calls/account/join /_calls/account/sign_in /_calls/reset/* /_calls/session
  /_calls/sign_out
  """

// This is called for each of two users, on one server. If the test can't make an export work, it
// prints a line to add here, and a release waits for that.
fn set_up_users(name: Str) -> Customer {
  (user, signed_out, admin) = (joined(name), joined("old-{name}"), signed_in("admin"))
  expect signed_out.post("/_calls/sign_out", "").status() == 204
  ((clerk, _), (leaver, leaver_id)) =
    (invited("clerk-{name}", :lead), invited("left-{name}", :lead))
  use_every_route(name, user, admin)
  Customer {
    people: [user],
    staff: [copy admin, copy clerk],  // They may see every user's data.
    staff_only: [
      "/_calls/people/*", "/_calls/stock/*", "/_calls/checks/*", "/_calls/retests/waive",
      "/_calls/release/reassign", "/_calls/rack/scrap",
    ],
    refused: [
      (signed_out, "/_calls/account/me"),
      (anonymous(), not_for_visitors),
      (clerk, only_for_admins),
    ],
    leavers: [(leaver, admin.new_call(Server.people.set_disabled(leaver_id, true)))],
  }
}

// The test copies these requests, as it couldn't guess ones that work.
fn use_every_route(name: Str, grader: TestClient, lead: TestClient) {
  details = Details { name: "Charger", fits: ["Dyson V11"], shelf: "A1" }
  tag = lead.send(Server.stock.add(NewPart { tag: name, details }))
  for kind in Kind.all.filter(it => it.has_uses) {
    _ = lead.send(Server.stock.add(NewPart {
      tag: "{name}-{kind.name}",
      kind,
      use: "Dock",
      details,
    }))
  }

  lead.send(checking(lead, tag, :good))
  grade_with(grader, tag, "{name}-0", :failed)
  for n in 1..=3 { _ = grader.send(borrowing(tag, "{name}-{n}")) }
  grader.send(Server.lending.leave_queue(tag, listed(grader, tag).queue[0].id))
  grader.send(discarding(grader, "{tag}-2"))
  grader.send(releasing(grader, "{tag}-0", :failed))
  grader.send(Server.release.reopen("{tag}-0"))
  lead.send(moving(lead, "{tag}-0", id_of(lead, name)))

  _ = grader.send(borrowing("{tag}-ACCESSORY", "{name}-8"))
  _ = grader.send(carrying_on(grader, "{tag}-ACCESSORY", :passed, "{name}-9"))

  put_on_rack(grader, "{tag}-7", ["{tag}-CABLE"])
  lead.send(checking(lead, "{tag}-CABLE", :good))

  faulty = lead.send(Server.stock.add(NewPart { tag: "{name}-faulty", details }))
  for n in 4..=5 { grade_with(grader, faulty, "{name}-{n}", :failed) }
  lead.send(checking(lead, faulty, :good))
  grade_with(grader, faulty, "{name}-6", :failed)
  lead.send(checking(lead, faulty, :faulty))
  shown = grader.send(Server.recalls.misfits(faulty, ["Dyson V11"])).map(it => it.id)
  refitting = Edit.of(details, Details { ..details, fits: ["Dyson V8"] })
  _ = lead.send(Server.stock.update(faulty, refitting, shown, :sent_back))
  retests = grader.send(Server.bench.mine()).jobs.flat_map(job => job.retests)
  lead.send(Server.retests.waive(retests[0].id, "Already scrapped"))
  lead.send(Server.rack.scrap(["{tag}-7"]))
}
