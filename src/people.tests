import tasks
import test_tabs { css }
import server/scenarios { TestClient, anonymous, becomes_true, checkpoint }
import ./account { joined, mailed_code, signed_in }
import ./actions { customer, hire_out, own_fleet, restart, terms_for }
import ./home
import ./main { play }
import ./people
import ./reset
import ./roles { Role }

// Returns someone whom the admin has invited, and their account's id.
pub fn invited(name: Str, role: Role = :member, business_id: Text? = none) -> (TestClient, Text) {
  admin = signed_in("admin")
  accept(send_invitation(admin, name, role, business_id))
  (signed_in(name), id_of(admin, name))
}

// Returns the code that they're mailed.
pub fn send_invitation(
  staff: TestClient,
  name: Str,
  role: Role = :member,
  business_id: Text? = none,
) -> Text {
  since = checkpoint()
  staff.send(Server.people.invite(name, "{name}@example.com", role, business_id))
  mailed_code(name, since)
}

pub fn accept(code: Str) {
  anonymous().send(Server.reset.set_password(code, "a-password"))
}

pub fn id_of(staff: TestClient, name: Str) -> Text {
  everyone = staff.send(Server.people.list())
  copy (everyone.first_where(it => it.email == "{name}@example.com") else panic("not listed")).id
}

test "an admin invites someone as staff, demotes them, and disables them"
    with scenarios, test_tabs {
  play(() => {
    (office, since) = (signed_in("admin").open_tab("/account"), checkpoint())
    office.click("People")
    office.click("Invite someone")
    office.type("Their name", "ann")
    office.type("Their email", "ann@example.com")
    office.type("Their role", "staff")
    office.click("Invite")
    anonymous().send(Server.reset.set_password(mailed_code("ann", since), "a-password"))

    ann = signed_in("ann")
    expect ann.send(Server.people.list()).size == 2
    office.click("Manage ann@example.com")
    office.click("Make member")
    expect ann.send(Server.people.list()) fails e and e.kind is :forbidden
    office.click("Manage ann@example.com")
    office.click("Disable")
    expect ann.send(Server.people.list()) fails e and e.kind is :signed_out
  })
}

test "staff can't give a role, or change their equals or an admin" with scenarios {
  play(() => {
    ((ann, _), _) = (invited("ann", :staff), invited("bo", :staff))
    inviting = Server.people.invite("cy", "cy@example.com", :staff)
    expect ann.send(inviting) fails e and e.kind is :forbidden
    for person in ann.send(Server.people.list()) {
      expect ann.send(Server.people.set_disabled(person.id, true)) fails e and e.kind is :forbidden
    }
  })
}

test "People offers a menu for just the accounts that can be changed" with scenarios {
  play(() => {
    (clerk, _) = invited("dee", :staff)
    _ = (invited("eve", :admin), invited("sam", :staff), invited("gus"))
    for (staff, names) in [(clerk, "gus"), (signed_in("admin"), "dee eve sam gus")] {
      changeable = staff.send(Server.people.list()).filter(person => person.may_change)
      expect changeable.map(person => person.name).join(" ") == names
    }
  })
}

test "an admin can disable another, even the first, but not themselves" with scenarios {
  play(() => {
    ((ann, ann_id), first) = (invited("ann", :admin), signed_in("admin"))
    ann.send(Server.people.set_disabled(id_of(ann, "admin"), true))
    expect first.send(Server.people.list()) fails e and e.kind is :signed_out
    expect ann.send(Server.people.set_disabled(ann_id, true)) fails e and e.kind is :forbidden
  })
}

test "a newcomer sees a business only while the depot has them linked to it"
    with scenarios, test_tabs {
  play(() => {
    (admin, tab) = (signed_in("admin"), joined("ann").open_tab("/"))
    _ = admin.send(Server.businesses.add("Crust Bakery"))
    expect tab.is_visible("Nearly there")

    office = admin.open_tab("/")
    office.click("1 person is waiting to be linked to a business.")
    for (choice, heading) in [("Crust Bakery", "Crust Bakery"), ("None", "Nearly there")] {
      office.click("Manage ann@example.com")
      office.click("Link to a business")
      office.type("Their business", choice)
      office.click("Save")
      expect becomes_true(15s, () => tab.is_visible(heading))
    }

    expect office.is_visible("Not linked yet")
  })
}

test "the depot is told how many members have no business, apart from those who are disabled"
    with scenarios, test_tabs {
  play(() => {
    admin = signed_in("admin")
    _ = (joined("mal"), joined("nat"), send_invitation(admin, "gus"))
    office = admin.open_tab("/")
    expect office.is_visible("3 people are waiting to be linked to a business.")

    admin.send(Server.people.set_disabled(id_of(admin, "gus"), true))
    office.reload()
    office.click("2 people are waiting to be linked to a business.")
    expect office.has_text(css("tbody tr", showing: "gus@example.com"), "member, invited, disabled")
  })
}

test "nobody links themselves, or is linked to a business that doesn't exist" with scenarios {
  play(() => {
    (admin, (ann, id)) = (signed_in("admin"), invited("ann"))
    bakery = admin.send(Server.businesses.add("Crust Bakery"))
    expect ann.send(Server.people.link(id, Edit.of(none, some(bakery)))) fails e
      and e.kind is :forbidden
    expect admin.send(Server.people.link(id, Edit.of(none, some("nowhere")))) fails e
      and e.kind is :not_found
  })
}

// ## Staff work for the depot, and for no business

test "a clerk can't keep a customer's vans by linking themselves before they're demoted"
    with scenarios {
  play(() => {
    (admin, (dee, id)) = (signed_in("admin"), invited("dee", :staff))
    petal = admin.send(Server.businesses.add("Petal"))
    linking = dee.post_call(Server.people.link(id, Edit.of(none, some(petal))))
    admin.send(Server.people.set_role(id, :member))
    expect dee.send(Server.home.show()) is :unlinked
    expect linking.contains("work for the depot")
  })
}

test "a customer who joins the depot's staff doesn't get their old vans back on leaving it"
    with scenarios {
  play(() => {
    admin = signed_in("admin")
    (ann, id) = invited("ann", business_id: admin.send(Server.businesses.add("Petal")))

    // An old screen can ask for the role that they already have.
    admin.send(Server.people.set_role(id, :member))
    expect ann.send(Server.home.show()) is :customer(_)

    admin.send(Server.people.set_role(id, each(:staff, :admin)))
    admin.send(Server.people.set_role(id, :member))
    expect ann.send(Server.home.show()) is :unlinked
  })
}

test "nobody is invited as staff with a business" with scenarios {
  play(() => {
    admin = signed_in("admin")
    petal = admin.send(Server.businesses.add("Petal"))
    inviting = Server.people.invite("dee", "dee@example.com", each(:staff, :admin), petal)
    expect admin.send(inviting) fails e and e.message.contains("work for the depot")
    expect emails(admin) == ["admin@example.com"]
  })
}

// ## Invitations that haven't been accepted

fn emails(staff: TestClient) -> List<Text> {
  staff.send(Server.people.list()).map(person => person.email).sorted()
}

test "a withdrawn invitation can't be used, and its address can start afresh"
    with scenarios, test_tabs {
  play(() => {
    admin = signed_in("admin")
    code = send_invitation(admin, "ann", business_id: admin.send(Server.businesses.add("Petal")))
    id = id_of(admin, "ann")

    office = admin.open_tab("/people")
    office.click("Manage ann@example.com")
    office.click("Withdraw invitation")
    expect office.count(css("tbody tr")) == 1 and emails(admin) == ["admin@example.com"]
    expect accept(code) fails _
    expect admin.send(Server.people.link(id, Edit.of(none, none))) fails e and e.kind is :not_found

    // Whoever has that address next doesn't inherit the link to Petal, or the old code.
    ann = joined("ann")
    expect ann.send(Server.home.show()) is :unlinked
    expect accept(code) fails _
  })
}

test "an invitation that has been accepted can't be withdrawn from an old screen" with scenarios {
  play(() => {
    admin = signed_in("admin")
    (ann, id) = invited("ann", business_id: admin.send(Server.businesses.add("Petal")))
    expect admin.send(Server.people.withdraw(id)) fails e and e.code == "in_use"
    expect ann.send(Server.account.my_name()) == "ann"
    expect ann.send(Server.home.show()) is :customer(_)
  })
}

test "only staff withdraw an invitation, and only an admin withdraws one to be staff"
    with scenarios {
  play(() => {
    (admin, (clerk, _), bo) = (signed_in("admin"), invited("dee", :staff), joined("bo"))
    _ = (send_invitation(admin, "ann"), send_invitation(admin, "cy", :staff))
    (to_ann, to_cy) =
      (Server.people.withdraw(id_of(admin, "ann")), Server.people.withdraw(id_of(admin, "cy")))
    expect bo.send(to_ann) fails e and e.kind is :forbidden
    expect clerk.send(to_cy) fails e and e.kind is :forbidden
    expect emails(admin).size == 5

    clerk.send(to_ann)
    admin.send(to_cy)
    expect emails(admin) == ["admin@example.com", "bo@example.com", "dee@example.com"]
  })
}

test "if an invitation is accepted as it's withdrawn, just one of those happens" with scenarios {
  play(() => {
    admin = signed_in("admin")
    code = send_invitation(admin, "ann", business_id: admin.send(Server.businesses.add("Petal")))
    withdrawing = Server.people.withdraw(id_of(admin, "ann"))
    simulate(only: [], () => {
      worked = tasks.map_index(2, i => {
        reply = if i == 0 {
          admin.post_call(withdrawing)
        } else {
          anonymous().post_call(Server.reset.set_password(code, "a-password"))
        }

        reply.status() == 200
      })

      expect worked[0] != worked[1]
      expect emails(admin).has("ann@example.com") == worked[1]
      if worked[1] {
        expect signed_in("ann").send(Server.home.show()) is :customer(_)
      }
    })
  })
}

test "inviting someone again replaces the first invitation, and its business" with scenarios {
  play(() => {
    admin = signed_in("admin")
    mistaken =
      send_invitation(admin, "ann", business_id: admin.send(Server.businesses.add("Petal")))
    mended = send_invitation(admin, "ann", business_id: none)
    expect accept(mistaken) fails _
    accept(mended)
    expect signed_in("ann").send(Server.home.show()) is :unlinked
  })
}

// ## When an invitation's sender is disabled or demoted

test "the invitations of an admin who's disabled or demoted are withdrawn, and stay so"
    with scenarios {
  play(() => {
    (admin, (eve, eve_id)) = (signed_in("admin"), invited("eve", :admin))
    bakery = admin.send(Server.businesses.add("Crust Bakery"))
    van_id = hire_out(admin, bakery, terms_for("AA11"))
    withdrawn = [
      send_invitation(eve, "fay", :admin),
      send_invitation(eve, "gus", business_id: bakery),
    ]
    accept(send_invitation(eve, "hal", business_id: bakery))
    to_ivy = send_invitation(admin, "ivy")

    match each(none, some(Role.staff), some(Role.member)) {
      none => admin.send(Server.people.set_disabled(eve_id, true))
      some(role) => admin.send(Server.people.set_role(eve_id, role))
    }

    if each(false, true) {
      admin.send(Server.people.set_disabled(eve_id, false))
      admin.send(Server.people.set_role(eve_id, :admin))
      restart()
    }

    for code in withdrawn { expect accept(code) fails e and e.code == "bad-link" }
    expect emails(admin) == ["admin", "eve", "hal", "ivy"].map(name => "{name}@example.com")
    expect own_fleet(signed_in("hal")).vans.map(van => van.id) == [van_id]
    accept(to_ivy)
  })
}

test "an invitation belongs to whoever sent it last" with scenarios {
  play(() => {
    (admin, (sam, sam_id)) = (signed_in("admin"), invited("sam", :staff))
    _ = send_invitation(sam, "gus")
    latest = send_invitation(admin, "gus")
    admin.send(Server.people.set_disabled(sam_id, true))
    accept(latest)
  })
}

// An old screen can ask for the role that they already have.
test "an invitation stays if its sender's role is raised or left as it is" with scenarios {
  play(() => {
    (admin, (sam, sam_id)) = (signed_in("admin"), invited("sam", :staff))
    code = send_invitation(sam, "gus")
    admin.send(Server.people.set_role(sam_id, each(:admin, :staff)))
    accept(code)
  })
}

test "a clerk who's promoted and then demoted again loses what they sent before" with scenarios {
  play(() => {
    (admin, (sam, sam_id)) = (signed_in("admin"), invited("sam", :staff))
    code = send_invitation(sam, "gus")
    for role in [Role.admin, Role.staff] { admin.send(Server.people.set_role(sam_id, role)) }
    expect accept(code) fails e and e.code == "bad-link"
  })
}

test "an invitation that's since been disabled, or made an admin's, goes with its sender"
    with scenarios {
  play(() => {
    (admin, (sam, sam_id)) = (signed_in("admin"), invited("sam", :staff))
    _ = send_invitation(sam, "gus")
    admin.send(Server.people.set_role(id_of(admin, "gus"), each(Role.all)))
    admin.send(Server.people.set_disabled(id_of(admin, "gus"), each(true, false)))
    admin.send(Server.people.set_disabled(sam_id, true))
    expect emails(admin) == ["admin@example.com", "sam@example.com"]
  })
}

test "nobody slips in while an admin is being disabled or demoted" with scenarios {
  set_time_limit(2m)
  play(() => {
    (admin, (eve, eve_id)) = (signed_in("admin"), invited("eve", :admin))
    (code, is_demoted) = (send_invitation(eve, "fay", :admin), each(true, false))
    simulate(only: [], () => {
      replies = tasks.map_index(3, i => match i {
        0 if is_demoted => admin.post_call(Server.people.set_role(eve_id, :staff))
        0 => admin.post_call(Server.people.set_disabled(eve_id, true))
        1 => eve.post_call(Server.people.invite("gus", "gus@example.com", :admin))
        else => anonymous().post_call(Server.reset.set_password(code, "a-password"))
      })

      // Fay stays only if she had accepted first. Gus is refused or withdrawn.
      expect replies[0].status() == 200
      others = admin.send(Server.people.list())[2..].map(it => (it.name, it.is_invited))
      expect others == if replies[2].status() == 200 { [("fay", false)] } else { [] }
    })
  })
}

test "a sender and their invitations go together, even if the server crashes or its disk fails"
    with scenarios {
  set_time_limit(2m)
  play(() => {
    (admin, (eve, eve_id)) = (signed_in("admin"), invited("eve", :admin))
    _ = (send_invitation(eve, "fay", :admin), send_invitation(eve, "gus"))
    _ = simulate(() => admin.post_call(Server.people.set_disabled(eve_id, true)))
    everyone = admin.send(Server.people.list())
    expect everyone.size == if everyone[1].is_disabled { 2 } else { 4 }
  })
}
