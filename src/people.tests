import test_tabs { BrowserTab }
import server/scenarios { anonymous, checkpoint, wait }
import ./account
import ./helpers { answer, id_of, joined, joined_with_id, mailed_code, open_round, signed_in }
import ./main { play }
import ./notes
import ./page_helpers { question }
import ./people
import ./reset
import ./results
import ./roles { Role }

test "an admin invites someone as a manager, demotes them, and disables them"
    with scenarios, test_tabs {
  play(() => {
    (office, since) = (signed_in("admin").open_tab("/account"), checkpoint())
    office.click("People")
    office.click("Invite someone")
    office.type("Their name", "ann")
    office.type("Their email", "ann@example.com")
    office.type("Their role", "manager")
    office.click("Invite")
    office.click("Done")
    anonymous().send(Server.reset.set_password(mailed_code("ann", since), "a-password"))

    ann = signed_in("ann")
    expect ann.send(Server.people.list()).size == 2
    office.click("Change ann@example.com")
    office.click("Make client")
    office.click("Yes, make client")
    expect ann.send(Server.people.list()) fails e and e.kind is :forbidden
    office.click("Change ann@example.com")
    office.click("Disable")
    expect ann.send(Server.people.list()) fails e and e.kind is :signed_out
  })
}

test "a manager can't give a role, or change their equals or an admin" with scenarios {
  play(() => {
    (ann, _, (_, di_id)) = (joined("ann", :manager), joined("bo", :manager), joined_with_id("di"))
    expect ann.post_call(Server.people.set_role(di_id, :manager)).status() == 403
    inviting = Server.people.invite("cy", "", "cy@example.com", :manager)
    expect ann.send(inviting) fails e and e.kind is :forbidden
    for person in ann.send(Server.people.list()).filter(it => it.id != di_id) {
      expect ann.send(Server.people.set_disabled(person.id, true)) fails e and e.kind is :forbidden
    }
  })
}

test "an admin can disable another, even the first, but not themselves" with scenarios {
  play(() => {
    ((ann, ann_id), first) = (joined_with_id("ann", :admin), signed_in("admin"))
    ann.send(Server.people.set_disabled(id_of(ann, "admin"), true))
    expect first.send(Server.people.list()) fails e and e.kind is :signed_out
    expect ann.send(Server.people.set_disabled(ann_id, true)) fails e and e.kind is :forbidden
  })
}

test "a manager corrects a client's details, but not an admin's" with scenarios, test_tabs {
  play(() => {
    (mia, ann) = (joined("mia", :manager), joined("ann"))
    tab = mia.open_tab("/people")
    tab.click("Change ann@example.com")
    tab.click("Edit details")
    tab.type("Their name", "Ann Lee")
    tab.click("Save")
    expect tab.is_visible("Ann Lee") and ann.send(Server.account.me()).name == "Ann Lee"

    expect not tab.is_visible("Change admin@example.com")
    renaming =
      Edit.of(Details { name: "Admin", company: "" }, Details { name: "Boss", company: "" })
    expect mia.send(Server.people.change_details(id_of(mia, "admin"), renaming)) fails e
      and e.kind is :forbidden
  })
}

test "an invitation can be withdrawn until it's accepted" with scenarios, test_tabs {
  play(() => {
    (admin, (_, bo_id)) = (signed_in("admin"), joined_with_id("bo"))
    admin.send(Server.people.invite("Ann", "", "ann@example.com", :client))
    tab = admin.open_tab("/people")
    tab.click("Change ann@example.com")
    tab.click("Withdraw invitation")
    expect question(tab).contains("notes about them will be deleted")
    tab.click("Withdraw it")
    expect not tab.is_visible("ann@example.com")
    expect admin.send(Server.people.withdraw(bo_id)) fails _
  })
}

test "a client who has answered can't be withdrawn, even once they're disabled" with scenarios {
  play(() => {
    (admin, (ann, ann_id)) = (signed_in("admin"), joined_with_id("Ann"))
    round = open_round(admin, "Q1")
    answer(ann, round, 9)
    if each(false, true) { admin.send(Server.people.set_disabled(ann_id, true)) }

    // Inviting her again mustn't make her an invitee.
    inviting = Server.people.invite("Ann", "", "ann@example.com", :client)
    expect admin.post_call(inviting).status() == 409
    expect admin.post_call(Server.people.withdraw(ann_id)).status() == 409
    expect admin.send(Server.results.of_round(round)).responses.map(it => it.client.name) == ["Ann"]
  })
}

test "someone whose invitation has expired can be sent a new link" with scenarios, test_tabs {
  play(() => {
    signed_in("admin").send(Server.people.invite("Ann", "", "ann@example.com", :client))
    wait(8 * 24h)
    (tab, since) = (signed_in("admin").open_tab("/people"), checkpoint())
    tab.click("Change ann@example.com")
    tab.click("Send a new link")
    anonymous().send(Server.reset.set_password(mailed_code("ann", since), "a-password"))
    expect signed_in("ann").send(Server.account.me()).name == "Ann"
  })
}

test "a manager sends a new link only to a client who hasn't accepted" with scenarios {
  play(() => {
    (admin, mia, (_, ann_id)) = (signed_in("admin"), joined("mia", :manager), joined_with_id("ann"))
    admin.send(Server.people.invite("Bo", "", "bo@example.com", :client))
    admin.send(Server.people.invite("Eve", "", "eve@example.com", :manager))
    mia.send(Server.people.send_new_link(id_of(mia, "bo")))
    expect mia.send(Server.people.send_new_link(ann_id)) fails e and e.message.contains("accepted")
    expect mia.send(Server.people.send_new_link(id_of(mia, "eve"))) fails e and e.kind is :forbidden
  })
}

test "a new link that's asked for late doesn't bring back a withdrawn invitation"
    with scenarios, test_tabs {
  play(() => {
    admin = signed_in("admin")
    admin.send(Server.people.invite("Eve", "", "eve@example.com", :manager))
    tab = admin.open_tab("/people")
    tab.click("Change eve@example.com")
    tab.set_network(:late_request(5s))
    tab.click("Send a new link")
    admin.send(Server.people.withdraw(id_of(admin, "eve")))
    wait(15s)
    expect admin.send(Server.people.list()).map(it => it.email) == ["admin@example.com"]
  })
}

test "one slip in a person's menu doesn't show them every answer, or delete the notes about them"
    with scenarios, test_tabs {
  play(() => {
    (admin, ann) = (signed_in("admin"), joined("ann"))
    admin.send(Server.people.invite("Bo", "", "bo@example.com", :client))
    bo_id = id_of(admin, "bo")
    admin.send(Server.notes.add(bo_id, "Wants a call first"))

    tab = admin.open_tab("/people")
    (name, slip) = each(("ann", "Make manager"), ("bo", "Withdraw invitation"))
    tab.click("Change {name}@example.com")
    tab.click(slip)
    expect ann.get("/answers.csv").status() == 403
    expect admin.send(Server.notes.about(bo_id)).size == 1
  })
}

// ## Two admins at once

// What the menu offers for a manager who has been invited.
table Choice  | label: Str            | confirmation: Str? {
  make_client | "Make client"         | "Yes, make client"
  make_admin  | "Make admin"          | "Yes, make admin"
  disable     | "Disable"             | none
  send_link   | "Send a new link"     | none
  withdraw    | "Withdraw invitation" | "Withdraw it"
}

// A plain model of an invitee's row. It's none once they've been withdrawn.
data Row { name: Text, role: Role, standing: Standing }

fn row_after(choice: Choice, before: Row?) -> Row? {
  row = try before
  match choice {
    :make_client => Row { ..row, role: :client }
    :make_admin => Row { ..row, role: :admin }
    :disable => Row { ..row, standing: :disabled }
    :send_link => row
    :withdraw => none
  }
}

fn choose(tab: BrowserTab, email: Str, choice: Choice) {
  tab.click("Change {email}")
  tab.click(choice.label)
  if choice.confirmation is some(label) { tab.click(label) }
}

test "a choice that arrives late does only what it says, whatever was done meanwhile"
    with scenarios, test_tabs {
  set_time_limit(5m)
  (late, meanwhile) = (Choice.all[each(0..Choice.all.size)], Choice.all[each(0..Choice.all.size)])
  play(() => {
    (admin, al) = (signed_in("admin"), joined("al", :admin))
    admin.send(Server.people.invite("Eve", "", "eve@example.com", :manager))
    (slow_tab, other_tab) = (admin.open_tab("/people"), al.open_tab("/people"))
    slow_tab.set_network(:late_request(5s))
    choose(slow_tab, "eve@example.com", late)

    renaming = Edit.of(Details { name: "Eve", company: "" }, Details { name: "Eva", company: "" })
    _ = al.send(Server.people.change_details(id_of(al, "eve"), renaming))
    choose(other_tab, "eve@example.com", meanwhile)
    wait(10s)

    renamed = Row { name: "Eva", role: :manager, standing: :invited }
    eve = al.send(Server.people.list()).first_where(it => it.email == "eve@example.com")
    expect eve.map(it => Row { name: it.details.name, role: it.role, standing: it.standing })
      == row_after(late, row_after(meanwhile, renamed))
  })
}
