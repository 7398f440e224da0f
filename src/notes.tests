import test_tabs { css }
import server/scenarios
import ./helpers { id_of, joined, joined_with_id, signed_in }
import ./main { play }
import ./people

test "managers share their notes on a client, and each deletes only their own"
    with scenarios, test_tabs {
  play(() => {
    (admin, mia) = (signed_in("admin"), joined("mia", :manager))
    ((_, ann_id), (_, bo_id)) = (joined_with_id("ann"), joined_with_id("bo"))
    admin.send(Server.notes.add(ann_id, "Left a message"))
    admin.send(Server.notes.add(bo_id, "About someone else"))

    tab = mia.open_tab("/clients/{ann_id}")
    tab.type("New note", "She called back")
    tab.set_network(:lost_reply(1))
    tab.click("Add note")
    scenarios.wait(45s)
    expect tab.texts(css(".notes p")) == ["She called back", "Left a message"]
    expect tab.texts(css(".notes small")).map(line => Text(line.cut(',').0)) == ["mia", "Admin"]

    tab.click("Delete this note")
    tab.click("Delete it")
    [left] = mia.send(Server.notes.about(ann_id)) else panic("one should be left")
    expect mia.send(Server.notes.delete(ann_id, left.id)) fails e and e.kind is :forbidden
  })
}

test "not even an admin deletes another's note, except by withdrawing the invitation that it's about"
    with scenarios {
  play(() => {
    (admin, mia, (_, bo_id)) = (signed_in("admin"), joined("mia", :manager), joined_with_id("bo"))
    admin.send(Server.people.invite("Ann", "", "ann@example.com", :client))
    ann_id = id_of(admin, "ann")
    mia.send(Server.notes.add(ann_id, "Hasn't accepted"))
    mia.send(Server.notes.add(bo_id, "Called"))
    [about_bo] = mia.send(Server.notes.about(bo_id)) else panic("there should be one")
    expect admin.send(Server.notes.delete(bo_id, about_bo.id)) fails e and e.kind is :forbidden

    admin.send(Server.people.withdraw(ann_id))
    expect mia.send(Server.notes.about(ann_id)).is_empty()
    expect mia.send(Server.notes.about(bo_id)) == [about_bo]
    expect mia.send(Server.notes.add(ann_id, "Too late")) fails e and e.kind is :not_found
  })
}
