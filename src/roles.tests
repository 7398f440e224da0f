// Who can come to be a manager or an admin.
import server/scenarios { Checkpoint, TestClient, anonymous, checkpoint, wait }
import ./account { mailed_code, signed_in }
import ./main { play }
import ./people { id_of, invited }
import ./reset

// Returns the code in their link.
fn invite(staff: TestClient, name: Str, role: Role) -> Text {
  since = checkpoint()
  staff.send(Server.people.invite(name, "", "{name}@example.com", role))
  mailed_code(name, since)
}

// Returns the role that they get in with, or none if the link doesn't work.
fn follow_link(name: Str, code: Str) -> Role? {
  reply = anonymous().post_call(Server.reset.set_password(code, "a-password"))
  if reply.status() == 403 { return none }
  signed_in(name).send(Server.account.me()).role
}

fn disabled_names(staff: TestClient) -> List<Text> {
  everyone = staff.send(Server.people.list())
  everyone.filter(it => it.standing is :disabled).map(it => Text(it.details.name))
}

// ## Removing an admin

test "an admin who is removed can't come back by an invitation" with scenarios {
  play(() => {
    (admin, (lee, lee_id)) = (signed_in("admin"), invited("lee", :admin))
    (x_code, y_code, z_code) =
      (invite(lee, "x", :admin), invite(lee, "y", :client), invite(lee, "z", :client))
    y_id = id_of(lee, "y")
    lee.send(Server.people.set_role(y_id, :manager))

    admin.send(
      each(Server.people.set_disabled(lee_id, true), Server.people.set_role(lee_id, :manager))
    )
    expect follow_link("x", x_code) is none and follow_link("y", y_code) is none
    expect disabled_names(admin).filter(name => name != "lee") == ["x", "y"]
    expect follow_link("z", z_code) == :client

    since = checkpoint()
    wait(11m)  // Nobody is mailed twice in ten minutes.
    for name in ["x", "y"] {
      anonymous().send(Server.reset.send_link("{name}@example.com"))
      wait(1m)
      expect since.outgoing_calls("MAIL {name}@example.com").is_empty()
    }

    expect lee.send(Server.people.set_disabled(y_id, false)) fails _
    admin.send(Server.people.set_disabled(y_id, false))
    admin.send(Server.people.send_new_link(y_id))
    expect follow_link("y", mailed_code("y", since)) == :manager
  })
}
