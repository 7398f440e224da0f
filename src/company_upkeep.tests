import calls { Edit }
import unicode
import server/scenarios { kill }
import ./clients
import ./companies
import ./comparison
import ./helpers {
  agreed_invitation, answer, assignments, clients_companies, company_called, company_names, id_of,
  joined, joined_with_id, move_to, open_round, rename_to, signed_in,
}
import ./main { play }
import ./older_release
import ./people
import ./state { CompanyName }

test "trimming a name leaves it the same company's" (name: CompanyName) {
  expect unicode.name_key(trimmed(name)) == unicode.name_key(name)
  expect trimmed(name).is_empty() == unicode.name_key(name).is_empty()
  expect trimmed(name).is_blank() == name.is_blank()
}

test "whatever is blank for a person's name is blank for a company's, and nothing else is"
    with scenarios {
  play(() => {
    (admin, _, _) = (signed_in("admin"), joined("ann", company: "Acme"), joined("bo"))
    others: List<Int> = [0x9, 0x85, 0xa0, 0xad, 0x1680, 0x3000, 0xfeff]

    // The block of General Punctuation has most of the characters that can't be seen.
    for code in others + List.filled_by(0x70, i => 0x2000 + i) {
      name = CompanyName(" {Char(code)}")
      is_name = state.UserName.of(name) is not none
      move_to(admin, "bo", name)
      expect company_names(admin).size == if is_name { 2 } else { 1 }
      expect (clients_companies(admin)[1] != "") == is_name
      move_to(admin, "bo", "")

      acme = company_called(admin, "Acme")
      reply = admin.post_call(Server.companies.rename(acme.id, none, Edit.of(acme.name, name)))
      expect reply.status() == if is_name { 200 } else { 400 }
      rename_to(admin, company_names(admin)[0], "Acme")
    }
  })
}

test "names that differ only in case or outer spaces are one company, which keeps its spelling"
    with scenarios {
  play(() => {
    (admin, _) = (signed_in("admin"), joined("ann", company: " École "))
    bo = joined("bo", company: "\u{a0}éCOLE")
    _ = (joined("cy", company: "Ecole"), joined("di", company: " \u{a0}"))
    expect company_names(admin).sorted() == ["Ecole", "École"]
    expect clients_companies(admin) == ["École", "École", "Ecole", ""]

    move_to(admin, "ann", "")
    move_to(admin, "bo", "ÉCOLE")
    answer(bo, open_round(admin, "Q1"), 9)
    expect admin.send(Server.people.list()).map(it => Text(it.details.company))
      == ["", "", "École", "Ecole", ""]
    expect admin.get("/answers.csv").body.lines()[1] == "Q1,bo,École,9,Fan,"
  })
}

test "a company exists while it has a client, even an invited or disabled one" with scenarios {
  play(() => {
    (admin, (_, mia_id)) = (signed_in("admin"), joined_with_id("mia", :manager, company: "ACME"))
    expect company_names(admin).is_empty()

    admin.send(Server.people.invite("Bo", "Acme", "bo@example.com", :client))
    admin.send(Server.people.set_disabled(id_of(admin, "bo"), true))
    expect company_names(admin) == ["Acme"]
    admin.send(Server.people.withdraw(id_of(admin, "bo")))
    expect company_names(admin).is_empty()

    admin.send(Server.people.set_role(mia_id, :client))
    expect company_names(admin) == ["ACME"]
    admin.send(Server.people.set_role(mia_id, :manager))
    expect company_names(admin).is_empty()

    for name in ["Birch", "Cole"] {
      admin.send(agreed_invitation(admin, "Cy", name, :client))
      expect company_names(admin) == [name]
    }

    admin.send(agreed_invitation(admin, "Cy", "Cole", :manager))
    expect company_names(admin).is_empty()
  })
}

test "a manager who has answered keeps their company in being" with scenarios {
  older_release.play(() => {
    (admin, (ann, ann_id)) = (signed_in("admin"), joined_with_id("ann", company: "Acme"))
    answer(ann, open_round(admin, "Q1"), 9)
    older_release.promote(ann_id)
    expect company_names(admin) == ["Acme"]
    move_to(admin, "ann", "Birch")
    expect company_names(admin) == ["Birch"]
  })
}

test "older data opens with one spelling for each company, which then stays" with scenarios {
  older_release.play_with_typed_companies([" Acme", "ACME ", " ", "birch", "Birch"], () => {
    admin = signed_in("admin")
    expect clients_companies(admin) == ["Acme", "Acme", "", "birch", "birch"]
    expect company_names(admin) == ["Acme", "birch"]

    found = admin.send(Server.companies.list())
    earliest = admin.send(Server.clients.list()).clients[0].client
    admin.send(Server.people.withdraw(earliest.id))
    kill()
    older_release.restart()
    expect admin.send(Server.companies.list()) == found
  })
}

test "an older release's company with a blank name goes, and the firm's figures stay"
    with scenarios {
  older_release.play_with_blank_company(() => {
    admin = signed_in("admin")
    expect assignments(admin) == "Acme (Admin)"
      and clients_companies(admin).sorted() == ["", "Acme"]
    compared = admin.send(Server.comparison.between(1, 2)) else panic("both exist")
    expect (compared.bridge.start, compared.bridge.changed_minds, compared.bridge.end)
      == (0, -1, -1)
    expect compared.company_rows.map(it => "{it.name} {it.bridge.change()}")
      == ["Acme -2", "No company 1"]

    move_to(admin, "bo", "Elm")
    expect assignments(admin) == "Acme (Admin), Elm"
  })
}

test "a blank that was typed before there were companies doesn't become one" with scenarios {
  older_release.play_with_typed_companies(["\u{2060}", "Acme"], () => {
    admin = signed_in("admin")
    expect clients_companies(admin) == ["", "Acme"] and company_names(admin) == ["Acme"]
  })
}
