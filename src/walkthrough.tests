// Follows the example under "Trying it" in README.md, so change the two together.
import test_tabs { BrowserTab, open_tab, role }
import server/scenarios { checkpoint }
import ./helpers { mailed_code }
import ./main { play }
import ./page_helpers { chart_figures, sign_in_by_form }

const clients: List<(Text, Text, Text)> = [
  ("Ann", "Acme", "ann"), ("Bo", "Acme", "bo"), ("Cy", "Birch", "cy"),
]

fn run_round(admin: BrowserTab, private: BrowserTab, name: Str, ratings: [(Str, Str)]) {
  admin.click("Rounds")
  admin.click("Open a round")
  admin.type("Name", name)
  admin.click("Open the round")
  for (client, rating) in ratings {
    private.visit("/")
    sign_in_by_form(private, client, "a-long-password")
    private.click(role(:radio, rating))
    private.click("Send my answer")
    private.click("Account menu")
    private.click("Sign out")
  }

  admin.click("Close the round")
  admin.click("Close it")
}

test "the example in README.md leads from an empty start to its chart" with scenarios, test_tabs {
  play(() => {
    (admin, since) = (open_tab("/"), checkpoint())
    sign_in_by_form(admin, "admin", "a-password")
    admin.click("Clients")
    admin.click("Invite a client")
    for (name, company, mailbox) in clients {
      admin.type("Their name", name)
      admin.type("Their company", company)
      admin.type("Their email", "{mailbox}@example.com")
      admin.click("Invite")
    }

    admin.click("Done")
    private = open_tab("/", browser: "private")
    for (name, _, _) in clients {
      private.visit("/reset#{mailed_code(name, since)}")
      private.type("Password", "a-long-password")
      private.click("Set password")
    }

    run_round(admin, private, "Q1", [("ann", "4"), ("bo", "10")])
    run_round(admin, private, "Q2", [("ann", "9"), ("cy", "9")])
    admin.click("Compare")
    expect admin.is_visible("The score rose by 2, from 0 to +2")
    expect chart_figures(admin) == ["0", "−1", "+2", "+1", "+2"]
  })
}
