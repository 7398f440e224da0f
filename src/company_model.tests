// Makes generated changes to people and companies on the real server, and after each compares what
// it shows with a plain model. The model is written from NOTES.md, with none of the app's code.
import server/scenarios { TestClient }
import ../share/scope { Scope }
import ../share/score { Rating }
import ./clients
import ./companies
import ./company_scores
import ./helpers { give_to, id_of, joined, lines_of, move_to, play_round, rename_to, signed_in }
import ./main { play }
import ./people
import ./state { CompanyName }

// Mia and Max begin as managers.
type Person = ann | bo | cy | di | mia | max

table Typed | text: Str {
  blank     | " "
  invisible | "\u{200b} \u{2060}"
  acme      | "Acme"
  shouted   | " ACME "
  birch     | "birch"
  cole      | "Cole"
}

// `rename` and `assign` are of the person's company.
type Step =
  | move_to(Typed)
  | rename(Typed)
  | assign(Person)
  | unassign
  | set_disabled(Bool)
  | set_manager(Bool)

type Steps = List<(Person, Step)> where 15 <= it.size <= 25

data Start { typed: Typed, before: Rating?, after: Rating? }

data Account {
  typed: Text,
  before: Rating?,
  after: Rating?,
  is_manager: Bool,
  is_disabled: Bool = false,
}

data Company { name: Text, manager: Person? = none }

// `accounts` is by Person, and `companies` by `plain` name.
data Model { accounts: List<Account> = [], companies: Map<Text, Company> = Map() }

fn plain(name: Str) -> Text {
  if name.is_blank() { "" } else { name.trim().lower_ascii() }
}

fn Account.has_answered(self) -> Bool { @before is not none or @after is not none }

fn Account.may_manage(self) -> Bool { @is_manager and not @is_disabled }

fn Model.settle(edit self) {
  var existing = Map<Text, Company>()
  for account in @accounts {
    key = plain(account.typed)
    if key.is_empty() or existing.has(key) or (account.is_manager and not account.has_answered()) {
      continue
    }

    var company = @companies.get(key) else Company { name: account.typed.trim() }
    if company.manager is some(who) and not @accounts[Int(who)].may_manage() {
      company.manager = none
    }

    existing[key] = company
  }

  @companies = existing
}

// Returns whether the step is allowed.
fn Model.apply(edit self, who: Person, step: Step) -> Bool {
  key = plain(@accounts[Int(who)].typed)
  company = copy @companies.get(key)
  match (step, company) {
    (:move_to(typed), _) => @accounts[Int(who)].typed = typed.text
    (:set_disabled(is_disabled), _) => @accounts[Int(who)].is_disabled = is_disabled
    (:set_manager(true), _) if @accounts[Int(who)].has_answered() => return false
    (:set_manager(is_manager), _) => @accounts[Int(who)].is_manager = is_manager
    (_, none) | (:rename(:blank | :invisible), _) => return false
    (:assign(manager), _) if not @accounts[Int(manager)].may_manage() => return false
    (:assign(manager), some(was)) => @companies[key] = Company { name: was.name, manager }
    (:unassign, some(was)) => @companies[key] = Company { name: was.name }
    (:rename(typed), some(was)) => {
      _ = @companies.swap_remove(key)
      edit kept = @companies.get_or_insert(plain(typed.text), Company { name: typed.text.trim() })
      if kept.manager is none { kept.manager = was.manager }
      for edit account in @accounts {
        if plain(account.typed) == key { account.typed = typed.text }
      }
    }
  }

  @settle()
  true
}

fn take_on_server(admin: TestClient, who: Person, step: Step) -> Bool {
  id = id_of(admin, who.name)
  name = admin.send(Server.clients.one(id)).person.details.company
  exists = admin.send(Server.companies.list()).any(it => it.name == name)
  {
    match step {
      :move_to(typed) => move_to(admin, who.name, CompanyName(typed.text))
      :set_disabled(is_disabled) => admin.send(Server.people.set_disabled(id, is_disabled))
      :set_manager(true) => admin.send(Server.people.set_role(id, :manager))
      :set_manager(false) => admin.send(Server.people.set_role(id, :client))
      _ if not exists => return false
      :rename(typed) => rename_to(admin, name, CompanyName(typed.text))
      :assign(manager) => give_to(admin, name, manager.name)
      :unassign => give_to(admin, name, none)
    }
  } catch refusal {
    expect refusal.kind is :invalid
    return false
  }

  true
}

fn score(ratings: [Rating?]) -> Int {
  Int(ratings.count(it => it is some(9 | 10))) - ratings.count(it => it is some(0..=6))
}

fn change(among: [Account]) -> Int {
  score(among.map(it => it.after)) - score(among.map(it => it.before))
}

fn sheet_line(name: Str, among: [Account]) -> Text {
  (start, end) = (score(among.map(it => it.before)), score(among.map(it => it.after)))
  silent = change(among.filter(it => it.after is none))
  stayed = change(among.filter(it => it.before is not none and it.after is not none))
  arrived = change(among.filter(it => it.before is none))
  "{name},{start},{silent},{stayed},{arrived},{end},{end - start}"
}

fn Model.sheet(self, is_wanted: fn(Company?) -> Bool) -> List<Text> {
  counted = @accounts.filter(it => it.has_answered() and is_wanted(@companies.get(plain(it.typed))))
  var rows = List<(Bool, Int, Text, Text)>()
  for key in @companies.keys() + [""] {
    there = counted.filter(it => plain(it.typed) == key)
    name = @companies.get(key)?.name else "No company"
    if not there.is_empty() {
      rows.push((key.is_empty(), change(there), key, sheet_line(name, there)))
    }
  }

  rows.sorted().map(row => row.3) + [sheet_line("Total", counted)]
}

fn sheet_of(admin: TestClient, scope: Scope) -> List<Text> {
  lines_of(admin, "/by-company.csv?from=1&to=2&only={scope.code()}")[1..]
}

fn Model.check(self, admin: TestClient) {
  listed = admin.send(Server.company_scores.latest()).companies
  expect listed.map(it => plain(it.company.name)) == @companies.keys().sorted()
  for company_scores.Scored { company, client_count, tally } in listed {
    expected = @companies.get(plain(company.name))
    there = @accounts.filter(it => plain(it.typed) == plain(company.name))
    expect expected?.name == company.name
      and expected?.manager.map(it => Text(it.name)) == company.manager?.name
    expect client_count == there.count(it => not it.is_manager and not it.is_disabled)
    expect tally.score() == score(there.map(it => it.after))
    expect tally.total() == there.count(it => it.after is not none)
    expect admin.send(Server.company_scores.of_company(company.id)).summaries[1].tally == tally
    expect sheet_of(admin, :company(company.id)) == @sheet(it => it == expected)
  }

  expect sheet_of(admin, :firm) == @sheet(_ => true)
  expect sheet_of(admin, :no_company) == @sheet(it => it is none)
  expect sheet_of(admin, :unassigned) == @sheet(it => it?.manager is none)
  for who in [Person.mia, Person.max] {
    expect sheet_of(admin, :manager(id_of(admin, who.name))) == @sheet(it => it?.manager == who)
  }
}

test "the companies agree with a plain model" (starts: [Start; 6], steps: Steps) with scenarios {
  set_time_limit(5m)
  play(() => {
    admin = signed_in("admin")
    var model = Model {}
    for who in Person.all {
      Start { typed, before, after } = starts[Int(who)]
      is_manager = who is :mia | :max
      _ = joined(who.name, if is_manager { :manager } else { :client }, company: typed.text)
      model.accounts.push(Account {
        typed: typed.text,
        before: if is_manager { none } else { before },
        after: if is_manager { none } else { after },
        is_manager,
      })

      model.settle()
    }

    play_round(
      admin,
      "Q1",
      Person.all.filter_map(who => some((who.name, try model.accounts[Int(who)].before))),
    )
    play_round(
      admin,
      "Q2",
      Person.all.filter_map(who => some((who.name, try model.accounts[Int(who)].after))),
    )
    first_steps: List<(Person, Step)> = [(:ann, :assign(:mia)), (:bo, :assign(:max))]
    for (who, step) in first_steps + steps {
      expect take_on_server(admin, who, step) == model.apply(who, step)
      model.check(admin)
    }
  })
}
