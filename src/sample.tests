// Three small firms for the scenes, whose figures can be worked out by hand. `sample_firm` has each
// kind of move between rounds, `firm_of_fans` has rounds with no client in common, and
// `firm_with_companies` has companies, an account manager and clients who are worth a call.
import server/scenarios { TestClient }
import ../share/score { Rating }
import ./helpers { answer, first_answer, give_to, joined, open_round, play_round, signed_in }
import ./rounds

// The ratings in `sample_firm`, where each client has a company of their own.
//
//             Q1   Q2   Q3   From Q2 to Q3
//     Ann      9    3   10   changed her mind, +2
//     Bo      10    9    8   changed his mind, -1
//     Cy       5    9   10   stayed a fan
//     Di       4   10        went silent, -1
//     Ed            9        went silent, -1
//     Flo      6         2   came back, -1
//     Gus                7   is new, 0
//     Hal           7        went silent, 0
//     Score   -1   +3   +1
const sample_ratings: List<(Text, List<Rating?>)> = [
  ("Ann", [9, 3, 10]),
  ("Bo", [10, 9, 8]),
  ("Cy", [5, 9, 10]),
  ("Di", [4, 10, none]),
  ("Ed", [none, 9, none]),
  ("Flo", [6, none, 2]),
  ("Gus", [none, none, 7]),
  ("Hal", [none, 7, none]),
]

// Plays out those rounds, whose ids are 1 to 3, and returns a manager.
pub fn sample_firm(leave_last_open: Bool = false) -> TestClient {
  manager = signed_in("admin")
  clients = sample_ratings.map(((name, _)) => joined(name, company: "{name} Ltd"))
  for quarter in 1..=3 {
    round = open_round(manager, "Q{quarter}")
    for i, (name, ratings) in sample_ratings {
      rating = ratings[quarter - 1] else continue
      _ = clients[i].send(first_answer(round, rating, "{name} on Q{quarter}"))
    }

    if quarter < 3 or not leave_last_open { manager.send(Server.rounds.close(round)) }
  }

  manager
}

// A firm whose clients come and go, and always give 10. Returns a manager.
pub fn firm_of_fans() -> TestClient {
  manager = signed_in("admin")
  for name in ["A", "B", "C"] { _ = joined(name) }
  play_round(manager, "Q1", [("A", 10)])
  play_round(manager, "Q2", [("B", 10)])
  play_round(manager, "Q3", [("C", 10)])
  play_round(manager, "Q4", [("A", 10), ("C", 10)])
  play_round(manager, "Q5", [])
  manager
}

// A firm with two closed rounds. Returns Mia, who is the account manager of Birch and Cole.
// "Worth a call" is Ann, Cy, Bo, Gus.
//
//     Acme: Ann 9 → 3, Bo 10 → –, Cy – → 6        Dune: Jo, who hasn't answered
//     Birch: Di 5 → 9, Ed 8 → 7, Flo – → 10       No company: Ivy 4 → 8
//     Cole: Gus 9 → –, Hal – → 10
pub fn firm_with_companies() -> TestClient {
  typed: List<(Text, Text)> = [
    ("Ann", "Acme"), ("Bo", "Acme"), ("Cy", " ACME "), ("Di", "Birch"), ("Ed", "Birch"),
    ("Flo", "Birch"), ("Gus", "Cole"), ("Hal", "Cole"), ("Ivy", ""), ("Jo", "Dune"),
  ]

  for (name, company) in typed { _ = joined(name, company: company) }
  mia = joined("Mia", :manager)
  for company in ["Birch", "Cole"] { give_to(mia, company, "Mia") }
  play_round(mia, "Q1", [("Ann", 9), ("Bo", 10), ("Di", 5), ("Ed", 8), ("Gus", 9), ("Ivy", 4)])
  second = open_round(mia, "Q2")
  answer_as_in_q2(second)
  mia.send(Server.rounds.close(second))
  mia
}

// For a round of `firm_with_companies`.
pub fn answer_as_in_q2(round: Int, apart_from: [Str] = []) {
  ratings: List<(Text, Rating)> = [
    ("Ann", 3), ("Cy", 6), ("Di", 9), ("Ed", 7), ("Flo", 10), ("Hal", 10), ("Ivy", 8),
  ]

  for (name, rating) in ratings {
    if not apart_from.has(name) { answer(signed_in(name), round, rating) }
  }
}
