import server/scenarios { anonymous }
import ./account { signed_in }
import ./answers { answer }
import ./main { play }
import ./people { invited }
import ./rounds { open_round }

test "only a manager gets the spreadsheet, in which a comment can't run as a formula"
    with scenarios {
  play(() => {
    (manager, (ann, _)) = (signed_in("admin"), invited("Ann", company: "Acme"))
    answer(ann, open_round(manager, "Spring"), 6, "=1+1")
    lines = manager.get("/answers.csv").body.lines().map(line => line.replace("\"", ""))
    expect lines[1..] == ["Spring,Ann,Acme,6,Critic,'=1+1"]
    expect ann.get("/answers.csv").status() == 403
    expect anonymous().get("/answers.csv").status() == 401
  })
}
