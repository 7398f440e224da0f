import server/scenarios
import ./account { signed_in }
import ./main { play }
import ./rounds { open_round }
import ./sample { sample_firm }

test "any two rounds can be compared, and the older always comes first" with scenarios {
  play(() => {
    manager = sample_firm()
    for (from, to) in [(1, 3), (3, 1)] {
      expect manager.send(Server.comparison.between(from, to))?.bridge
        == Bridge { start: -1, went_silent: 1, changed_minds: 1, new_voices: 0, end: 1 }
    }

    expect manager.send(Server.comparison.between(2, 2)) fails e and e.kind is :invalid
    expect manager.send(Server.comparison.between(2, 9)) fails e and e.kind is :not_found
    expect signed_in("Ann").send(Server.comparison.between(1, 2)) fails e and e.kind is :forbidden
  })
}

test "an open round is only compared unasked if there's no other pair" with scenarios {
  play(() => {
    manager = signed_in("admin")
    expected: List<(Int, Int)?> = [none, (1, 2), (1, 2), (2, 3)]
    for i, ids in expected {
      id = open_round(manager, "Q{i}")
      compared = manager.send(Server.comparison.between(none, none))
      expect compared.map(it => (it.earlier.id, it.later.id)) == ids
      manager.send(Server.rounds.close(id))
    }
  })
}
