// Why the score moved between two rounds.
import fields
import ./score { group_of, is_nps, Rating, Tally }

// A round's answers, by client id.
pub type Ratings = Map<Text, Rating>

// In the order that they lead from the earlier round to the later one.
pub table Part  | label: Str {
  went_silent   | "Went silent"
  changed_minds | "Changed minds"
  new_voices    | "New voices"
}

// What one client said in each round. It's none for a round that they didn't answer.
pub data Move { before: Rating? = none, after: Rating? = none }

// A client who stayed in their group is in no part.
pub fn Move.part(self) -> Part? {
  claim (result == :went_silent) == (@before is not none and @after is none)
  claim (result == :new_voices) == (@before is none and @after is not none)
  claim (result == :changed_minds)
    == (@before is some(was)
      and @after is some(now)
      and ((was >= 9) != (now >= 9) or (was <= 6) != (now <= 6)))

  match (@before, @after) {
    (some(_), none) => :went_silent
    (none, some(_)) => :new_voices
    (some(before), some(after)) if group_of(before) != group_of(after) => :changed_minds
    else => none
  }
}

// How much this client moved the score, from -2 to 2.
pub fn Move.effect(self) -> Int {
  claim result == worth(@after) - worth(@before)

  // Nobody is blamed for a fall when their rating didn't drop, or moves the score from no part.
  claim if @before is some(was) and @after is some(now) and now >= was { result >= 0 }
  claim if @part() is none { result == 0 }

  weight(@after) - weight(@before)
}

fn weight(answer: Rating?) -> Int {
  claim result == worth(answer)

  if answer is some(rating) { group_of(rating).weight } else { 0 }
}

// The steps from one round's score to the other's.
pub data Bridge { start: Int, went_silent: Int, changed_minds: Int, new_voices: Int, end: Int }

pub Bridge is fields.Fields

pub fn Bridge.change(self) -> Int { @end - @start }

pub fn Bridge.step(self, part: Part) -> Int {
  match part {
    :went_silent => @went_silent
    :changed_minds => @changed_minds
    :new_voices => @new_voices
  }
}

pub fn Bridge.of_nobody() -> Bridge {
  Bridge { start: 0, went_silent: 0, changed_minds: 0, new_voices: 0, end: 0 }
}

// Counts one more client.
pub fn Bridge.plus(self, move: Move) -> Bridge {
  claim if adds_up(self) { adds_up(result) }
  claim result.start == @start + worth(move.before) and result.end == @end + worth(move.after)
  claim result.went_silent
    == @went_silent + if move.part() == :went_silent { move.effect() } else { 0 }
  claim result.changed_minds
    == @changed_minds + if move.part() == :changed_minds { move.effect() } else { 0 }
  claim result.new_voices
    == @new_voices + if move.part() == :new_voices { move.effect() } else { 0 }

  Bridge {
    start: @start + weight(move.before),
    went_silent: @went_silent + effect_of([move], :went_silent),
    changed_minds: @changed_minds + effect_of([move], :changed_minds),
    new_voices: @new_voices + effect_of([move], :new_voices),
    end: @end + weight(move.after),
  }
}

// `moves` is by client id.
pub data Explanation { moves: Map<Text, Move>, bridge: Bridge }

pub fn explain(earlier: Ratings, later: Ratings) -> Explanation {
  // The three parts add up exactly to the change in fans minus critics.
  claim result.bridge.start == score_of(earlier.entry_list())
  claim result.bridge.end == score_of(later.entry_list())
  claim adds_up(result.bridge)

  // Each client who answered has one move, which is in one part at most, and each part is made of
  // its own clients' moves. So nobody is counted twice, or left out.
  claim are_paired(result.moves, earlier, later)
  claim every part: Part {
    result.bridge.step(part)
      == result.moves.values().sum(move => if move.part() == part { move.effect() } else { 0 })
  }

  // The figures can be worked out from the moves alone, which is what a manager is shown.
  claim is_bridge_of(result.bridge, result.moves.values())

  moves = pair_up(earlier, later)
  all_moves = moves.values()
  proof parts_add_up(all_moves)
  bridge = Bridge {
    start: Tally.of(earlier.values()).score(),
    went_silent: effect_of(all_moves, :went_silent),
    changed_minds: effect_of(all_moves, :changed_minds),
    new_voices: effect_of(all_moves, :new_voices),
    end: Tally.of(later.values()).score(),
  }

  Explanation { moves, bridge }
}

fn effect_of(moves: [Move], part: Part) -> Int {
  moves.sum(move => if move.part() == part { move.effect() } else { 0 })
}

fn pair_up(earlier: Ratings, later: Ratings) -> Map<Text, Move> {
  claim are_paired(result, earlier, later)
  claim result.values().sum(move => move.effect())
    == score_of(later.entry_list()) - score_of(earlier.entry_list())
  claim result.values().sum(move => worth(move.before)) == score_of(earlier.entry_list())

  var moves = Map<Text, Move>()
  for client, rating in earlier {
    invariant every id: Text { moves.has(id) == (earlier.has(id) and not _rest.has(id)) }
    invariant every id, move in moves { move == Move { before: earlier.get(id) } }
    invariant moves.values().sum(move => move.effect())
      == score_of(_rest.entry_list()) - score_of(earlier.entry_list())
    invariant moves.values().sum(move => worth(move.before))
      == score_of(earlier.entry_list()) - score_of(_rest.entry_list())

    moves[client] = Move { before: rating }
  }

  for client, rating in later {
    invariant every id: Text {
      moves.has(id) == (earlier.has(id) or (later.has(id) and not _rest.has(id)))
        and moves.get(id)?.before == earlier.get(id)
        and moves.get(id)?.after == if _rest.has(id) { none } else { later.get(id) }
    }

    invariant moves.values().sum(move => move.effect())
      == score_of(later.entry_list())
        - score_of(_rest.entry_list())
        - score_of(earlier.entry_list())
    invariant moves.values().sum(move => worth(move.before)) == score_of(earlier.entry_list())

    moves[client] = Move { before: earlier.get(client), after: rating }
  }

  moves
}

// The same steps in NPS points. Those are a percentage, so a client's share of them depends on who
// else answered. This takes away the silent, then lets the rest change their minds, and then adds
// the new voices. Rounding the score at each stage, and not the steps, keeps the sum exact.
pub fn in_points(moves: [Move]) -> Bridge? {
  claim (result is not none) == has_stayer(moves)
  claim if result is some(points) { adds_up(points) and are_points_of(points, moves) }

  // A part with nobody in it is never blamed.
  claim every part: Part {
    if result is some(points) and every move in moves { move.part() != part } {
      points.step(part) == 0
    }
  }

  proof empty_parts_change_nothing(moves)
  stayers = moves.filter(move => move.before is not none and move.after is not none)
  start = try Tally.of(moves.filter_map(move => move.before)).points()
  stayers_before = try Tally.of(stayers.filter_map(move => move.before)).points()
  stayers_after = try Tally.of(stayers.filter_map(move => move.after)).points()
  end = try Tally.of(moves.filter_map(move => move.after)).points()
  Bridge {
    start,
    went_silent: stayers_before - start,
    changed_minds: stayers_after - stayers_before,
    new_voices: end - stayers_after,
    end,
  }
}

// ## What the claims mean
// These come from the rules. The only code that they call is Move's, whose claims say exactly what
// it returns.

pub spec fn worth(answer: Rating?) -> Int {
  match answer {
    some(9..=10) => 1
    some(0..=6) => -1
    else => 0
  }
}

spec fn score_of(answers: [MapEntry<Text, Rating>]) -> Int {
  answers.count(answer => answer.value >= 9) - answers.count(answer => answer.value <= 6)
}

pub spec fn adds_up(bridge: Bridge) -> Bool {
  bridge.went_silent + bridge.changed_minds + bridge.new_voices == bridge.end - bridge.start
}

spec fn are_paired(moves: Map<Text, Move>, earlier: Ratings, later: Ratings) -> Bool {
  every client: Text {
    moves.has(client) == (earlier.has(client) or later.has(client))
      and moves.get(client)?.before == earlier.get(client)
      and moves.get(client)?.after == later.get(client)
  }
}

pub spec fn is_bridge_of(bridge: Bridge, moves: [Move]) -> Bool {
  bridge.start == moves.sum(move => worth(move.before))
    and bridge.went_silent == share_of(moves, :went_silent)
    and bridge.changed_minds == share_of(moves, :changed_minds)
    and bridge.new_voices == share_of(moves, :new_voices)
    and bridge.end == moves.sum(move => worth(move.after))
}

pub spec fn share_of(moves: [Move], part: Part) -> Int {
  moves.sum(move => if move.part() == part { move.effect() } else { 0 })
}

// Whether any client answered both rounds.
pub spec fn has_stayer(moves: [Move]) -> Bool {
  any move in moves { move.before is not none and move.after is not none }
}

// The ends are the two rounds' NPS, and the stages between are the NPS of those who answered both.
pub spec fn are_points_of(points: Bridge, moves: [Move]) -> Bool {
  both = moves.filter(move => move.before is not none and move.after is not none)
  is_nps_of(points.start, moves.filter_map(move => move.before))
    and is_nps_of(points.start + points.went_silent, both.filter_map(move => move.before))
    and is_nps_of(points.end - points.new_voices, both.filter_map(move => move.after))
    and is_nps_of(points.end, moves.filter_map(move => move.after))
}

spec fn is_nps_of(points: Int, ratings: [Rating]) -> Bool {
  is_nps(
    points,
    ratings.count(rating => rating >= 9) - ratings.count(rating => rating <= 6),
    ratings.size,
  )
}

proof fn parts_add_up(moves: [Move]) {
  claim effect_of(moves, :went_silent)
      + effect_of(moves, :changed_minds)
      + effect_of(moves, :new_voices)
    == moves.sum(move => move.effect())
  claim moves.sum(move => move.effect())
    == moves.sum(move => worth(move.after)) - moves.sum(move => worth(move.before))

  if moves.size > 0 { parts_add_up(moves[..moves.size - 1]) }
}

proof fn empty_parts_change_nothing(moves: [Move]) {
  spec both = moves.filter(move => move.before is not none and move.after is not none)
  spec were = both.filter_map(move => move.before)
  spec are = both.filter_map(move => move.after)
  claim if every move in moves { move.part() != :went_silent } {
    were == moves.filter_map(move => move.before)
  }

  claim if every move in moves { move.part() != :changed_minds } {
    were.size == are.size
      and were.count(rating => rating >= 9) == are.count(rating => rating >= 9)
      and were.count(rating => rating <= 6) == are.count(rating => rating <= 6)
  }

  claim if every move in moves { move.part() != :new_voices } {
    are == moves.filter_map(move => move.after)
  }

  if moves.size > 0 { empty_parts_change_nothing(moves[..moves.size - 1]) }
}
