// Sorting ratings into groups, and adding them up to a score.
import fields

pub type Rating = Int where 0 <= it <= 10, "Choose a number from 0 to 10."

pub table Group | label: Str | plural: Str | range: Str | weight: Int {
  fan           | "Fan"      | "Fans"      | "9–10"     | 1
  neutral       | "Neutral"  | "Neutrals"  | "7–8"      | 0
  critic        | "Critic"   | "Critics"   | "0–6"      | -1
}

pub table group_of(rating: Rating) -> Group {
  0..=6 => :critic
  7..=8 => :neutral
  else  => :fan
}

// How many of a round's answers are in each group.
pub data Tally { fans: Size = 0, neutrals: Size = 0, critics: Size = 0 }

pub Tally is fields.Fields

pub fn Tally.of(ratings: [Rating]) -> Tally {
  claim result.fans == ratings.count(rating => rating >= 9)
  claim result.critics == ratings.count(rating => rating <= 6)
  claim result.total() == ratings.size

  var tally = Tally {}
  for rating in ratings {
    match group_of(rating) {
      :fan => tally.fans += 1
      :neutral => tally.neutrals += 1
      :critic => tally.critics += 1
    }
  }

  tally
}

pub fn Tally.count(self, group: Group) -> Int {
  match group {
    :fan => @fans
    :neutral => @neutrals
    :critic => @critics
  }
}

pub fn Tally.total(self) -> Int { @fans + @neutrals + @critics }

pub fn Tally.score(self) -> Int { @fans - @critics }

// The Net Promoter Score, which is the score as a percentage of the answers. A half is rounded away
// from zero, so that fans and critics are treated alike. With no answers there's none.
pub fn Tally.points(self) -> Int? {
  claim (result is none) == (@fans + @neutrals + @critics == 0)
  claim if result is some(nps) { is_nps(nps, @fans - @critics, @fans + @neutrals + @critics) }

  // It's never off the scale, or on the wrong side of zero.
  claim if result is some(nps) { -100 <= nps <= 100 }
  claim if result is some(nps) and @fans >= @critics { nps >= 0 }
  claim if result is some(nps) and @fans <= @critics { nps <= 0 }

  if @total() == 0 { return none }
  size = (200 * @score().abs() + @total()) / (2 * @total())
  if @score() < 0 { -size } else { size }
}

// Whether `points` is the whole number nearest to 100 * score / answers. Of two that are as near,
// it has to be the one further from zero. No number is the NPS of nobody.
pub spec fn is_nps(points: Int, score: Int, answers: Int) -> Bool {
  if answers == 0 { return false }
  twice_the_error = 2 * (points * answers - 100 * score)
  if score >= 0 {
    -answers < twice_the_error <= answers
  } else {
    -answers <= twice_the_error < answers
  }
}
