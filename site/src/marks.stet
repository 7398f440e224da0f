// How a rating and a change are shown, wherever they appear.
import ../../share/score { group_of, Rating }

// A number with its sign, such as +3 or −3.
pub fn signed(number: Int) -> Text {
  if number > 0 { "+{number}" } else if number < 0 { "−{-number}" } else { "0" }
}

// A rating in its group's color, or a dash if there was no answer.
pub view RatingChip(rating: Rating?, ...span) {
  <span class="rating {rating.map(group_of)?.name else "unanswered"}" ...>
    if rating is some(given) {
      "{given}"
    } else {
      <span role="img" aria-label="No answer">"–"</span>
    }
  </span>
}
