// What a combobox offers. It draws every option, and there may be hundreds of companies.
import text_search

const short_list = 50

// Those that begin with what's typed come first, so that a short name can always be reached.
pub fn among<T: Copy + Owned>(options: [T], typed: Str, label: fn(T) -> Text) -> List<T> {
  wanted = text_search.fold(typed.trim())
  var found = options.filter(it => text_search.fold(label(it)).contains(wanted))
  found.sort_by(it => not text_search.fold(label(it)).starts_with(wanted))
  found.truncate(min(found.size, short_list))
  found
}

test "a short name isn't crowded out by the longer ones that have it in them" {
  names: List<Text> = List.filled_by(500, i => "Abbey {i}") + ["EY"]
  expect among(names, "ey ", name => name)[..2] == ["EY", "Abbey 0"]
  expect among(names, "", name => name).size == 50
}
