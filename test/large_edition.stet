// An edition of 7,000 branches such as A001, in 26 chapters, with ten leaves under each. It isn't
// in a .tests file, since a script can't import those.

const chapter_size = 270
const branch_count = 7_000

// The chapter that a branch is in, and its own code. Branches are numbered from 0.
pub fn chapter(number: Int) -> Char { Char(u8('A' + number / chapter_size)) }
pub fn branch(number: Int) -> Text { "{chapter(number)}{(number % chapter_size).zero_pad(3)}" }

pub fn chapters() -> List<Char> {
  List.filled_by(branch_count.ceil_div(chapter_size), at => chapter(at * chapter_size))
}

pub fn tree() -> Text {
  var text = ""
  for number in 0..branch_count {
    if number % chapter_size == 0 { text.add("{chapter(number)} Chapter\n") }
    text.add("  {branch(number)} Fevers\n")
    for last in 0..10 { text.add("    {branch(number)}.{last} Fever\n") }
  }

  text
}

// Writes something about every second branch, given its number.
pub fn every_second(gap: Str, write: fn(Int) -> Text) -> Text {
  List.filled_by(branch_count / 2, at => write(2 * at)).join(gap)
}
