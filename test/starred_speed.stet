// Times the work that one key causes in a long list, with stars and with plain names. This is a
// script because a test's clock is simulated.
import /site/src/core/conversion
import /site/src/core/links { Link }
import /site/src/core/outline
import /site/src/core/shorthand
import /site/src/core/translation { Crosswalk }
import ./large_edition { branch, chapter, every_second }

// The page may take about twice as long with stars. Most of its time goes on drawing and saving,
// which is the same for both lists and is left out here.
const most_times_slower = 5

fn starred_lists() -> List<(Text, Text)> {
  chapters = large_edition.chapters().map(code => "{code}*").join("\n")
  [
    ("a branch on each line", every_second("\n", at => "{branch(at)}*")),
    ("percent signs on one line", every_second(", ", at => "{branch(at)}%")),
    ("leaves after except", every_second("\n", at => "{branch(at)}* except {branch(at)}.9*")),
    ("a chapter on each line", every_second("\n", at => "{chapter(at)}* except {branch(at)}*")),
    ("lines of exceptions", chapters + every_second("", at => "\nexcept {branch(at)}*")),
    ("codes that the edition doesn't have", every_second("\n", at => "{branch(at)}9*")),
  ]
}

// Returns the time, and which leaves were taken in.
fn time_key(crosswalk: Crosswalk, list: Str) -> (Duration, List<Bool>) {
  start = Clock.monotonic()
  is_listed = shorthand.read(crosswalk.old_edition, list).is_listed
  _ = conversion.convert(crosswalk, is_listed, [])
  (Clock.monotonic() - start, is_listed)
}

// A busy machine can slow any one run, so a list gets several tries.
fn keeps_up(crosswalk: Crosswalk, name: Str, starred: Str) -> Bool {
  plain = starred.replace("*", "").replace("%", "")
  for _ in 0..5 {
    (plain_time, plain_codes) = time_key(crosswalk, plain)
    (starred_time, starred_codes) = time_key(crosswalk, starred)
    Console.print("{name}: {starred_time} with stars, and {plain_time} without")
    if starred_codes != plain_codes { panic("the stars changed which codes are on the list") }
    if starred_time <= plain_time * most_times_slower { return true }
  }

  false
}

fn main() -> u8 {
  edition = outline.read(large_edition.tree()).edition
  links = edition.leaves().map(at => Link { from: at, to: at })
  crosswalk = Crosswalk { old_edition: edition, new_edition: edition, links }
  if starred_lists().all(((name, list)) => keeps_up(crosswalk, name, list)) { 0 } else { 1 }
}
