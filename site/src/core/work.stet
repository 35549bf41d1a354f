// Everything that an author has pasted and decided, as one file to keep or to pass on.
import json { Json }
import ./example
import ./published { Format }
import ./rulebook { Rulebook }

pub data Work {
  old_tree: Text,
  new_tree: Text,
  link_table: Text,
  format: Format = Format {},
  own_rows: Text = "",
  has_stars: Bool = false,
  book: Rulebook,
}

pub Work is Json { is_saved = true }

pub fn blank() -> Work {
  Work { old_tree: "", new_tree: "", link_table: "", book: rulebook.blank() }
}

pub fn from_example() -> Work {
  Work {
    old_tree: example.old_tree,
    new_tree: example.new_tree,
    link_table: example.link_table,
    book: example.book,
  }
}

pub fn Work.is_untouched(self) -> Bool { self == blank() or self == from_example() }
