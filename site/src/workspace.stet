// What the author has pasted and decided, which is saved in the browser, and all that follows from
// it. Each input is saved and read by itself, so that typing in the list doesn't read a tree again.
import storage
import ./core/conversion { Conversion }
import ./core/decisions { Choice, Question }
import ./core/example
import ./core/links { Candidate, Written }
import ./core/outline
import ./core/published { Format }
import ./core/rule { Rule }
import ./core/shorthand
import ./core/source { Problem }
import ./core/translation { Crosswalk }
import ./core/typed
import ./core/work { Work }

pub table Input | title: Str {
  list          | "Code list"
  old_tree      | "Old edition"
  new_tree      | "New edition"
  link_table    | "Link table"
  own_rows      | "My own rows"
}

// A real classification is too large for a slot, so these texts are records.
live saved_texts = storage.records<Text>("inputs", shows_notice: false)
live old_tree = @saved_texts.all.get(Input.old_tree.name) else example.old_tree
live new_tree = @saved_texts.all.get(Input.new_tree.name) else example.new_tree
live link_table = @saved_texts.all.get(Input.link_table.name) else example.link_table
live own_rows = @saved_texts.all.get(Input.own_rows.name) else ""

// This is a record too, so that it's kept as surely as the table that it describes.
live saved_formats = storage.records<Format>("formats", shows_notice: false)
pub live format = @saved_formats.all.get(Input.link_table.name) else Format {}

live saved_rules = storage.slot("rules", example.book, shows_notice: false)

// The author has one rule engine, so all rules share this.
live saved_stars = storage.slot("stars", false, shows_notice: false)
pub live has_stars = @saved_stars.value

pub live is_loading = @saved_texts.is_loading or @saved_formats.is_loading

pub live has_save_failed = @saved_texts.has_failed
  or @saved_formats.has_failed
  or @saved_rules.has_failed
  or @saved_stars.has_failed

pub live has_load_failed = @saved_texts.is_unavailable
  or not @saved_texts.unreadable.is_empty()
  or @saved_formats.is_unavailable
  or not @saved_formats.unreadable.is_empty()
  or @saved_rules.is_unreadable
  or @saved_stars.is_unreadable

// Each tab can be on a rule of its own.
live chosen_id = storage.slot("chosen-rule", 1, area: :session)

pub live rules = @saved_rules.value.rules
pub live rule: Rule = @saved_rules.value.find_or_first(@chosen_id.value)

live old_outline = outline.read(@old_tree)
live new_outline = outline.read(@new_tree)
pub live old_edition = @old_outline.edition
pub live new_edition = @new_outline.edition

live list = @rule.list
live made_decisions = @rule.decisions
pub live reading = shorthand.read(@old_edition, @list)
pub live listed_count = @reading.is_listed.count(is_listed => is_listed)

live written: Written? = if @format.is_published {
  published.read(@old_edition, @new_edition, @link_table, @format)
} else {
  typed.read(@old_edition, @new_edition, @link_table)
}

pub live needs_columns = @written is none
live own_written = typed.read(@old_edition, @new_edition, @own_rows)

live table = if @written is some(written) {
  links.settle(@old_edition, @new_edition, written, @own_written)
} else {
  links.without_table(@own_written)
}

pub live candidates: List<Candidate> = if waits_for(:link_table) is none {
  @table.candidates
} else {
  []
}

pub live crosswalk = Crosswalk {
  old_edition: @old_edition,
  new_edition: @new_edition,
  links: @table.links,
}

// The conversion of as much of the list as can be read, so that its picture stays during typing.
pub live sketch: Conversion? = if is_ready(:link_table) and is_ready(:own_rows) {
  conversion.convert(@crosswalk, @reading.is_listed, @made_decisions)
} else {
  none
}

// One mistyped code could hide a blend, so there's no outcome until all the inputs are sound.
pub live unready_inputs = Input.all.filter(input => not is_ready(input))
pub live outcome: Conversion? = if @unready_inputs.is_empty() { @sketch } else { none }

pub fn text(input: Input) -> Text {
  match input {
    :list => @list
    :old_tree => @old_tree
    :new_tree => @new_tree
    :link_table => @link_table
    :own_rows => @own_rows
  }
}

pub fn set_text(input: Input, text: Str) { set_text_for(@rule.id, input, text) }

// These two are for code that waits, since another rule may be showing afterward. Only the list
// differs from rule to rule, and it's none once its rule has been deleted.
pub fn text_for(rule_id: Int, input: Input) -> Text? {
  if input == :list { @rules.first_where(rule => rule.id == rule_id)?.list } else { text(input) }
}

pub fn set_text_for(rule_id: Int, input: Input, text: Str) {
  match input {
    :list => @saved_rules.change(book => book.change(rule_id, rule => rule.list = text))
    :old_tree | :new_tree | :link_table | :own_rows => @saved_texts.set(input.name, text)
  }
}

pub fn set_format(format: Format) { @saved_formats.set(Input.link_table.name, format) }
pub fn set_stars(has_stars: Bool) { @saved_stars.set(has_stars) }

pub fn carry_on(codes: [Text]) { set_text(:own_rows, typed.with_self_links(@own_rows, codes)) }

// Returns an edition that this input's codes are looked up in, if that isn't ready yet.
pub fn waits_for(input: Input) -> Input? {
  if input is :list | :link_table | :own_rows and not is_ready(:old_tree) { return :old_tree }
  if input is :link_table | :own_rows and not is_ready(:new_tree) { return :new_tree }
  none
}

// Without its editions, every code in a list or a link would be an error, so none is shown.
pub fn problems(input: Input) -> List<Problem> {
  if waits_for(input) is not none { return [] }
  match input {
    :list => @reading.problems
    :old_tree => @old_outline.problems
    :new_tree => @new_outline.problems
    :link_table => @table.problems
    :own_rows => @table.own_problems
  }
}

// How many codes, links or rows were read.
pub fn count(input: Input) -> Int {
  match input {
    :list => @listed_count
    :old_tree => @old_edition.leaves().size
    :new_tree => @new_edition.leaves().size
    :link_table => @table.links.size
    :own_rows => @own_written.row_count
  }
}

// A row such as "A1 -> none" makes a table, though it links nothing.
pub fn is_empty(input: Input) -> Bool {
  if input == :link_table { not @table.has_rows } else { count(input) == 0 }
}

pub fn is_ready(input: Input) -> Bool {
  // These are optional, so only an error in them holds anything back.
  if input == :own_rows { return not source.has_errors(problems(input)) }
  waits_for(input) is none and not is_empty(input) and not source.has_errors(problems(input))
}

pub fn all_work() -> Work {
  Work {
    old_tree: @old_tree,
    new_tree: @new_tree,
    link_table: @link_table,
    format: @format,
    own_rows: @own_rows,
    has_stars: @has_stars,
    book: @saved_rules.value,
  }
}

pub fn replace_all(next: Work) {
  set_text(:old_tree, next.old_tree)
  set_text(:new_tree, next.new_tree)
  set_text(:link_table, next.link_table)
  set_format(next.format)
  set_text(:own_rows, next.own_rows)
  set_stars(next.has_stars)
  @saved_rules.set(next.book)
  switch_to(next.book.rules[0].id)
}

pub fn switch_to(id: Int) { @chosen_id.set(id) }
pub fn add_rule() { switch_to(@saved_rules.change(book => book.add())) }
pub fn delete_rule(seen: Rule) -> Bool { @saved_rules.change(book => book.remove(seen)) }
pub fn rename_rule(name: Str) { change_rule(rule => rule.name = name) }

fn change_rule(make_change: pure fn(edit Rule)) {
  id = @rule.id
  @saved_rules.change(book => book.change(id, make_change))
}

// A lapsed decision goes by its own question, since its code may no longer be in the edition.
pub fn forget(question: Question) { change_rule(rule => rule.withdraw(question)) }

// These three take the position of a code in the new edition.
pub fn decide(at: Int, choice: Choice) {
  question = question_about(at) else return
  change_rule(rule => rule.decide(question, choice))
}

pub fn withdraw(at: Int) {
  if question_about(at) is some(question) { forget(question) }
}

pub fn give_reason(at: Int, reason: Str) {
  question = question_about(at) else return
  change_rule(rule => rule.give_reason(question, reason))
}

fn question_about(at: Int) -> Question? {
  decisions.question(@crosswalk, at, (try @outcome).sources[at])
}
