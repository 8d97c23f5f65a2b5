// The state of the placement table, and what the registrar can do to it. This module knows nothing
// about the screen or the disk.
import ./concerns { Concern }
import ./flags { Flags }
import ./friendships { is_with_a_friend, is_with_an_enrolled_friend }
import ./harms { Harms }
import ./names { label, name_of, sort_key }
import ./snapshot { Snapshot }
import ./year { Details, Id, Letter, Year, asks_for, keeps_links, must_be_apart }

const max_undo_steps = 500

pub table Order    | label: Str      | next: Order {
  by_name          | "name"          | :by_class
  by_class         | "class"         | :by_current_class
  by_current_class | "current class" | :by_name
}

pub data Notice { text: Text = "", is_warning: Bool = false, is_about_saving: Bool = false }

spec fn Notice.warns_that(self, sentence: [u8]) -> Bool { @is_warning and @text.contains(sentence) }

pub type Alert = warning(Text) | not_saved(Text)

type Step { before: Snapshot, selected: Id?, description: Text }

pub type App {
  now: Snapshot,
  pub readonly order: Order = :by_name,
  // `show` works these two out after each change, and not for every frame.
  pub readonly rows: List<Id>,
  pub readonly concerns: List<Concern>,
  pub row: Size = 0,
  pub readonly notice: Notice = Notice {},
  pub readonly flags: Flags = Flags {},
  // Why the latest save failed, if it did. src/saving.stet reports it, and says when work is saved.
  pub readonly save_failure: Text? = none,
  past: List<Step> = [],
}
  // The table has a row for every child and nobody else, and its concerns are never out of date.
  claim is_permutation(@rows, @now.year.children.keys())
  claim @concerns == concerns.unresolved(@now.year)

  // However the year group changes, undo included, the notice has each warning about that change.
  claim every method {
    if @now.year != old @now.year {
      every sentence in concerns.warnings(Harms(old @now, @now.year)) {
        @notice.warns_that(sentence)
      }
    }
  }

  // Only undo forgets what a child had before Backspace, while they still have no class. The two
  // private methods go to whichever snapshot they're given.
  claim every method except [undo, advance, show] { @now.remembers(old @now) }

  // Whoever is harmed stays flagged until the harm is mended, or the registrar clears the flags.
  claim every method except [clear_flags] { @flags.follow(old @flags, old @now, @now.year) }
  claim @flags.are_true_of(@now.year)

  // A notice that changes aren't saved lasts no longer than the failure does.
  claim if @notice.is_about_saving { @save_failure is not none }

// There's nothing new to save or to undo.
spec fn App.is_unchanged_since(self, earlier: App) -> Bool {
  @now.year == earlier.now.year and @past == earlier.past
}

pub fn App.new(year: Year) -> App {
  App {
    now: Snapshot(year),
    rows: sorted_rows(year, :by_name),
    concerns: concerns.unresolved(year),
  }
}

pub fn App.year(self) -> read Frozen<Year> { @now.year }

pub fn App.selected(self) -> Id? { @rows.get(@row) }

// If that child isn't in the table, the selection stays on the same row.
pub fn App.select(edit self, id: Id?) {
  @row = @rows.find_where(each => each == id) else min(@row, max(@rows.size - 1, 0))
}

pub fn App.warn(edit self, text: Str) { @notice = Notice { text, is_warning: true } }

pub fn App.clear_flags(edit self) { @flags = Flags {} }

pub fn App.report_save_failure(edit self, reason: Str) { @save_failure = reason }

pub fn App.report_saved(edit self) {
  claim if not old @notice.is_about_saving { @notice == old @notice }

  @save_failure = none
  if @notice.is_about_saving { @notice = Notice {} }
}

// Returns false, and says why, if quitting would lose changes.
pub fn App.ask_to_quit(edit self) -> Bool {
  claim result == (old @save_failure is none)
  claim result or @notice.is_about_saving

  if @save_failure is none { return true }
  @notice = Notice {
    text: "Your changes aren't saved yet. To quit and lose them, press Ctrl-C.",
    is_warning: true,
    is_about_saving: true,
  }

  false
}

// Returns the messages that the registrar mustn't miss.
pub fn App.alerts(self) -> List<Alert> {
  claim if @notice.is_warning { result.has(:warning(@notice.text)) }
  claim if @save_failure is some(reason) { result.has(:not_saved("NOT SAVED: {reason}")) }

  var alerts = List<Alert>()
  if @notice.is_warning { alerts.push(:warning(@notice.text)) }
  if @save_failure is some(reason) { alerts.push(:not_saved("NOT SAVED: {reason}")) }
  alerts
}

// Says what has been done, and then any harm that it did.
fn notice_of(harms: Harms, description: Str) -> Notice {
  claim every sentence in concerns.warnings(harms) { result.warns_that(sentence) }

  warnings = concerns.warnings(harms)
  Notice { text: ([description] + warnings).join(" "), is_warning: not warnings.is_empty() }
}

pub fn App.change(edit self, take after: Year, description: Str) {
  claim identical(@now.year.value, old after)

  @advance(@now.followed_by(after), description)
}

// Every edit comes through here, so each can be undone.
fn App.advance(edit self, take next: Snapshot, description: Str) {
  if next.year != @now.year {
    if @past.size == max_undo_steps { _ = @past.remove(0) }
    @past.push(Step { before: @now, selected: @selected(), description })
  }

  @show(next, @selected(), description)
}

pub fn App.undo(edit self) {
  step = @past.pop() else return @warn("There's nothing to undo.")
  @show(step.before, step.selected, "Undone: {step.description}")
}

// Places the selected child, and goes on to the one who was next, so that classes can be typed
// straight down the column.
pub fn App.place_selected(edit self, class: Letter?) {
  claim if (old self).selected() is some(unplaced)
      and (old @now.year).class_of(unplaced) is not none
      and @now.year.class_of(unplaced) is none {
    @now.company_before_backspace.get(unplaced) is some(had)
      and (had != :no_friend) == is_with_a_friend(old @now.year, unplaced)
      and (had == :enrolled_friend) == is_with_an_enrolled_friend(old @now.year, unplaced)
  }

  id = @selected() else return
  name = label(@now.year, id)
  next = @rows.get(@row + 1) else id
  var after = copy @now.year.value
  after.place(id, class) catch refusal {
    return @warn(match refusal {
      :no_such_class(letter) => "There's no class {letter}."
      :has_left => "{name} has left, and can't be placed."
      :fixed_in(letter) => "{name} is fixed in {letter}. Press ! to free them."
    })
  }

  @advance(
    @now.followed_by(after, retyping: if class is none { id } else { none }),
    if class is some(letter) { "{name} is in {letter}." } else { "{name} is unplaced." },
  )
  @select(if class is none { id } else { next })
}

pub fn App.fix_or_free(edit self, id: Id) {
  name = label(@now.year, id)
  var after = copy @now.year.value
  after.set_fixed(id, not @now.year.child(id).is_fixed) catch _ {
    return @warn("{name} has no class, and can't be fixed.")
  }

  state = if after.fixed_class(id) is some(letter) { "fixed in {letter}" } else { "free to move" }
  @change(after, "{name} is {state}.")
}

pub fn App.add(edit self, details: Details) {
  var after = copy @now.year.value
  id = after.add(details)
  @change(after, "{label(after, id)} is added.")
  @select(id)
}

pub fn App.set_details(edit self, id: Id, details: Details) {
  var after = copy @now.year.value
  after.set_details(id, details)
  @change(after, "{label(after, id)} is updated.")
}

pub fn App.set_request(edit self, id: Id, friend: Id, is_wanted: Bool) {
  claim asks_for(@now.year, id, friend) == is_wanted
  claim if is_wanted {
    keeps_links(old @now.year, @now.year)
  } else {
    keeps_links(@now.year, old @now.year)
  }

  claim if asks_for(old @now.year, id, friend) == is_wanted { @is_unchanged_since(old self) }

  if @now.year.child(id).friends.has(friend) == is_wanted {
    return @report_no_change(
      "{label(@now.year, id)}'s request for {label(@now.year, friend)}",
      is_wanted,
    )
  }

  var after = copy @now.year.value
  after.set_request(id, friend, is_wanted)
  verb = if is_wanted { "asks" } else { "no longer asks" }
  @change(after, "{label(after, id)} {verb} to be with {label(after, friend)}.")
}

pub fn App.set_separation(edit self, a: Id, b: Id, is_wanted: Bool) {
  claim must_be_apart(@now.year, a, b) == is_wanted
  claim if is_wanted {
    keeps_links(old @now.year, @now.year)
  } else {
    keeps_links(@now.year, old @now.year)
  }

  claim if must_be_apart(old @now.year, a, b) == is_wanted { @is_unchanged_since(old self) }

  if @now.year.kept_apart_from(a).has(b) == is_wanted {
    return @report_no_change(
      "The separation of {label(@now.year, a)} and {label(@now.year, b)}",
      is_wanted,
    )
  }

  var after = copy @now.year.value
  after.set_separation(a, b, is_wanted)
  verb = if is_wanted { "are" } else { "are no longer" }
  @change(after, "{label(after, a)} and {label(after, b)} {verb} to be kept apart.")
}

fn App.report_no_change(edit self, link: Str, is_recorded: Bool) {
  state = if is_recorded { "is already recorded" } else { "isn't recorded, so nothing is removed" }
  @notice = Notice { text: "{link} {state}." }
}

pub fn App.delete(edit self, id: Id) {
  var after = copy @now.year.value
  after.delete(id)
  @change(after, "{label(@now.year, id)} is deleted.")
}

// A child who is unplaced is on no class list, which mustn't go unnoticed.
pub fn App.report_printed(edit self) {
  text = "Ready to print: for-parents/class-lists.html and staff-only/concerns.html."
  missing = @now.year.children.count(
    (_, child) => child.is_unplaced() and child.details.status == :enrolled
  )
  if missing == 0 {
    @notice = Notice { text }
  } else {
    @warn("{text}\n{missing.with_noun("unplaced child is", "unplaced children are")} on no list.")
  }
}

pub fn App.next_order(edit self) {
  @order = @order.next
  @show(@now, @selected(), "The table is in order of {@order.label}.")
}

fn App.show(edit self, take next: Snapshot, selected: Id?, description: Str) {
  harms = Harms(@now, next.year)
  @notice = notice_of(harms, description)
  @flags.update(harms)
  @now = next
  @rows = sorted_rows(@now.year, @order)
  @concerns = concerns.unresolved(@now.year)
  @select(selected)
}

// Those who have left come last. By class, the unplaced come first.
fn sorted_rows(year: Year, order: Order) -> List<Id> {
  claim every id, _ in year.children { result.has(id) }
  claim is_permutation(result, year.children.keys())

  year.children.keys().sorted_by(id => {
    child = year.child(id)
    group: Text = match order {
      :by_name => ""
      :by_class => if child.class is some(letter) { "{letter}" } else { "" }
      :by_current_class => sort_key(child.details.current_class)
    }

    (child.details.status == :left, group, sort_key(name_of(child.details)))
  })
}
