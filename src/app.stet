// The state of the placement table, and what the registrar can do to it. This module knows nothing
// about the screen or the disk.
import ./concerns { Concern }
import ./flags { Flags }
import ./friendships { Memory, company, is_with_a_friend, is_with_an_enrolled_friend }
import ./names { label, name_of, sort_key }
import ./year { Details, Id, Letter, Year, asks_for, keeps_links, must_be_apart }

const max_undo_steps = 500

pub table Order    | label: Str      | next: Order {
  by_name          | "name"          | :by_class
  by_class         | "class"         | :by_current_class
  by_current_class | "current class" | :by_name
}

pub data Notice { text: Text = "", is_warning: Bool = false, is_about_saving: Bool = false }

spec fn Notice.warns_that(self, sentence: [u8]) -> Bool { @is_warning and @text.contains(sentence) }

type Step { before: Frozen<Year>, memory: Frozen<Memory>, selected: Id?, description: Text }
  claim every id, _ in @memory { is_without_class(@before, id) }

pub type App {
  pub readonly year: Frozen<Year>,
  pub readonly order: Order = :by_name,
  // `show` works these two out after each change, and not for every frame.
  pub readonly rows: List<Id>,
  pub readonly concerns: List<Concern>,
  pub row: Size = 0,
  pub readonly notice: Notice = Notice {},
  pub readonly flags: Flags = Flags {},
  // Why the last change isn't on the disk, if it isn't.
  pub readonly save_failure: Text? = none,
  memory: Memory = Map(),
  past: List<Step> = [],
}
  // The table has a row for every child and nobody else, and its concerns are never out of date.
  claim is_permutation(@rows, @year.children.keys())
  claim @concerns == concerns.unresolved(@year)

  // However the year group changes, undo included, the notice has each warning about that change.
  claim every method {
    if @year != old @year {
      every sentence in concerns.warnings(old @year, old @memory, @year) {
        @notice.warns_that(sentence)
      }
    }
  }

  // What a child had before Backspace is remembered for just as long as they're without a class.
  claim every id, _ in @memory { is_without_class(@year, id) }
  claim every method except [undo] {
    every id, had in old @memory {
      if is_without_class(@year, id) { @memory.get(id) == had }
    }
  }

  // Whoever is harmed stays flagged until the harm is mended, or the registrar clears the flags.
  claim every method except [clear_flags] {
    @flags.follow(old @flags, old @year, old @memory, @year)
  }
  claim @flags.are_true_of(@year)

  // A notice that changes aren't saved lasts no longer than the failure does.
  claim if @notice.is_about_saving { @save_failure is not none }

// There's nothing new to save or to undo.
spec fn App.is_unchanged_since(self, earlier: App) -> Bool {
  @year == earlier.year and @past == earlier.past
}

fn is_without_class(year: Year, id: Id) -> Bool {
  year.children.get(id) is some(child) and child.class is none
}

pub fn App.new(year: Year) -> App {
  App {
    year: Frozen.of(year),
    rows: sorted_rows(year, :by_name),
    concerns: concerns.unresolved(year),
  }
}

pub fn App.selected(self) -> Id? { @rows.get(@row) }

// If that child isn't in the table, the selection stays on the same row.
pub fn App.select(edit self, id: Id?) {
  @row = @rows.find_where(each => each == id) else min(@row, max(@rows.size - 1, 0))
}

pub fn App.warn(edit self, text: Str) { @notice = Notice { text, is_warning: true } }

pub fn App.clear_flags(edit self) { @flags = Flags {} }

pub fn App.report_save_failure(edit self, reason: Str) { @save_failure = reason }

pub fn App.report_saved(edit self) {
  claim if not old @notice.is_about_saving { @notice == old @notice }

  @save_failure = none
  if @notice.is_about_saving { @notice = Notice {} }
}

// Returns false, and says why, if quitting would lose changes.
pub fn App.ask_to_quit(edit self) -> Bool {
  claim result == (old @save_failure is none)
  claim result or @notice.is_about_saving

  if @save_failure is none { return true }
  @notice = Notice {
    text: "Your changes aren't saved yet. To quit and lose them, press Ctrl-C.",
    is_warning: true,
    is_about_saving: true,
  }

  false
}

// Returns the messages that the registrar mustn't miss.
pub fn App.alerts(self) -> List<Text> {
  claim if @notice.is_warning { result.has(@notice.text) }
  claim if @save_failure is some(reason) { result.has("NOT SAVED: {reason}") }

  var alerts = List<Text>()
  if @notice.is_warning { alerts.push(@notice.text) }
  if @save_failure is some(reason) { alerts.push("NOT SAVED: {reason}") }
  alerts
}

// Says what has been done, and then any harm that it did.
fn notice_of(before: Year, memory: Memory, after: Year, description: Str) -> Notice {
  claim every sentence in concerns.warnings(before, memory, after) { result.warns_that(sentence) }

  warnings = concerns.warnings(before, memory, after)
  Notice { text: ([description] + warnings).join(" "), is_warning: not warnings.is_empty() }
}

// Every edit comes through here, so each can be undone.
pub fn App.change(edit self, after: Year, description: Str) {
  claim @year.value == after

  if after != @year.value {
    if @past.size == max_undo_steps { _ = @past.remove(0) }
    @past.push(Step {
      before: @year,
      memory: Frozen.of(@memory),
      selected: @selected(),
      description,
    })
  }

  @show(Frozen.of(after), @selected(), description)
}

pub fn App.undo(edit self) {
  step = @past.pop() else return @warn("There's nothing to undo.")
  @show(step.before, step.selected, "Undone: {step.description}")
  @memory = step.memory.value
}

// Places the selected child, and goes on to the one who was next, so that classes can be typed
// straight down the column.
pub fn App.place_selected(edit self, class: Letter?) {
  claim if (old self).selected() is some(unplaced)
      and (old @year).class_of(unplaced) is not none
      and @year.class_of(unplaced) is none {
    @memory.get(unplaced) is some(had)
      and (had != :no_friend) == is_with_a_friend(old @year, unplaced)
      and (had == :enrolled_friend) == is_with_an_enrolled_friend(old @year, unplaced)
  }

  id = @selected() else return
  name = label(@year, id)
  next = @rows.get(@row + 1) else id
  var after = copy @year.value
  after.place(id, class) catch refusal {
    return @warn(match refusal {
      :no_such_class(letter) => "There's no class {letter}."
      :has_left => "{name} has left, and can't be placed."
      :fixed_in(letter) => "{name} is fixed in {letter}. Press ! to free them."
    })
  }

  before = @year
  @change(
    after,
    if class is some(letter) { "{name} is in {letter}." } else { "{name} is unplaced." },
  )
  if class is none and before.class_of(id) is not none { @memory[id] = company(before, id) }
  @select(if class is none { id } else { next })
}

pub fn App.fix_or_free(edit self, id: Id) {
  name = label(@year, id)
  var after = copy @year.value
  after.set_fixed(id, not @year.child(id).is_fixed) catch _ {
    return @warn("{name} has no class, and can't be fixed.")
  }

  state = if after.fixed_class(id) is some(letter) { "fixed in {letter}" } else { "free to move" }
  @change(after, "{name} is {state}.")
}

pub fn App.add(edit self, details: Details) {
  var after = copy @year.value
  id = after.add(details)
  @change(after, "{label(after, id)} is added.")
  @select(id)
}

pub fn App.set_details(edit self, id: Id, details: Details) {
  var after = copy @year.value
  after.set_details(id, details)
  @change(after, "{label(after, id)} is updated.")
}

pub fn App.set_request(edit self, id: Id, friend: Id, is_wanted: Bool) {
  claim asks_for(@year, id, friend) == is_wanted
  claim if is_wanted { keeps_links(old @year, @year) } else { keeps_links(@year, old @year) }
  claim if asks_for(old @year, id, friend) == is_wanted { @is_unchanged_since(old self) }

  if @year.child(id).friends.has(friend) == is_wanted {
    return @report_no_change("{label(@year, id)}'s request for {label(@year, friend)}", is_wanted)
  }

  var after = copy @year.value
  after.set_request(id, friend, is_wanted)
  verb = if is_wanted { "asks" } else { "no longer asks" }
  @change(after, "{label(after, id)} {verb} to be with {label(after, friend)}.")
}

pub fn App.set_separation(edit self, a: Id, b: Id, is_wanted: Bool) {
  claim must_be_apart(@year, a, b) == is_wanted
  claim if is_wanted { keeps_links(old @year, @year) } else { keeps_links(@year, old @year) }
  claim if must_be_apart(old @year, a, b) == is_wanted { @is_unchanged_since(old self) }

  if @year.kept_apart_from(a).has(b) == is_wanted {
    return @report_no_change("The separation of {label(@year, a)} and {label(@year, b)}", is_wanted)
  }

  var after = copy @year.value
  after.set_separation(a, b, is_wanted)
  verb = if is_wanted { "are" } else { "are no longer" }
  @change(after, "{label(after, a)} and {label(after, b)} {verb} to be kept apart.")
}

fn App.report_no_change(edit self, link: Str, is_recorded: Bool) {
  state = if is_recorded { "is already recorded" } else { "isn't recorded, so nothing is removed" }
  @notice = Notice { text: "{link} {state}." }
}

pub fn App.delete(edit self, id: Id) {
  var after = copy @year.value
  after.delete(id)
  @change(after, "{label(@year, id)} is deleted.")
}

// A child who is unplaced is on no class list, which mustn't go unnoticed.
pub fn App.report_printed(edit self) {
  text = "Ready to print: for-parents/class-lists.html and staff-only/concerns.html."
  missing =
    @year.children.count((_, child) => child.is_unplaced() and child.details.status == :enrolled)
  if missing == 0 {
    @notice = Notice { text }
  } else {
    @warn("{text}\n{missing.with_noun("unplaced child is", "unplaced children are")} on no list.")
  }
}

pub fn App.next_order(edit self) {
  @order = @order.next
  @show(@year, @selected(), "The table is in order of {@order.label}.")
}

fn App.show(edit self, year: Frozen<Year>, selected: Id?, description: Str) {
  @notice = notice_of(@year, @memory, year, description)
  @flags.update(@year, @memory, year)
  @memory.retain((id, _) => is_without_class(year, id))
  @year = year
  @rows = sorted_rows(@year, @order)
  @concerns = concerns.unresolved(@year)
  @select(selected)
}

// Those who have left come last. By class, the unplaced come first.
fn sorted_rows(year: Year, order: Order) -> List<Id> {
  claim every id, _ in year.children { result.has(id) }
  claim is_permutation(result, year.children.keys())

  year.children.keys().sorted_by(id => {
    child = year.child(id)
    group: Text = match order {
      :by_name => ""
      :by_class => if child.class is some(letter) { "{letter}" } else { "" }
      :by_current_class => sort_key(child.details.current_class)
    }

    (child.details.status == :left, group, sort_key(name_of(child.details)))
  })
}
