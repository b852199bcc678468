// The state of play, and every way to change it.
import extra/undo
import ./book { Level }
import ./deduction
import ./hint { Hint }
import ./marks { Mark }
import ./plain { SeekerIndex }
import ./progress { Progress, fresh_title }
import ./saving
import ./scene { Scene }
import ./sight { Spot }
import ./tally
import ./work { Work }

live saved = saving.keeper(on.outside_change: catch_up())

// Each tab has its own puzzle open, and begins with the one that was opened last.
var title = @saved.value.last_opened
var chosen_seeker: SeekerIndex? = none

var history = undo.History<Work>.new()

// This tab's moves are numbered, and Undo and Redo count as moves.
var latest_move = 0

var last_hint: Hint? = none

pub var pointed: Spot? = none

// What a click puts on a spot.
pub var tool = Mark.child

pub live so_far = @saved.value
pub live solved_titles = @saved.value.solved
live fresh_chart = @saved.value.fresh_chart

pub live fresh_level = Level.of(fresh_title, @fresh_chart)

live levels = if @fresh_level is some(fresh) { book.levels + [fresh] } else { book.levels }
pub live level_index = @levels.find_where(level => level.title == @title) else 0
pub live level = @levels[@level_index]
pub live is_fresh = @level.title == fresh_title
pub live puzzle = @level.puzzle()
pub live work = @saved.value.work_on(@level.title)

// The firm marks and the trial's together.
pub live marks = @work.together()

// Another tab may swap the fresh puzzle for one that doesn't have the chosen seeker.
pub live watcher = match @chosen_seeker {
  some(index) if index < @puzzle.sightings.size => index
  else => @puzzle.best_start()
}

pub live tallies = tally.of(@puzzle, @marks)
pub live has_work = @work != Work {}
pub live can_undo = @history.can_undo()
pub live can_redo = @history.can_redo()
pub live is_solved = @work.is_won(@puzzle)

pub live is_in_trial = @work.trial is not none
pub live meets_every_clue = @puzzle.is_solved_by(@marks.children(@puzzle.plain))
pub live broken = if @is_in_trial { deduction.first_broken(@puzzle, @marks) } else { none }
pub live can_rule_out = @work.supposition() is not none and @broken is not none

pub live can_hint = not @meets_every_clue
  and (not @is_in_trial or (@work.supposition() is not none and @broken is none))

// Beginning or keeping a trial changes no mark, but a hint from outside one has used the answer.
pub live hint = match @last_hint {
  some(last) if @can_hint and last.is_for_trial == @is_in_trial and last.still_applies(@marks) =>
    last
  else => none
}

pub live scene = Scene {
  puzzle: @puzzle,
  marks: @marks,
  trial: @work.trial,
  tallies: @tallies,
  watcher: @watcher,
  pointed: @pointed,
  hint: @hint,
  is_solved: @is_solved,
}

pub live next_unsolved = book.next_unsolved(@levels, @level_index, @solved_titles)

// The puzzle and the work that the history leads up to.
var last_seen = (@level, @work)

pub fn open(title: Str) {
  @title = title
  @chosen_seeker = none
  @pointed = none
  @last_hint = none
  catch_up()
  @saved.change(it => it.last_opened = title)
}

// Where a fresh puzzle has come from. One from a search always opens blank, but a link to the one
// that's here already opens it as it was left.
pub type Source = search | link

// Returns false, and changes nothing, if that would take marks that weren't in `agreed`.
pub fn open_fresh(written: Str, source: Source, agreed: Progress?) -> Bool {
  is_in_place = @saved.change(it => match source {
    :search => it.replace_fresh(written, agreed)
    :link => it.receive_fresh(written, agreed)
  })

  if is_in_place { open(fresh_title) }
  is_in_place
}

// Undo mustn't reach into another puzzle, or erase what another tab has done to this one.
fn catch_up() {
  if @last_seen == (@level, @work) { return }
  @last_seen = (@level, @work)
  @history.clear()
  @last_hint = none
}

pub fn watch_from(index: SeekerIndex) { @chosen_seeker = index }

pub fn point_at(spot: Spot?) { @pointed = spot }

pub fn pick_up(tool: Mark) { @tool = tool }

// Puts the mark on the spot, or takes it off if it's there already. A seeker is selected instead.
pub fn toggle(spot: Spot, mark: Mark) {
  if @puzzle.plain.seeker_at(spot) is some(index) { return watch_from(index) }
  if @is_solved { return }
  make_step(@work.painted([spot], if @marks.at(spot) == mark { :blank } else { mark }))
}

// Crosses out the blank spots that a drag has just passed over, and returns the drag's own latest
// move, to be passed in next time. A drag is one step to undo, unless another move comes between.
pub fn drag_over(spots: [Spot], own_move: Int?) -> Int? {
  blanks = @marks.blanks(spots).filter(spot => @puzzle.plain.spots.has(spot))
  if @is_solved or blanks.is_empty() { return own_move }

  // A drag can't make the supposition.
  if @is_in_trial and @work.supposition() is none { return own_move }
  made = @work.painted(blanks, :nobody)
  if own_move == @latest_move { save(made) } else { make_step(made) }
  @latest_move
}

// Shows a hint, or follows the one that's showing.
pub fn take_hint() {
  if not @can_hint { return }
  if @hint is some(shown) { return make_step(@work.painted(shown.spots, shown.mark)) }
  @last_hint = if @is_in_trial {
    hint.in_trial(@puzzle, @marks)
  } else {
    hint.about(@puzzle, @marks) else panic("an unsolved level always has a next move")
  }

  if @last_hint?.seeker is some(index) { watch_from(index) }
}

pub fn suppose() {
  if not @is_solved { make_step(@work.begun()) }
}

// Begins a trial with what the hint that's showing supposes.
pub fn try_hint() {
  (spot, mark) = @hint?.supposition() else return
  make_step(@work.begun().painted([spot], mark))
}

pub fn keep_trial() { make_step(@work.kept()) }

// The hint that began the trial would apply again, and its supposed marks would look left over.
pub fn drop_trial() {
  @last_hint = none
  make_step(@work.dropped())
}

pub fn rule_out() {
  if @can_rule_out { make_step(@work.ruled_out()) }
}

// Does nothing unless the open puzzle is still as it was when the player was asked.
pub fn start_over(asked_level: Level, asked_work: Work) {
  if @level == asked_level and @work == asked_work { make_step(Work {}) }
}

pub fn step_back() {
  var made = copy @work
  if @history.undo(edit made) { save(made) }
}

pub fn step_forward() {
  var made = copy @work
  if @history.redo(edit made) { save(made) }
}

// A click on a locked spot changes nothing, and so isn't a step.
fn make_step(made: Work) {
  if made == @work { return }
  @history.record(@work)
  save(made)
}

fn save(made: Work) {
  @latest_move += 1
  (shown, open_title, is_won) = (copy @saved.value, copy @level.title, made.is_won(@puzzle))
  @saved.change(it => it.keep(shown, open_title, made, is_won))
  @last_seen = (@level, @work)
}
