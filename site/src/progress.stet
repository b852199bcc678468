// What's kept in the browser between visits. Puzzles are known by their titles.
import json { Json }
import ./chart
import ./marks { Marks }
import ./work { Trial, Work }

pub const fresh_title = "A fresh plain"

pub data Progress {
  last_opened: Text = "",
  // These are the firm marks. A puzzle that has a trial is always here too, even if it has none.
  marks: Map<Text, Marks> = Map(),
  // These come before the wins, so that damage can't make a trial's title read as a win.
  trials: Map<Text, Trial> = Map(),
  // A puzzle stays here even if its marks are cleared to play it again.
  solved: List<Text> = [],
  // The latest puzzle from the generator or from a link, if there's been one.
  fresh_chart: Text = "",
}

pub Progress is Json

pub fn Progress.marks_for(self, title: Str) -> Marks { @marks.get(title) else Marks() }

pub fn Progress.work_on(self, title: Str) -> Work {
  Work { firm: @marks_for(title), trial: @trials.get(title) }
}

// Whether both have the same puzzle under this title, with the same marks and the same trial.
pub fn Progress.agrees_with(self, other: Progress, title: Str) -> Bool {
  @work_on(title) == other.work_on(title)
    and (title != fresh_title or @fresh_chart == other.fresh_chart)
}

// Records a move that was made while the page was showing `shown`.
pub fn Progress.keep(edit self, shown: Progress, title: Str, made: Work, is_solved: Bool) {
  // A trial ticks nothing off.
  proved require made.trial is none or not is_solved

  // Marks that the player hasn't seen are never overwritten, nor is a puzzle that they haven't seen
  // marked or ticked off. Every other move is recorded.
  spec has_unseen_marks = old @marks_for(title) != shown.marks_for(title)
    or old @trials.get(title) != shown.trials.get(title)
  spec is_unseen_puzzle = title == fresh_title and old @fresh_chart != shown.fresh_chart
  claim if has_unseen_marks or is_unseen_puzzle {
    identical(self, old self)
  } else {
    @marks.get(title) == made.firm
      and @trials.get(title) == made.trial
      and @solved.has(title) == (is_solved or old @solved.has(title))
  }

  // Playing one puzzle never loses the work on another, or a win.
  claim every other, kept in old @marks { other == title or @marks.get(other) == kept }
  claim every other, kept in old @trials { other == title or @trials.get(other) == kept }
  claim every won in old @solved { @solved.has(won) }
  claim @fresh_chart == old @fresh_chart

  // Nor does it tick another off.
  claim every won in @solved { won == title or old @solved.has(won) }

  if not @agrees_with(shown, title) { return }
  @marks[title] = made.firm
  if made.trial is some(trial) { @trials[title] = trial } else { _ = @trials.swap_remove(title) }
  if is_solved and not @solved.has(title) { @solved.push(title) }
}

// The fresh puzzle's marks, firm and trial, are neither blank nor a win, whether or not it has been
// won before.
pub fn Progress.has_unfinished_fresh(self) -> Bool {
  given = chart.read(@fresh_chart) else return false
  made = @work_on(fresh_title)
  made.together() != Marks() and not made.is_won(given)
}

// If the player has agreed to lose their marks, `agreed` is how things stood when they were asked.
// Returns false if they have to be asked first.
pub fn Progress.replace_fresh(edit self, written: Str, agreed: Progress?) -> Bool {
  // Unfinished marks only go if they're the very ones that the player agreed to lose.
  spec is_agreed = agreed is some(asked)
    and asked.fresh_chart == old @fresh_chart
    and asked.marks_for(fresh_title) == old @marks_for(fresh_title)
    and asked.trials.get(fresh_title) == old @trials.get(fresh_title)
  claim result == (is_agreed or not old @has_unfinished_fresh())
  claim if result {
    @fresh_chart == written
      and not @marks.has(fresh_title)
      and not @trials.has(fresh_title)
      and not @solved.has(fresh_title)
  } else {
    identical(self, old self)
  }

  claim every other, kept in old @marks { other == fresh_title or @marks.get(other) == kept }
  claim every other, kept in old @trials { other == fresh_title or @trials.get(other) == kept }
  claim every won in old @solved { won == fresh_title or @solved.has(won) }
  claim every won in @solved { old @solved.has(won) }

  may_discard = agreed is some(asked) and @agrees_with(asked, fresh_title)
  if @has_unfinished_fresh() and not may_discard { return false }
  @fresh_chart = written
  _ = @marks.swap_remove(fresh_title)
  _ = @trials.swap_remove(fresh_title)
  @solved.retain(title => title != fresh_title)
  true
}

// Takes in a fresh puzzle that came by a link, unless it's the one that's here already.
pub fn Progress.receive_fresh(edit self, written: Str, agreed: Progress?) -> Bool {
  claim if result { @fresh_chart == written }

  // The puzzle that's here already stays as it was left, and any other opens blank.
  claim if old @fresh_chart == written { result and identical(self, old self) }
  claim if result and old @fresh_chart != written {
    not @marks.has(fresh_title) and not @trials.has(fresh_title) and not @solved.has(fresh_title)
  }

  // A link costs no unfinished marks but those that were agreed to, and nothing of the book's.
  spec is_agreed = agreed is some(asked) and (old self).agrees_with(asked, fresh_title)
  claim if old @has_unfinished_fresh() and not is_agreed {
    identical(self, old self)
  } else {
    result
  }

  claim every other, kept in old @marks { other == fresh_title or @marks.get(other) == kept }
  claim every other, kept in old @trials { other == fresh_title or @trials.get(other) == kept }
  claim every won in old @solved { won == fresh_title or @solved.has(won) }

  @fresh_chart == written or @replace_fresh(written, agreed)
}
