// What's kept in the browser between visits. Puzzles are known by their titles.
import json { Json }
import ./chart
import ./marks { Marks }

pub const fresh_title = "A fresh plain"

pub data Progress {
  last_opened: Text = "",
  marks: Map<Text, Marks> = Map(),
  // A puzzle stays here even if its marks are cleared to play it again.
  solved: List<Text> = [],
  // The latest puzzle from the generator, if there's been one.
  fresh_chart: Text = "",
}

pub Progress is Json

pub fn Progress.marks_for(self, title: Str) -> Marks { @marks.get(title) else Marks() }

// Whether both have the same puzzle under this title, with the same marks.
pub fn Progress.agrees_with(self, other: Progress, title: Str) -> Bool {
  @marks_for(title) == other.marks_for(title)
    and (title != fresh_title or @fresh_chart == other.fresh_chart)
}

// Records a move that was made while the page was showing `shown`.
pub fn Progress.keep(edit self, shown: Progress, title: Str, made: Marks, is_solved: Bool) {
  // Marks that the player hasn't seen are never overwritten, nor is a puzzle that they haven't seen
  // marked or ticked off. Every other move is recorded.
  spec has_unseen_marks = old @marks_for(title) != shown.marks_for(title)
  spec is_unseen_puzzle = title == fresh_title and old @fresh_chart != shown.fresh_chart
  claim if has_unseen_marks or is_unseen_puzzle {
    identical(self, old self)
  } else {
    @marks.get(title) == made and @solved.has(title) == (is_solved or old @solved.has(title))
  }

  // Playing one puzzle never loses the work on another, or a win.
  claim every other, kept in old @marks { other == title or @marks.get(other) == kept }
  claim every won in old @solved { @solved.has(won) }
  claim @fresh_chart == old @fresh_chart

  // Nor does it tick another off.
  claim every won in @solved { won == title or old @solved.has(won) }

  if not @agrees_with(shown, title) { return }
  @marks[title] = made
  if is_solved and not @solved.has(title) { @solved.push(title) }
}

// The fresh puzzle's marks are neither blank nor a win, whether or not it has been won before.
pub fn Progress.has_unfinished_fresh(self) -> Bool {
  given = chart.read(@fresh_chart) else return false
  made = @marks_for(fresh_title)
  made != Marks() and not given.is_solved_by(made.children(given.plain))
}

// If the player has agreed to lose their marks, `agreed` is how things stood when they were asked.
// Returns false if they have to be asked first.
pub fn Progress.replace_fresh(edit self, written: Str, agreed: Progress?) -> Bool {
  // Unfinished marks only go if they're the very ones that the player agreed to lose.
  spec is_agreed = agreed is some(asked)
    and asked.fresh_chart == old @fresh_chart
    and asked.marks_for(fresh_title) == old @marks_for(fresh_title)
  claim result == (is_agreed or not old @has_unfinished_fresh())
  claim if result {
    @fresh_chart == written and not @marks.has(fresh_title) and not @solved.has(fresh_title)
  } else {
    identical(self, old self)
  }

  claim every other, kept in old @marks { other == fresh_title or @marks.get(other) == kept }
  claim every won in old @solved { won == fresh_title or @solved.has(won) }
  claim every won in @solved { old @solved.has(won) }

  may_discard = agreed is some(asked) and @agrees_with(asked, fresh_title)
  if @has_unfinished_fresh() and not may_discard { return false }
  @fresh_chart = written
  _ = @marks.swap_remove(fresh_title)
  @solved.retain(title => title != fresh_title)
  true
}
