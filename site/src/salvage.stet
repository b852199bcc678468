// Reads what was saved, which may be damaged. One lost quote is enough to stop it being JSON, so
// each part is found by its name and read by itself.
import json
import ./book { Level }
import ./chart
import ./marks { Marks }
import ./progress { Progress, fresh_title }
import ./puzzle { Puzzle }
import ./work { Trial, Work }

// What the page carries on from.
pub fn restore(saved: Str) -> Progress {
  // The wins are those that were saved, and those that the saved firm marks make.
  claim identical(result, Progress { ..read(saved), solved: result.solved })
  claim every title: Text {
    result.solved.has(title)
      == (read(saved).solved.has(title) or has_winning_marks(read(saved), title))
  }

  parts = read(saved)
  unticked = parts.marks.keys()
    .filter(title => not parts.solved.has(title) and has_winning_marks(parts, title))
  Progress { ..parts, solved: parts.solved + unticked }
}

fn has_winning_marks(kept: Progress, title: Str) -> Bool {
  claim result
    == (kept.marks.get(title) is some(firm)
      and puzzle_in(kept, title) is some(given)
      and given.is_true_of(firm.children(given.plain)))

  firm = kept.marks.get(title) else return false
  given = puzzle_in(kept, title) else return false
  Work { firm }.is_won(given)
}

// Keeps every part that can be read.
pub fn read(saved: Str) -> Progress {
  var kept = Progress {}, is_among_wins = false, rest = saved
  while rest.cut('"') is (_, some(from_quote)) {
    // Any quote may be the one that opens a word.
    rest = from_quote
    (word, after) = word_from(rest) else continue
    value = after.trim().strip_prefix(":") else {
      if is_among_wins and is_title(word) { kept.solved.push(word) }
      continue
    }

    if word == "solved" {
      is_among_wins = true
    } else if word == "last_opened" {
      is_among_wins = false
      if text_at(value) is some(title) and is_title(title) { kept.last_opened = title }
    } else if word == "fresh_chart" and text_at(value) is some(written) {
      if Level.of(fresh_title, written) is not none { kept.fresh_chart = written }
    } else if is_title(word) and marks_at(value) is some(made) {
      kept.marks[word] = made
    } else if is_title(word) and trial_at(value) is some(trial) {
      kept.trials[word] = trial
    }
  }

  if kept.last_opened == fresh_title and kept.fresh_chart.is_empty() { kept.last_opened = "" }
  var trials = copy kept.trials
  trials.retain((title, trial) => has_footing(kept, title, trial))
  Progress { ..kept, trials }
}

// A trial means nothing without the firm marks that it was made on.
fn has_footing(kept: Progress, title: Str, trial: Trial) -> Bool {
  firm = kept.marks.get(title) else return false
  puzzle_in(kept, title).map(given => trial.fits(given.plain, firm)) else true
}

fn puzzle_in(kept: Progress, title: Str) -> Puzzle? {
  chart.read(book.levels.first_where(level => level.title == title)?.chart else kept.fresh_chart)
}

// Whether the text holds anything that `read` doesn't keep.
pub fn is_damaged(saved: Str) -> Bool {
  whole = json.decode_strict<Progress>(saved) catch _ { return true }
  read(saved) != whole
}

fn is_title(word: Str) -> Bool {
  word == fresh_title or book.levels.any(level => level.title == word)
}

// Reads a string whose opening quote came just before `text`, and returns what follows it too.
fn word_from(text: Str) -> (Text, Str)? {
  (spelling, after) = text.cut('"')
  (try json.unquote("\"{spelling}\""), try after)
}

fn text_at(value: Str) -> Text? { word_from(try value.trim().strip_prefix(`"`))?.0 }

fn marks_at(value: Str) -> Marks? { json.try_decode<Marks>(value[..=try value.find('}')]) }

// A trial has objects inside it, so it runs to the brace that closes its first.
fn trial_at(value: Str) -> Trial? {
  var depth = 0
  for at, byte in value.bytes {
    if byte == '{' { depth += 1 }
    if byte != '}' { continue }
    depth -= 1
    if depth <= 0 { return json.try_decode<Trial>(value[..=at]) }
  }

  none
}
