import random { Rng }
import ./book
import ./helpers { marked, spots }
import ./marks { Mark, Marks }
import ./plain
import ./progress { fresh_title }

fn any_progress(edit rng: Rng) -> Progress {
  all = book.levels.map(level => level.title) + [fresh_title]
  var made = Progress {
    last_opened: all[rng.below(all.size)],
    solved: rng.sample(all, rng.between(1, all.size)),
    fresh_chart: book.levels[rng.below(9)].chart,
  }

  for title in rng.sample(all, rng.between(1, all.size)) {
    edit pencilled = made.marks.get_or_insert(title, Marks())
    for spot in plain.grid(7) { pencilled.set(spot, Mark.all[rng.below(3)]) }
  }

  for title in rng.sample(made.marks.keys(), rng.between(1, made.marks.size)) {
    written = book.levels.first_where(level => level.title == title)?.chart else made.fresh_chart
    places = Level { title, chart: written }.puzzle().plain.spots
    var tried = made.work_on(title).begun()
    for spot in rng.sample(places, rng.below(places.size)) {
      tried = tried.painted([spot], Mark.all[rng.below(3)])
    }

    made.trials[title] = tried.trial else panic("it was begun")
  }

  made
}

const scraps = `"|\|{|}|[|]|:|,| |7|null|"child"|"points"|é`

// Swaps a stretch of this ASCII text for some scraps of JSON. It's often at one end, or all of it.
fn mangled(text: Str, edit rng: Rng) -> Text {
  from = if rng.chance(0.3) { 0 } else { rng.between(0, text.size) }
  to = if rng.chance(0.3) { text.size } else { min(from + rng.below(12), text.size) }
  patch = rng.sample(scraps.split('|').list(), rng.below(4)).join("")
  "{text[..from]}{patch}{text[to..]}"
}

test "whatever the page has saved reads back whole, however it's spaced" (seed: u32) {
  var rng = random.new(seed)
  whole = any_progress(edit rng)
  saved = json.encode(whole)
  for text in [saved, json.pretty(saved), saved.replace("’", `\u2019`)] {
    expect read(text) == whole and not is_damaged(text)
  }
}

test "no damage to one puzzle's marks costs anything else, but for its trial" (seed: u32) {
  var rng = random.new(seed)
  var whole = any_progress(edit rng)
  title = whole.marks.keys()[rng.below(whole.marks.size)]
  part = json.encode(whole.marks_for(title))
  damaged = json.encode(whole).replace(part, mangled(part, edit rng))
  var kept = read(damaged)
  expect kept == whole or is_damaged(damaged)
  if kept.marks.get(title) != whole.marks.get(title) {
    // Damage can leave other marks that still read, but a trial never outlasts those that don't.
    expect kept.marks.has(title) or not kept.trials.has(title)
    _ = kept.trials.swap_remove(title)
    _ = whole.trials.swap_remove(title)
  }

  _ = kept.marks.swap_remove(title)
  _ = whole.marks.swap_remove(title)
  expect kept == whole
}

test "damage to a trial costs only that trial" (seed: u32) {
  var rng = random.new(seed)
  var whole = any_progress(edit rng)
  (title, trial) = rng.choice(whole.trials.map((title, trial) => (title, trial))) else return
  (name, part) = (json.quote(title), json.encode(trial))
  damaged = json.encode(whole).replace("{name}:{part}", "{name}{mangled(":{part}", edit rng)}")
  var kept = read(damaged)
  expect kept == whole or is_damaged(damaged) or json.try_decode<Progress>(damaged) == kept
  _ = kept.trials.swap_remove(title)
  _ = whole.trials.swap_remove(title)
  expect kept == whole
}

test "a trial that couldn't have been made counts as damage" {
  var whole = Progress {}
  tried = Work { firm: marked("B2") }.begun().painted(spots("C3 D4"), :child)
  whole.keep(Progress {}, "Single file", tried, false)
  (sound, spoilt) = each(
    // D4 is moved onto a firm mark, onto a seeker, and off the plain.
    (`"column":3,"row":3`, `"column":1,"row":1`),
    (`"column":3,"row":3`, `"column":0,"row":3`),
    (`"column":3,"row":3`, `"column":4,"row":3`),
    // The supposition is missing, has no mark, or has a blank one.
    (`"supposition":{"column":2,"row":2},`, ""),
    (`"supposition":{"column":2`, `"supposition":{"column":1`),
    (`"row":2},"child"`, `"row":2},"blank"`),
  )

  damaged = json.encode(whole).replace(sound, spoilt)
  expect is_damaged(damaged) and read(damaged) == Progress { marks: whole.marks }
}

test "what was saved before there were trials reads back whole" {
  points = `"nobody","child"` + `,"blank"`.repeat(47)
  saved = `{"last_opened":"Big sky","marks":{"Big sky":{"points":[`
    + points
    + `]}},"solved":["Two queues"],"fresh_chart":""}`
  expect not is_damaged(saved) and read(saved).solved == ["Two queues"]
  expect read(saved).work_on("Big sky") == Work { firm: marked("A2", nobody: "A1") }
}

type Part = one_win | fresh_puzzle | last_opened

test "nor does damage to one win, the fresh puzzle or the one last opened" (seed: u32, part: Part) {
  var rng = random.new(seed)
  var whole = any_progress(edit rng)
  var expected = copy whole
  match part {
    :one_win => {
      index = rng.below(whole.solved.size)
      whole.solved[index] = "#"
      _ = expected.solved.remove(index)
    }
    :fresh_puzzle => {
      (whole.fresh_chart, expected.fresh_chart) = ("#", "")
      if whole.last_opened == fresh_title { expected.last_opened = "" }
    }
    :last_opened => (whole.last_opened, expected.last_opened) = ("#", "")
  }

  damaged = json.encode(whole).replace(`"#"`, mangled(`"#"`, edit rng))
  expect read(damaged) == expected

  // Damage can't be told if it leaves just what the page might have saved.
  expect is_damaged(damaged) or json.try_decode<Progress>(damaged) == expected
}

test "a text that's cut short keeps the parts before the cut" {
  saved = `{"last_opened":"Big sky","marks":{},"solved":["Two queues","Big s`
  expect read(saved) == Progress { last_opened: "Big sky", solved: ["Two queues"] }
  expect is_damaged(saved[..each(0..=saved.size)])
}

test "a part that's lost through damage to its name counts as damage" {
  saved = json.encode(Progress { marks: Map.of([Marks()], it => ("Big sky", it)) })
  expect is_damaged(saved.replace(each("marks", "Big sky", "points"), "x"))
}

test "each puzzle's winning firm marks are a win, which isn't damage, and a trial's aren't" {
  level = each(book.levels + [Level { title: fresh_title, chart: book.levels[8].chart }])
  given = level.puzzle()
  answer = given.plain.spots.filter(spot => given.peek(spot))
  for (made, is_win) in [
    (Work {}.painted(answer, :child), true),
    (Work {}.painted(answer[1..], :child), false),
    (Work {}.painted(answer[1..], :child).begun().painted(answer[..1], :child), false),
  ] {
    var whole = Progress { fresh_chart: book.levels[8].chart }
    whole.keep(copy whole, level.title, made, false)
    saved = json.encode(whole)
    expect restore(saved) == Progress { ..whole, solved: if is_win { [level.title] } else { [] } }
    expect not is_damaged(saved)
  }
}
