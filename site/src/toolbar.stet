// The buttons for marking and for taking marks back.
import icons { Icon }
import widgets/dialog
import ./game

// This goes round again if another tab changes the puzzle during the question.
action ask_to_start_over() {
  skip if running

  var detail = "This rubs out all your marks on “{game.level.title}”."
  while game.has_work {
    (level, work) = (copy game.level, copy game.work)
    is_agreed = await dialog.confirm(
      "Start over?",
      detail,
      accept: "Clear the plain",
      decline: "Keep my marks",
      is_destructive: true,
    )

    if not is_agreed { return }
    game.start_over(level, work)
    detail = "Another tab has just changed “{game.level.title}”. This rubs out its marks too."
  }
}

pub view Toolbar() {
  <div class="toolbar">
    <div class="tools" role="group" aria-label="A click marks">
      <button class="plain" aria-pressed={game.tool == :child} on.click={game.pick_up(:child)}>
        <Icon name={icons.person_standing}/>"Child"
      </button>
      <button class="plain" aria-pressed={game.tool == :nobody} on.click={game.pick_up(:nobody)}>
        <Icon name={icons.x}/>"Empty"
      </button>
    </div>
    <button
      class="icon"
      aria-label="Undo"
      data-tip="Undo"
      disabled={not game.can_undo}
      on.click={game.step_back()}
    >
      <Icon name={icons.undo_2}/>
    </button>
    <button
      class="icon"
      aria-label="Redo"
      data-tip="Redo"
      disabled={not game.can_redo}
      on.click={game.step_forward()}
    >
      <Icon name={icons.redo_2}/>
    </button>
    <button
      class="icon"
      aria-label="Start over"
      data-tip="Start over"
      disabled={not game.has_work}
      on.click={ask_to_start_over()}
    >
      <Icon name={icons.eraser}/>
    </button>
  </div>
}
