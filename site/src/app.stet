// Nowhere to Hide, a puzzle about sight lines. This file lays out the page.
import icons { Icon }
import router
import site
import widgets/dialog
import widgets/shortcuts
import widgets/toasts
import widgets/tooltips
import ./board { Board }
import ./coach { Coach }
import ./commands
import ./game
import ./help { Help }
import ./horizon { Horizon }
import ./panel { Heading, Seekers, Sums }
import ./picker { Picker }
import ./progress { Progress }
import ./sharing
import ./toolbar { Toolbar }
import ./trial { TrialButtons }

// The site can be put in any folder.
const config = site.Config { base: "./" }

// No part of the page can say that the player agreed to lose their marks, unless they did.
claim before game.open_fresh(_, _, agreed) { agreed is none or dialog.confirm returned true }
claim before game.start_over { dialog.confirm returned true }
claim never uses Progress.replace_fresh except [game.open_fresh]

type Popup = picker | help

var popup: Popup? = none
var keys = shortcuts.Listener()

fn press_key(event: KeyEvent) {
  order = @keys.press(event, commands.all) else return
  match order {
    // A key that's held a moment too long mustn't give the whole puzzle away.
    :hint => if not event.repeat { game.take_hint() }
    :suppose => game.suppose()
    :undo => game.step_back()
    :redo => game.step_forward()
    :help => @popup = :help
    :watch(index) => game.watch_from(index)
  }
}

// This outlasts the link in the address, and only the next link stops it.
action follow_link(fragment: Text) {
  restart if running

  if await sharing.follow(fragment) { @popup = none }
}

view Page() {
  // This is the view's, so that damage to what's saved is reported before a link can save over it.
  task hear_link {
    restart on router.fragment()

    if not router.fragment().is_empty() { follow_link(router.fragment()) }
  }

  <div class="page light" on.keydown={press_key(event)}>
    <Masthead/>
    <Horizon/>
    <main>
      <Heading/>
      <Board/>
      <Sums/>
      <Seekers/>
      <Toolbar/>
      <TrialButtons/>
      <Coach/>
    </main>
    <tooltips.Tooltips/>
    <dialog.ConfirmDialog/>
    <toasts.ToastList/>
    if @popup == :picker { <Picker on.close={@popup = none}/> }
    if @popup == :help { <Help on.close={@popup = none}/> }
  </div>
}

view Masthead() {
  <header class="masthead">
    <h1>"Nowhere to Hide"</h1>
    <button aria-label="How to play" on.click={@popup = :help}>
      <Icon name={icons.circle_question_mark}/><span class="wide-only">"How to play"</span>
    </button>
    <button aria-label="Puzzles" on.click={@popup = :picker}>
      <Icon name={icons.layout_grid}/><span class="wide-only">"Puzzles"</span>
    </button>
  </header>
}
