// Sending a puzzle to a friend by a link, and following one that comes.
import browser
import icons { Icon }
import router
import widgets/toasts
import ./book { Level }
import ./game
import ./link
import ./progress { fresh_title }
import ./replacing

type Outcome = waiting | copied | refused

pub view CopyLink() {
  var shown: Level? = none
  var address = ""
  var outcome = Outcome.waiting
  var field: HTMLTextAreaElement? = none

  // Another tab may replace the fresh puzzle, and the link that was copied is then the old one's.
  live is_showing = @shown == game.level

  action copy_link() {
    restart if running

    @shown = game.level
    @address = "{window.location.origin}{window.location.pathname}#{link.write(game.level)}"
    @outcome = :waiting
    Window.scroll_into_view("sharing")
    @outcome = if await Clipboard.write(@address) { :copied } else { :refused }
    Window.scroll_into_view("sharing")
  }

  <section id="sharing" class="sharing">
    <hgroup>
      <h3>"Send a puzzle to a friend"</h3>
      <p>"The link opens “{game.level.title}”, without your marks."</p>
    </hgroup>
    <div class="copying">
      <button on.click={copy_link()}><Icon name={icons.link}/>"Copy link"</button>
      <p role="status">
        if @is_showing and @outcome == :copied { "Link copied" }
        if @is_showing and @outcome == :refused {
          "This browser wouldn’t copy it. Copy it by hand."
        }
      </p>
    </div>
    if @is_showing {
      <textarea
        readonly
        aria-label="The link"
        value={@address}
        on.mount={@field = element}
        on.focus={if @field is some(field) { field.select() }}
      ></textarea>
    }
  </section>
}

// Deals with what follows the # in the address, and returns true if that opened a puzzle.
pub fn follow(fragment: Text) -> Bool {
  // The link leaves the history at once, so that neither Back nor Forward can come to it again.
  // The dot keeps a path that begins with two slashes from naming another site.
  router.replace(Href.on_this_site("/.{window.location.pathname}") else panic("it's a path"))
  show_notice.stop()
  sent = link.read(fragment) else {
    show_notice()
    return false
  }

  if sent.title == fresh_title { return await replacing.by_link(sent.chart) }
  game.open(sent.title)
  true
}

// It has a button so that it can be waited for, and so goes when the next link stops the wait.
action show_notice() {
  restart if running

  _ = await toasts.show_with_button(
    "That link doesn't hold a puzzle",
    "OK",
    kind: :warning,
    duration: 0s,
  )
}
