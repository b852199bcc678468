// The dialog that explains the rules and the controls.
import icons { Icon }
import widgets/dialog
import widgets/shortcuts
import ./art/ground
import ./chart
import ./commands
import ./marks { Marks }
import ./motion
import ./picture { Picture }
import ./scene { Scene }
import ./tally

const example_chart = """
  . . . o
  o . . o
  . o . .
  S . . .
  """

fn example() -> Scene {
  given = chart.read(example_chart) else panic("the example's chart is wrong")
  shown = Marks().painted(given.plain.spots.filter(spot => given.peek(spot)), :child)
  Scene { puzzle: given, marks: shown, tallies: tally.of(given, shown), watcher: 0 }
}

pub view Help(on.close) {
  <dialog.Dialog class="help" aria-label="How to play" on.close={on.close()}>
    <header>
      <h2>"How to play"</h2>
      <button class="ghost icon" aria-label="Close" on.click={on.close()}>
        <Icon name={icons.x}/>
      </button>
    </header>
    <div class="spread">
      <figure>
        <Picture
          class="example"
          aria-hidden="true"
          on.paint={ground.paint(value, example(), motion.at_rest(example()))}
        />
        <figcaption>
          "Four are playing, and Ada sees three. The one in the far corner is exactly behind another."
        </figcaption>
      </figure>
      <Rules/>
    </div>
    <div class="spread">
      <Controls/>
      <shortcuts.Sheet commands={commands.all}/>
    </div>
    <div class="spread">
      <Supposing/>
    </div>
  </dialog.Dialog>
}

view Rules() {
  <ul>
    <li>
      <b>"Find where every child stands."</b>
      " You’re told how many there are. A number beside a row says how many are in that row."
    </li>
    <li>
      <b>"Each seeker says how many they see."</b>
      " They look all round, at any angle, and don’t count other seekers."
    </li>
    <li>
      <b>"The only cover is another child,"</b>" standing exactly in line. Nearly isn’t enough."
    </li>
    <li><b>"So each sight line counts once,"</b>" however many are queued along it."</li>
  </ul>
}

view Controls() {
  <ul>
    <li>"Click a spot to place a child, and again to take them away."</li>
    <li>
      "To cross spots out, use the Empty tool, or right-click or drag with a mouse. You can win without crossing any."
    </li>
    <li>
      "Click a seeker for their sight lines and their horizon. There, B3 is the spot that a child stands on, and +2 means that two more are behind. Point at a spot or a track to name its line’s spots, nearest first."
    </li>
    <li>"On the plain, the arrow keys move, Space marks and X crosses out."</li>
    <li>
      "To send the open puzzle to a friend, press Copy link in the list of puzzles. The link has none of your marks."
    </li>
  </ul>
}

view Supposing() {
  <ul>
    <li>
      <b>"The sums are for the selected seeker."</b>
      " They say how many are hidden of those who must be, how many more could fit on the sight lines that the seeker needs, and how many are left to place."
    </li>
    <li>
      <b>"Stuck? Suppose begins a trial."</b>
      " Your firm marks are locked, and you make white trial marks. The first is your supposition, which has a flag. Hint then follows just one clue at a time. When a hint supposes something, Try it begins that trial."
    </li>
  </ul>
  <ul>
    <li><b>"Keep"</b>" makes the trial’s marks firm. A trial can’t win until it’s kept."</li>
    <li><b>"Drop"</b>" removes them, and leaves the marks that you began with."</li>
    <li>
      <b>"Rule it out"</b>
      " is offered once a clue is broken. It drops the trial, and gives the supposition’s spot the opposite mark, firmly. Nothing checks your reasoning."
    </li>
  </ul>
}
