# Reviews

## 2027-01-09, a second look, at c890506

Two more bugs were found. The code is the same as in the review below, whose bug is still open. The built site was played in headless Chromium only, with real clicks, keys and touches.

### Bug: a drag along a diagonal sight line crosses out spots that aren't on it

In a new browser, at 1280 × 800:

1. In "Single file", click Bo. One of his drawn sight lines runs through C2, B3 and A4, which are all empty in the answer.
2. Press the mouse on C2's dot, move it at an ordinary speed exactly along that line, and let go on A4's dot.

**It should** cross out C2, B3 and A4. README.md says that a drag crosses spots out, those are the only spots on its path, and ruling out a sight line is the game's basic move. The same drag does just that if it's so quick that only its ends are reported.

**What it did,** with 10 or more reported points: it crossed out C3 and B4 too, though the pointer never came nearer to either dot than 0.7 of the gap between spots. A child stands at C3, so Hint then says "The mark at C3 is wrong."

It's the same from A4 to C2, on the other diagonal (B2 to D4 also crosses out C2 and D3), in "Big sky" (F4 to C1 also crosses out F3 and E2), and at 1920 × 1080 and 768 × 1024. In a trial it can refute a true supposition: press S, cross out A2, and make step 2's drag. The advice says that a clue is broken, and offers Rule it out. One Undo takes the drag back, if the player notices.

### Bug: once a saved win is damaged, "Next puzzle" does nothing on that puzzle

1. In a new browser, win "Single file" with B2, C3 and D4.
2. In what's saved under `progress`, change `"solved":["Single file"]` to `"solved":["Single fil"]`, or cut the text off just before `"solved"`.
3. Reload. The notice about damage shows, the three children are kept, and the page says "Found them all!". Press "Next puzzle".

**It should** open "Two queues". README.md says that the readable parts of a damaged save are kept, and the button offers another puzzle.

**What it did:** nothing, however often it was pressed. "Single file" stayed open and won, while the list said "0 of 18 solved". That outlasted reloads and later saves, when the notice had gone. The list still opens other puzzles, and Start over and then Undo brings back the tick and the button. No marks are lost.

### For the owner to decide

- **Another page on the same host can wipe all progress.** The site can be put in any folder, but it saves under the bare name `progress`, which the whole host shares. When a second page there saved `7` under that name, the game lost every mark and win. It gave its notice, but `progress.unread` held only the `7`. The game's next move overwrites the other page's value in turn.
- **A killed browser loses recent play without a notice,** as README.md warns. A win was gone after a kill 1 second later, and kept after one 8 seconds later.
- **A tap just under a dot marks the spot below.** On a 7 × 7 at 375 × 700, a tap 10 pixels under C3's dot places D3, whose dot is 23 pixels away. A tap on the right edge of a seeker's number places a child next door.

Two blemishes: the S and X keys do nothing on a Russian layout, and with forced colors a row's count doesn't show whether it's met.

### What else was tried, and held

- The names and "+2" tags that are really painted on the horizon, against a separate model, for every seeker of all eighteen answers at six sizes. All were right, and none was off the picture or under the caption or a button.
- 4,700 random clicks, keys, links and reloads in pairs of tabs, through the list, the help and the questions. Nothing crashed, no save read as damaged, and no move changed the marks of one of the book's puzzles that wasn't open.
- Double clicks on Suppose, Try it, Keep, a tile, "Keep my marks" and a winning hint. A held Enter, Caps Lock, keys behind a question, Escape on a link's question as the page opens, and a pen's tap.
- Making 30 fresh puzzles, half of them with the processor four times slower, in under 2 seconds each. Escape during a search keeps the old puzzle and its marks, and two New buttons at once make one puzzle.
- Storage that the browser blocks (the page plays, and says that it can't save), dark mode, and ten more window sizes from 320 × 568 to 820 × 1100. The small ones scroll down, and none scrolls sideways.

## 2027-01-09, at 6a0ea6f

One bug was found. The built site was played in headless Chromium, with real clicks, keys and touches. No other browser, real phone or screen reader was tried.

### Bug: a link that's pasted while a question is showing is thrown away without a word

In a new browser:

1. Open `#fresh-BQQEAAEIAAAAAAQOBBUAAJV626o`, a fresh 5 × 5, and place A1.
2. Press Start over, and leave "Start over?" unanswered.
3. Paste `#fresh-ByECEAAAASAEMA4uEioAEkyHq2s`, a fresh 7 × 7, into that tab.

**It should** ask "Replace your fresh puzzle?", and open the 7 × 7 on a yes. The ticket's point 5 and README.md say that a link works when it's pasted into a tab that shows the page. README.md says that the page asks first, and that the address is tidied once the link "has been opened, declined or refused".

**What it did,** every time: "Start over?" went, and no question or notice came. The address became the plain one, and the 5 × 5 stayed open with "1 of 8 children placed". No marks were lost, but the friend's puzzle never opened. With a book puzzle open in step 2, that one stayed open.

The same happens with these in place of step 2:

- Press "New 5 × 5" in the list, and leave its question unanswered.
- Paste step 3's link, and leave its question unanswered, so that step 3 pastes it a second time. This has another effect: paste it a third time, press "Keep my marks", and go Back twice. The page asks about the declined link again, though README.md says that Back doesn't follow it a second time.

To see it, the link has to come from the browser, as by DevTools' `Page.navigate`, Forward, or `tab.visit` in a page test. Setting `location.hash` doesn't show it. A book link works in step 3, and so does a fresh link that's pasted during a *different* link's question.

### For the owner to decide

- **Back can replace the fresh puzzle without asking.** After step 1 above, paste the 7 × 7's link and leave its question. Paste `#fresh-BQQAAAACCAAACAgICAcAAHgSs7Q`, press "Replace it", and go Back. The 7 × 7, which was never agreed to, takes the place of the puzzle that was. That one was still blank, so no marks go.
- **A link replaces a won or blank fresh puzzle without asking, and Undo doesn't bring it back.** README.md allows this. But a puzzle that someone has won and meant to send is gone for good if they follow a friend's link first.
- **Rule it out can make a wrong firm mark.** In "Single file", place A2, press S and place B2, which is right. Row A was broken before the trial began, but Rule it out is offered, and crosses B2 out. README.md says that the reasoning isn't checked. Undo or a hint mends it.
- **Two tabs that save at the same instant lose one save,** even on different puzzles, as README.md warns. It happened in three tries of three, and in neither of two that were 50 ms apart, so one player is unlikely to meet it.

Two blemishes: at 375 wide, "A fresh plain" runs past the edge of its tile, and a friend's puzzle is headed "Made just for you".

### What else was tried, and held

- 2,340 random marks, trials, endings, undos, redos and reloads on all eighteen puzzles, against a separate model of who's hidden, the sums, the horizon's names and the win.
- Hints from 3,000 sets of right marks on each of the book's puzzles, and from 200 on each of 460 fresh ones. They always led to the win, and each of those fresh puzzles came back from its link.
- Copying a fresh link of each size, and winning it in a new browser. Links that are mistyped, badly escaped or 100,000 characters long, links that are pasted over the list or the help, and a reload during a link's question.
- Two tabs, a frozen tab, a page that Back restores, and storage that's full (it says so) or cleared. Saves that are cut short, empty or doubled, or have a bad trial, chart or field name.
- Every hint on the way through the book, at 375 × 700, 812 × 375 and 768 × 1024. The horizon, the plain, the controls and the advice stayed in view.
