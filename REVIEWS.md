# Reviews

## 2027-01-09, at 6a0ea6f

One bug was found. The built site was played in headless Chromium, with real clicks, keys and touches. No other browser, real phone or screen reader was tried.

### Bug: a link that's pasted while a question is showing is thrown away without a word

In a new browser:

1. Open `#fresh-BQQEAAEIAAAAAAQOBBUAAJV626o`, a fresh 5 × 5, and place A1.
2. Press Start over, and leave "Start over?" unanswered.
3. Paste `#fresh-ByECEAAAASAEMA4uEioAEkyHq2s`, a fresh 7 × 7, into that tab.

**It should** ask "Replace your fresh puzzle?", and open the 7 × 7 on a yes. The ticket's point 5 and README.md say that a link works when it's pasted into a tab that shows the page. README.md says that the page asks first, and that the address is tidied once the link "has been opened, declined or refused".

**What it did,** every time: "Start over?" went, and no question or notice came. The address became the plain one, and the 5 × 5 stayed open with "1 of 8 children placed". No marks were lost, but the friend's puzzle never opened. With a book puzzle open in step 2, that one stayed open.

The same happens with these in place of step 2:

- Press "New 5 × 5" in the list, and leave its question unanswered.
- Paste step 3's link, and leave its question unanswered, so that step 3 pastes it a second time. This has another effect: paste it a third time, press "Keep my marks", and go Back twice. The page asks about the declined link again, though README.md says that Back doesn't follow it a second time.

To see it, the link has to come from the browser, as by DevTools' `Page.navigate`, Forward, or `tab.visit` in a page test. Setting `location.hash` doesn't show it. A book link works in step 3, and so does a fresh link that's pasted during a *different* link's question.

### For the owner to decide

- **Back can replace the fresh puzzle without asking.** After step 1 above, paste the 7 × 7's link and leave its question. Paste `#fresh-BQQAAAACCAAACAgICAcAAHgSs7Q`, press "Replace it", and go Back. The 7 × 7, which was never agreed to, takes the place of the puzzle that was. That one was still blank, so no marks go.
- **A link replaces a won or blank fresh puzzle without asking, and Undo doesn't bring it back.** README.md allows this. But a puzzle that someone has won and meant to send is gone for good if they follow a friend's link first.
- **Rule it out can make a wrong firm mark.** In "Single file", place A2, press S and place B2, which is right. Row A was broken before the trial began, but Rule it out is offered, and crosses B2 out. README.md says that the reasoning isn't checked. Undo or a hint mends it.
- **Two tabs that save at the same instant lose one save,** even on different puzzles, as README.md warns. It happened in three tries of three, and in neither of two that were 50 ms apart, so one player is unlikely to meet it.

Two blemishes: at 375 wide, "A fresh plain" runs past the edge of its tile, and a friend's puzzle is headed "Made just for you".

### What else was tried, and held

- 2,340 random marks, trials, endings, undos, redos and reloads on all eighteen puzzles, against a separate model of who's hidden, the sums, the horizon's names and the win.
- Hints from 3,000 sets of right marks on each of the book's puzzles, and from 200 on each of 460 fresh ones. They always led to the win, and each of those fresh puzzles came back from its link.
- Copying a fresh link of each size, and winning it in a new browser. Links that are mistyped, badly escaped or 100,000 characters long, links that are pasted over the list or the help, and a reload during a link's question.
- Two tabs, a frozen tab, a page that Back restores, and storage that's full (it says so) or cleared. Saves that are cut short, empty or doubled, or have a bad trial, chart or field name.
- Every hint on the way through the book, at 375 × 700, 812 × 375 and 768 × 1024. The horizon, the plain, the controls and the advice stayed in view.
