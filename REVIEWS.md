# Reviews

## 2027-01-09, at 83b1d8e

Two small bugs, both in what the page says. I found no wrong count, score, verdict or ledger figure, and nothing that was lost without a warning.

### What I tried

All of it was in the built site, in Chromium alone.

- I played 100 markets of each kind, 1 and 9999 among them, with random guesses. Every count matched the circles that were drawn and the native build's deal, and every orange had its full supports. Each layer's sum, the points, all six verdicts and the ledger's figures matched a model of README.md's rules, past 20 entries and through fresh starts.
- Odd guesses (`1,000`, `+30`, `٣٠`, `30.5`, 0, 10000), odd links, double clicks with and without reduced motion, and screens from 320 pixels wide.
- Start afresh by keyboard, with 9,998 entries, and followed by Back to a cached page. A tenth guess in two tabs at once, and at the same time as a fresh start. Storage that's full or nearly so, and saves that are cut short.

### Bugs, worst first

**1. The sums under two layers run together, and read as one wrong sum.**
- Input: open `/?wholesale=101`, play to stack 10 (a partly sold corner wedge of 805), and let its count end. The window can be 1366 × 768 or 390 × 800.
- Right: "1 + … + 5 − 14" under the top layer, and apart from it "1 + … + 7 − 14" under the next. README.md says that no count's labels crowd each other.
- Seen: they overlap, and read "1 + … + 5 − 141 + … + 7 − 14". The third sum all but touches them. The totals above them are right.
- They overlap at wholesale 72 (stack 10), 212 (stack 8) and 391 (stack 5) too. By the labels' lengths and places, 53 stacks in the first 3,000 wholesale markets are like this.

**2. The empty ledger tells the player to use a button that isn't there.**
- Input: finish `/?wholesale=7`, open the ledger, and start afresh. Or, with nothing saved, open `/?wholesale=7` and then the ledger.
- Right: directions that can be followed from there. The ticket has the empty ledger say how to fill it, and a fresh start will most often come at a wholesale market.
- Seen: "To fill it, finish a day at a wholesale market, which the Wholesale button begins." No screen has a Wholesale button during or after a wholesale day. The one in its place says "Street market", and begins a day that the ledger doesn't track.

### For the owner to decide

README.md names the first three, and they may be as you want them.

- **The ledger can be given known answers.** Guess 1 at nine stacks of wholesale 7, leave, and open it again. An exact day is then entered as a first finish, of 1000.
- **So can a best score.** Wholesale 7, finished with 500 and replayed exactly, sets the best to 1000. And while market 7's first guess is open, the back room gives its answer, 30.
- **A market that's been set aside can never be entered again.** Finish wholesale 7, start afresh, and replay it. The ledger stays empty, as the question warns.
- **A save that can't be read is passed over without a word.** With "ledger" cut short, the ledger shows as empty, and a draw can pick a market that was set aside, whose day won't be entered. With "set-aside" cut short, the days before a fresh start come back. I could only cause these by editing the storage by hand.
- **A refused guess isn't told the range.** 0, 10000 and 30.5 each get "This isn't valid." The sentence in the code, "Guess a whole number from 1 to 9999.", didn't show.

## 2027-01-09, a second review, at 8ab0f2a

Two more small bugs, both for players with poor sight. I found no wrong figure, no panic and no lost data. The code is the same as above, so that review's bugs and questions still stand.

### What I tried

All of it was in the built site, in Chromium alone, and mostly where the first review didn't look.

- **Sight.** I cast rays through all 500 stacks of 25 random markets of each kind. An orange put back in any one of their 17,871 gaps would show at least half of its face. Every blue orange shows 11% or more, and no hidden one shows 7%.
- **The back room.** All 650 settings, lifted and laid out, on a laptop and a phone. The figures, circles, labels and sums agreed, no label overlapped or was cut off, and selling more never brought an orange back.
- **The look, by a real clock.** The shutter was up for 5.0 seconds at a stack of 902, even with the processor slowed 20 times. A hidden tab kept its countdown.
- **Two tabs.** 3,600 random clicks, guesses, reloads, links and Backs, with no error. At every tenth step, both tabs' markets and scores matched the save.
- **Slips and settings.** A held Enter, double clicks at closing time, sorting by every column, and storage that's blocked, or cleared during a count. Touch, plain HTTP, dark mode, high contrast, large text and small windows. At 26 window sizes, the button that agrees to a fresh start or to leaving never appeared where the one that asks had been.

### Bugs, worst first

**1. In a small or zoomed window, typing a guess scrolls the stack away, and the look runs out unseen.**
- Input: with a keyboard, open `/?market=7` in a window of 546 × 264, which is a 1366 × 660 one zoomed to 250%. Press Enter, and type 3 while the countdown shows 5.
- Right: the stack stays in sight for its five seconds. The page puts the cursor in the field as the look begins, so it invites typing then, and there's no second look.
- Seen: the page jumps down to the field. None of the 30 oranges is on the screen, the panel still says "Have a good look.", and the countdown runs on to "Time's up."
- At 600 × 300, only 8 of the 30 are even partly on the screen. At 620 × 300 and 600 × 400, all of them are.

**2. In high contrast, the ledger's chart has no columns, and the running chart's legend has no colors.**
- Input: turn on forced colors, as a Windows contrast theme does. I used Chromium's emulation, both light and dark. Finish `/?wholesale=7`, look at the legend, and open the ledger.
- Right: a column for each score, since README.md says that the ledger charts them. And a key that says which color is the skin and which is the inside.
- Seen: the score floats over an empty space, above its market's number. The running chart keeps its blue and orange bars, but its legend is three bare phrases. The figures are all right, and can be read.

### For the owner to decide

- **Large text pushes "Your guess" off a phone's screen.** At 390 × 800, with the browser's font size at 24 in place of 16, guess 1200 at stack 6 of wholesale 7. The guess is cut off after "12" until you scroll sideways. At size 20 it just crosses the card's edge.
- **A double click on the header's Wholesale button ends at another street market.** Before the first guess nothing is asked, so the second click lands on "Street market". From `/?market=7` I came to market 4720, and a friend's link then has to be opened again.
