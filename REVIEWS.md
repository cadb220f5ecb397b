# Reviews

## 2027-01-09, at 83b1d8e

Two small bugs, both in what the page says. I found no wrong count, score, verdict or ledger figure, and nothing that was lost without a warning.

### What I tried

All of it was in the built site, in Chromium alone.

- I played 100 markets of each kind, 1 and 9999 among them, with random guesses. Every count matched the circles that were drawn and the native build's deal, and every orange had its full supports. Each layer's sum, the points, all six verdicts and the ledger's figures matched a model of README.md's rules, past 20 entries and through fresh starts.
- Odd guesses (`1,000`, `+30`, `٣٠`, `30.5`, 0, 10000), odd links, double clicks with and without reduced motion, and screens from 320 pixels wide.
- Start afresh by keyboard, with 9,998 entries, and followed by Back to a cached page. A tenth guess in two tabs at once, and at the same time as a fresh start. Storage that's full or nearly so, and saves that are cut short.

### Bugs, worst first

**1. The sums under two layers run together, and read as one wrong sum.**
- Input: open `/?wholesale=101`, play to stack 10 (a partly sold corner wedge of 805), and let its count end. The window can be 1366 × 768 or 390 × 800.
- Right: "1 + … + 5 − 14" under the top layer, and apart from it "1 + … + 7 − 14" under the next. README.md says that no count's labels crowd each other.
- Seen: they overlap, and read "1 + … + 5 − 141 + … + 7 − 14". The third sum all but touches them. The totals above them are right.
- They overlap at wholesale 72 (stack 10), 212 (stack 8) and 391 (stack 5) too. By the labels' lengths and places, 53 stacks in the first 3,000 wholesale markets are like this.

**2. The empty ledger tells the player to use a button that isn't there.**
- Input: finish `/?wholesale=7`, open the ledger, and start afresh. Or, with nothing saved, open `/?wholesale=7` and then the ledger.
- Right: directions that can be followed from there. The ticket has the empty ledger say how to fill it, and a fresh start will most often come at a wholesale market.
- Seen: "To fill it, finish a day at a wholesale market, which the Wholesale button begins." No screen has a Wholesale button during or after a wholesale day. The one in its place says "Street market", and begins a day that the ledger doesn't track.

### For the owner to decide

README.md names the first three, and they may be as you want them.

- **The ledger can be given known answers.** Guess 1 at nine stacks of wholesale 7, leave, and open it again. An exact day is then entered as a first finish, of 1000.
- **So can a best score.** Wholesale 7, finished with 500 and replayed exactly, sets the best to 1000. And while market 7's first guess is open, the back room gives its answer, 30.
- **A market that's been set aside can never be entered again.** Finish wholesale 7, start afresh, and replay it. The ledger stays empty, as the question warns.
- **A save that can't be read is passed over without a word.** With "ledger" cut short, the ledger shows as empty, and a draw can pick a market that was set aside, whose day won't be entered. With "set-aside" cut short, the days before a fresh start come back. I could only cause these by editing the storage by hand.
- **A refused guess isn't told the range.** 0, 10000 and 30.5 each get "This isn't valid." The sentence in the code, "Guess a whole number from 1 to 9999.", didn't show.
