# Count the Hidden Oranges

This is a guessing game that shows how quickly the inside of a stack outgrows its skin. You get a short look at a grocer's stack of oranges, and guess how many it holds. The fruit that was in view is then painted blue, and the stack lifts apart and is counted layer by layer. A running chart tells you whether you've been counting just the skin.

## Run it

The game is a web page written in Stet, whose pages are experimental. You need Stet, and Node 22.15 or later.

    stet run --watch

Open <http://127.0.0.1:8080/?market=7> and press "Show the first stack". Type 20, and press Enter. When the count ends, you'll read that 16 oranges were in view and 14 were hidden, and that your guess earned 66 points.

Some of the tests need Chromium, and one script needs Python 3.10 or later too.

    stet test           # runs the tests
    stet test --scripts # also deals all 9,999 markets of each kind, and tries high contrast
    stet prove          # proves the claims
    stet release        # writes the site to site/dist

## The rules

Each subject below lists what's **proved**, and then what's **only tested**. Nothing outside the first of those lists is proved, and the proofs share three gaps.

- They say nothing about a call that panics. That none does is only tested, by dealing and counting every stack of every market, and every stack that the back room can build.
- They cover each rule, but not how the page uses it. It's only tested that the page gives a rule the right stack, day or ledger, shows and saves the answer, and keeps to it across reloads and tabs.
- The median of an even number of figures, which the ledger always has, is only proved to lie between the middle two. That it's halfway, and how it's rounded, is only tested.

### Stacks

**Proved,** for every stack that the code can make:

- Every orange rests on the table or on a full set of supports, which is four in a square grid and three in a triangular one.
- No stack has a secret hollow. Under any orange it's solid fruit, all the way to the table. Behind any orange, as far as the back of its layer, every place holds fruit or is a gap that shows. Further back, no orange could have a full set of supports.
- Fruit is missing only where the gap shows, however many sales follow. No orange in front covers a gap's middle, or comes within a fifth of its radius of doing so.

**Only tested:**

- The five shapes are a square pyramid, a triangular pyramid, a long ridge, and steps and a wedge that stand in the corner of a crate.
- An orange's supports are the ones that touch it from below.
- A wall bears no weight, so in a corner only the bottom layer touches the crate. Each layer above sits as far back as its supports allow, which makes the stack lean toward the corner. At every size the crate is too low to wall in the space behind.
- The rule for a gap matches a real line of sight, which the tests check by casting rays.

### The count

**Proved:**

- The answer is the exact count. Each layer's figure is the number of oranges at that height, with no gap counted. A finished count has every layer, and its fruit in view and hidden add up to the stack. A guess's outcome has those same figures.
- An orange is in view just when at least a tenth of 145 points on its face aren't covered by fruit in front. So a glint through a crack counts as hidden.
- Each layer's list of things to draw has each of its oranges just once, from back to front, at the spot where the rules of sight put it. Anything else in the list is marked as a gap, and is one.

**Only tested:**

- The page lets each count reach its end. It turns those lists and figures into circles, labels, "By layers" and "= Counted", at the right scale and in the right places. Afterward, a slider puts the stack back together.
- The oranges that are counted as in view are those that show among the circles that Chromium draws.
- No count's labels crowd each other, so no stack has more than 15 layers, and each layer that's laid out has room for its own sum. Every market's lifted totals are checked, and every finished count, the back room's included, has its labels apart and inside the picture. The checks allow for a font a tenth wider than Arial, and only a few stacks are measured in Chromium.

### Markets

A market is ten stacks, and is either a street market or a wholesale one.

**Proved:**

- Every stack shows some fruit, hides some and holds at most 9,999, so any guess at it can be recorded.
- No stack is more than half sold, and a market's first four are whole and stand in no corner.
- A wholesale market has each shape twice. Exactly three of its stacks are partly sold, each by at least a tenth.
- Each wholesale stack holds 30 to 1,000 oranges, and no two in a market hold the same number. At least two hold under 100, and at least two over 600.

**Only tested:**

- A street market's stacks grow through the day, in much the same way each time.
- A wholesale market's stacks come in any order of size, and its corner stacks can be partly sold. Its opening card tells you about the order, and that the ledger tracks these days.
- A wholesale market's sizes are drawn again until they fit, and that always ends.
- Someone who knows each wholesale stack's place in the day and its shape, but never looks, can't average over 600 points. `test/every_market.stet` tries every guess up to 1,000 against every market. The best blind player averages 540, even knowing which stacks are partly sold and how many small and large ones are still owed. At the street markets they average 855.
- A market's kind and its number, from 1 to 9999, decide its stacks. The same script checks that no market has changed.

### Going to another market

**Proved:**

- A new wholesale market is drawn from all the numbers that are neither in the ledger nor set aside, or from all the numbers if that leaves none. Today's is always left out. So while there's another to finish, a drawn market's entry would be listed.
- A new day keeps both best scores, and never replaces a day that has changed without this tab knowing.

**Only tested:**

- New market and Play again keep to the same kind of market, and Wholesale and Street market begin a day of the other kind. A street market's draw leaves out today's number too, whichever kind today is.
- A link such as `/?market=7` or `/?wholesale=7` gives a friend the same ten stacks. Those two are different markets, and only a link leads straight from one to the other. A bad number is ignored, and if a link has two good ones, `market` wins.
- From your first guess until the day's receipt, you're asked before another market takes the day's place.

### A day and its score

**Proved:**

- A day has at most ten rounds, and each takes one look and then one guess.
- A guess earns the smaller of itself and the answer, as a percentage of the larger, rounded down. The day's score goes up by just that much. Only the exact answer earns 100 points, and a nearer guess from the same side never earns less.
- A guess changes your best score at a kind of market only by ending a day of that kind which beats it.

**Only tested:**

- A look lasts five seconds in all. It waits for the back room, the ledger and a hidden tab. The tests' browser draws a frame at every step, so the time between frames was only measured by hand.
- A look also waits, with the shutter down, while "Go to a new market?" is open. Stay, or Escape, brings the stack back with the time that it had left, keeps a guess that's been typed, and puts a keyboard's cursor back in it.
- Typing never takes the stack out of sight. During a look the stall fits the window, and stays at its top if the page scrolls down to the field, though you can still scroll up to the header. Once the shutter is down, the field is brought into view. This is tested with a keyboard, in windows from 320 pixels wide and 180 high.
- Your day and both best scores are saved in the browser. A reload doesn't give you a second look, or keep a guess that you've only typed.
- A guess's range, and a saved day's, are checked as the page runs.
- In the back room you can build any of the shapes, sell some of it, and take it apart with no clock running.

### The chart and the verdict

**Proved:**

- The chart is given each round just once. They're in the order dealt at a street market, and from the smallest stack up at a wholesale one.
- A guess's *share* is how much of the hidden fruit it allows for. That's 0% for just the fruit in view, and 100% for the exact answer.
- From the third stack on there's a verdict, which is the first row of this table that fits. "The inside outgrows you" takes four guesses, so it never comes after just three stacks.

  | The median share | Verdict |
  |-|-|
  | 25% or less | You count the skin |
  | more than 125% | You imagine extra fruit |
  | 70% or more in the smaller half, and in the larger half less than 70% and at least 20 less than in the smaller. Also, at least two shares in the smaller half are 70% or more, and at least two in the larger half are less than 70% | The inside outgrows you |
  | less than 80% | You sell the inside short |
  | 80% to 125%, but the median score is under 80 points | Some high, some low |
  | 80% to 125% | You see right through them |

- If your guesses are all exact, or all but one, you're told "You see right through them", however wild the one is.
- If you never guess more than was in view, you're told that you count the skin. You're never told that you imagine fruit unless a guess was too high, or that you miss the inside unless one was too low.

**Only tested:**

- The two halves' figures in that table are the median shares of the smaller and of the larger stacks. With an odd number of stacks the middle one is in neither half, and of two that hold as many, the earlier counts as the smaller.
- Shares and their medians are rounded toward zero, and each verdict is told in the words above.
- The chart sets each guess against its stack's skin and inside, with the points by the bar. You can point at a bar, or Tab to it, for its figures.
- The legend's marks, the bars and the ledger's columns show in high contrast. A page test can't turn that on, so `test/high_contrast.py` plays two days in emulated forced colors, both light and dark, and reads the screen.

### The ledger

**Proved:**

- A day is entered, with its score, just when it's a finished wholesale day whose number isn't there yet. Entering it loses or changes no earlier entry.
- The ledger lists its latest 20 entries, oldest first. It leaves out those that are set aside, and one that the page holds back.
- Each shape's figures are the number of its stacks in the listed entries, and their median points and share. The shapes that are named as fooling you are just those with the lowest median points, unless all tie.
- An empty ledger tells you to play on just when today's wholesale market isn't set aside, and its day is either unfinished and not yet entered, or finished and entered. It sends you to draw once only if that can't give a replay, and twice only if today's number is the last one left. It says that none is left only if that's so.

**Only tested:**

- A day is entered at its tenth guess, and is held back for just its last count. That count belongs to its tab, and waits while that tab shows the ledger. Another tab, or a reload, shows the receipt and the entry at once.
- A day at a market that's already in the ledger, or is set aside, is a *replay*, since its answers are known. It's never entered, and its receipt says so.
- The ledger charts the listed scores, and files each guess under its own shape, with its own points and share. A median share is negative if the median guess was less than the fruit in view. Shapes tie if their rounded medians are equal.
- The empty ledger's words can be followed. To draw, they name the header's Wholesale or New market button.
- The ledger is saved in the browser apart from the day, so it outlasts a day that can't be read. If a tenth guess was saved and its entry wasn't, the next visit enters it. All 9,999 entries take about 3 MB.

### Start afresh

**Proved:**

- Starting afresh *sets aside* every market in the ledger, keeps aside those that already were, and adds no others. The list is then empty, and a market is never listed while it's set aside, whatever is entered later.
- It never goes ahead without a yes to a question.

**Only tested:**

- It's the right question, which warns you about replays and that there's no undo. Nothing else sets days aside or brings them back, and an empty ledger has no such button.
- It takes in every day that has had its tenth guess when you agree, even one whose last count is still going, or that another tab finished while the question was open. A day with a guess still to come is entered as usual.
- Every tab then shows an empty ledger, whose chart and figures are of later days alone. The day that you're playing and both best scores stay as they are.
- The ledger keeps the entries that are set aside. Their numbers are saved apart from it, so a tab that still has the older page can add an entry without bringing earlier days back.

## Known limits

- The score takes the player on trust. The back room stays open during a guess, and can build and count many of the market's stacks. A market that's played again is scored like any other, so it can set the best score. One that was left before its tenth guess can be begun again, and the ledger takes that finish as its first.
- A save that can't be read is passed over without a word.
- A guess that's refused isn't told the range, which is 1 to 9999.
- Very large text can push "Your guess" off a phone's screen.
- A double click on Wholesale counts as two clicks, so it can end at another street market.
- In a very short window the stall can cover part of the panel's heading, and scrolling up to the header can cut off the stall's foot.
- In a font much wider than Arial, such as DejaVu Sans, the longest sums would touch.
- Only Chromium has been tried, with no real phone keyboard or contrast theme.

## The code

| In site/src | What's there |
|-|-|
| rules/ | These are the rules and their claims. Start with stack.stet. |
| rules/proofs/ | These are the longer lemmas, which never run in the page. |
| scene/ | This works out where things go in the picture, and when. It has no state. |
| game/ | This is the game's state. Start with today.stet, and then moves.stet. |
| views/ | These draw the SVG and the HTML. |
| invitation.stet | This follows links to a market, and asks before a day is lost. |
| ledger_tests/ | These are the ledger's page tests. Other tests lie beside their code, and share helpers.tests. |

Spec functions, the tests' plain models and test/legibility.stet repeat the code on purpose, so keep each apart from what it checks.

The page uses Stet's look, tabs, dialog, toasts, tooltips, icons and data table. The charts are drawn by hand, since Stet has no part for one. The ledger is in a storage slot and not in `storage.records`, which loads later, since a tenth guess has to know at once whether its market was entered. Each slider has one thumb, so it's the browser's own.
