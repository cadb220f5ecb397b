# Count the Hidden Oranges

A guessing game in a web page. A grocer's stack of oranges shows for five seconds, and you guess how many it holds. The fruit that was in view is then painted blue, and the stack lifts apart and is counted layer by layer. A running chart sets your guesses against each stack's skin and inside, and says which you've been counting. Each guess's points are written by its bar. Point at a bar, or Tab to it, for its figures.

- **A day at the market** is ten stacks: pyramids, ridges, stacks that lean into the corner of a crate, and heaps that are up to half sold. Type a guess and press Enter. After a count, a slider puts the stack back together.
- **A guess earns** up to 100 points. That's the smaller of your guess and the answer, as a percentage of the larger.
- **There are two kinds of market.** A street market's stacks grow through the day, in much the same way each time. A wholesale market's come in any order of size, so they can't be learned by heart, and its chart sorts them from the smallest up. Its opening card says that they come in any order, and that the ledger tracks these days. "Wholesale" and "Street market" begin a day of the other kind, and New market and Play again keep to the same one.
- **Each market has a number,** from 1 to 9999, and a link such as `/?market=7` or `/?wholesale=7` gives a friend the same ten stacks. Those two are different markets. A bad number is ignored, and if a link has two good ones, `market` wins. Your day, and your best score at each kind, are saved in the browser. A reload doesn't give you a second look, or keep a guess that you've only typed. From your first guess until the receipt, you're asked before another market takes the day's place.
- **A look waits** while "Go to a new market?" is open, with the shutter down. Stay, or Escape, brings the stack back with the time that it had left, keeps a guess that's been typed, and puts a keyboard's cursor back in it. It waits for the back room, the ledger and a hidden tab too.
- **Typing never takes the stack out of sight.** During a look the stall fits the window, and stays at its top if the page scrolls down to the field. You can still scroll up to the header. Once the shutter is down, the field is brought into view.
- **In the back room** you can build any of the shapes, sell some of it, and take it apart with no clock running.
- **The ledger** is saved in the browser too. A wholesale day is entered at its tenth guess, and shows once that count has ended. Only a number's first finish is entered, and a replay's receipt says that it wasn't. For the latest 20 entries, it charts the scores, gives each shape's median points and median share of the hidden fruit, and names the shapes with the lowest median points, unless all five tie. A drawn wholesale number is never today's, and is one that's neither entered nor set aside, if there is one.
- **An empty ledger says how to fill it** from the day that you're on: by playing it to the end, if it will be entered, or else by the header's Wholesale or New market button. If every wholesale market has been finished, it says that none is left.
- **Start afresh** sets aside every day that's been entered so far, once you've agreed. The ledger then shows as empty in every tab, and its chart and figures are of later days alone. The day that you're playing and both best scores stay as they are. There's no undo, and an empty ledger has no such button.

**The score takes the player on trust,** in two ways. The back room stays open during a guess, and it can build and count many of the market's stacks. And a market that's replayed, with its answers known, is scored like any other, so it can set the best score. It never changes the ledger, but a market that was left before its tenth guess can be begun again, and that finish is its first.

**It has some known limits.**

- A save that can't be read is passed over without a word.
- A guess that's refused isn't told the range, which is 1 to 9999.
- Very large text can push "Your guess" off a phone's screen.
- A double click on Wholesale counts as two clicks, so it can end at another street market.

It's written in Stet, whose pages are experimental, and it has only been tried in Chromium. It needs Node 22.15 or later.

    stet run --watch    # serves it at http://127.0.0.1:8080
    stet test           # some of the tests need Chromium
    stet test --scripts # also deals all 9,999 markets of each kind, and tries high contrast
    stet prove
    stet release        # writes the site to site/dist

## A wholesale market's stacks

- Each of the five shapes comes twice. The first four stacks are whole and stand in no corner.
- Exactly three are partly sold, each by a tenth to a half. Corner stacks can be among them.
- Each holds 30 to 1,000 oranges, and no two hold the same number. At least two hold under 100, and at least two over 600.
- Someone who knows each stack's place in the day and its shape, but never looks, can't average over 600 points.

The first three are proved. The sizes are drawn again until they fit, and that this always ends is only tested, by dealing every market. The last is worked out by `test/every_market.stet`, which tries every guess up to 1,000 against all 9,999 markets. The best blind player averages 540, even knowing which stacks are partly sold and how many small and large ones are still owed. At the street markets they average 855. That script also checks that no market of either kind has changed.

No count's labels should crowd each other, so no stack has more than 15 layers. Once the layers are laid out, each has room for its own sum, however long that is. The script checks the totals beside the lifted layers, and that in every finished count each total and sum is clear of the others and inside the picture. A test checks the same of all the back room's finished counts. Both allow for a font that's a tenth wider than Arial, and only a few stacks are measured in Chromium. In a much wider one, such as DejaVu Sans, the longest sums would touch.

## The rules that it keeps

These are proved, for every stack that the code can make. A proof says nothing about a call that panics. That none does is only tested, by dealing and counting every stack of every market, and every stack that the back room can build.

- **Every orange rests on the table or on a full set of supports:** four in a square grid, and three in a triangular one. That those are the oranges that touch it from below is only tested.
- **No stack has a secret hollow inside it.** Under any orange it's solid fruit, all the way to the table. Behind any orange, as far as the back of its layer, every place holds fruit or is a gap that shows. Further back than that, no orange could have a full set of supports. That a corner stack's crate is too low to wall any of that space in is only tested, at every size.
- **Fruit is missing only where the gap shows.** No orange that's left hides any gap, however many sales follow. An orange hides a gap if it's in front and covers the gap's middle, or comes within a fifth of its radius of doing so. That this matches a real line of sight is only tested, by casting rays through space.
- **The answer is the exact count.** Each layer's figure is the number of oranges at that height, with no gap counted. When a count ends it has every layer, and the fruit in view plus the fruit that's hidden is the number in the stack. A guess's outcome has those same figures. That the page asks about the stack on the stall, and lets each count reach its end, is only tested.
- **What's drawn is what's counted.** Each layer's list of things to draw has each of its oranges just once, from back to front, at the spot where the rules of sight put it. Anything else in the list is marked as a gap, and is one. The proofs stop at those lists and figures. That the page turns them into circles, labels, "By layers" and "= Counted" is only tested, and so are their scale and where the layers move to.
- **An orange is counted as in view** just when at least a tenth of 145 points on its face aren't covered by fruit in front. That this matches the screen is only tested, against the circles that Chromium draws.

The game's rules below are proved too, with two gaps that they share.

- **The proofs cover each rule, but not how the page uses it.** It's only tested that the page gives a rule the right day or ledger, saves the answer, and keeps to it across reloads and tabs.
- **A median is only proved to lie between the two middle figures,** when there's an even number of them, as there always is in the ledger. So for 50 and 100 points, the proofs allow anything from 50 to 100. That it's halfway, and how it's rounded, is only tested.

**The day**

- Every stack of every market shows some fruit, hides some and holds at most 9,999, so any guess at it can be recorded. None is more than half sold, and a day's first four are whole and stand in no corner.
- A day has at most ten rounds, and each takes one look and then one guess.
- A new day keeps both best scores, and never replaces a day that has changed without this tab knowing. That you're asked first is only tested.
- A guess earns the percentage that's given above, rounded down, and the day's score goes up by just that much. Only the exact answer earns 100 points, and a nearer guess from the same side never earns less. A guess changes a best score only by ending a day of that kind which beats it.
- The chart is given each round just once: in the order dealt at a street market, and in order of size at a wholesale one.

**The verdict**

- A guess's *share* is how much of the hidden fruit it allows for: 0% for just the fruit in view, and 100% for the exact answer. How it's rounded is only tested.
- From the third stack on there's a verdict, which keeps to the limits in the table below. Its overall figure is the median share. That its other two figures are the medians of the smaller and the larger stacks is only tested, and they decide "The inside outgrows you".
- That verdict takes two shares of 70% or more and two of less, so it never comes after just three stacks.
- If your guesses are all exact, or all but one, you're told "You see right through them", however wild the one is.
- If you never guess more than was in view, you're told that you count the skin. You're never told that you imagine fruit unless a guess was too high, or that you miss the inside unless one was too low.

**The ledger**

- A day is entered, with its score, just when it's a finished wholesale day whose number isn't there yet. Entering it loses or changes no earlier entry. That a replay's receipt is marked is only tested.
- The ledger lists its latest 20 entries, oldest first. It leaves out those that are set aside, and one that the page holds back. That the page holds one back for just its last count is only tested.
- Starting afresh sets aside every market in the ledger, keeps aside those that already were, and adds no others. The list is then empty, and a market is never listed while it's set aside, whatever is entered later. That the day and both best scores stay as they were is only tested.
- Start afresh never goes ahead without a yes to a question. That it's the right question, and that nothing else sets days aside or brings them back, is only tested.
- Each shape's figures are the number of its stacks in the listed entries, and their median points and share. The shapes that are named are just those with the lowest median points, unless all tie. That each guess is filed under its own shape, with its own points and share, is only tested.
- A new wholesale market is drawn from all the numbers that are neither in the ledger nor set aside, or from all the numbers if that leaves none. Today's is always left out. So while there's another to finish, a drawn market's entry would be listed.
- An empty ledger tells you to play on just when today's wholesale market isn't set aside, and its day is either unfinished and not yet entered, or finished and entered. It sends you to draw once only if that can't give a replay, and twice only if today's number is the last one left. It says that none is left only if that's so. Its words, and the buttons that they name, are only tested.

The rest is only tested. That includes the shapes themselves, the five seconds, and all that the page shows: the stack, its count, the chart, the verdict's words, the receipt and the ledger. A guess's range, and a saved day's, are checked as the page runs. The tests add up the five seconds across many questions and visits to the back room, but their browser draws a frame at every step. That the time between frames is counted too was only measured by hand. That the stack stays in sight is tested with a keyboard, in windows from 320 pixels wide and 180 high. A phone's own keyboard hasn't been tried.

A page test can't turn on high contrast, so `test/high_contrast.py` drives Chromium itself, with Python 3.10 or later. In emulated forced colors, both light and dark, it plays two days and reads the colors of the legend's marks, the bars and the ledger's columns from the screen. No real Windows theme has been tried.

## Where the brief was silent

- **A wall bears no weight.** An orange that was wedged against one wouldn't have a full set of supports. So in a corner only the bottom layer touches the crate, and each layer above sits as far back as its supports allow, which makes the stack lean toward the corner. The crate is shallow, so what's behind the stack is open air, as it is behind a pyramid.
- **An orange is in view** if about a tenth of its face shows, or more. A glint through a crack counts as hidden.
- **Today's number isn't drawn for either kind,** so Wholesale never leads from market 7 to wholesale 7, though a link can.
- **A ledger's share can be negative,** if the median guess was less than the fruit in view. Shapes tie if their rounded medians are equal.
- **A count belongs to its tab.** It waits while that tab shows the ledger, and so does the day's entry. Another tab, or a reload, has no count to wait for, and shows the receipt and the entry at once.
- **The ledger keeps every entry,** even those that are set aside. It's saved apart from the day, so it outlasts a day that can't be read. If a tenth guess was saved and its entry wasn't, the next visit enters it. All 9,999 entries take about 3 MB.
- **A market that's been set aside is still one that you've finished.** Its answers are known, so a replay isn't entered after a fresh start either, and its number is still avoided in a draw. The question says so.
- **A fresh start takes in every day that has had its tenth guess** when you agree, even one whose last count is still going, or that another tab finished while the question was open. A day with a guess still to come is entered as usual.
- **The numbers that are set aside are saved apart from the ledger,** so a tab that still has the older page can add an entry without bringing the earlier days back.
- **The verdict** goes by how much of the hidden fruit your median guess allows for, in all the stacks and in the smaller and the larger half. With an odd number of stacks the middle one is in neither half, and of two that hold as many the earlier counts as the smaller. Percentages are rounded toward zero, and the first row that fits wins.

| The median guess allows for | Verdict |
|-|-|
| 25% or less | You count the skin |
| more than 125% | You imagine extra fruit |
| 70% or more in the smaller half, and in the larger half less than 70% and at least 20 less than in the smaller. Also, at least two guesses in the smaller half each allow for 70% or more, and at least two in the larger half each allow for less than 70% | The inside outgrows you |
| less than 80% | You sell the inside short |
| 80% to 125%, but the median score is under 80 points | Some high, some low |
| 80% to 125% | You see right through them |

## The code

| In site/src | |
|-|-|
| rules/ | Stacks, sight, counting, the markets, the day, the verdict and the ledger. Start with stack.stet |
| rules/proofs/ | The longer lemmas. Nothing there runs in the page |
| scene/ | Where things go in the picture, and when. It has no state |
| views/ | The SVG and the HTML |
| game.stet, invitation.stet | The game's state, and links to a market |

The page uses Stet's look, tabs, dialog, toasts, tooltips, icons and data table. The charts are drawn by hand, since Stet has no part for one. The ledger is in a storage slot and not in `storage.records`, which loads later, since a tenth guess has to know at once whether its market was entered. Each slider has one thumb, so it's the browser's own.
