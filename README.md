# Backyard Cricket Scorer

A ball-by-ball scorer for family cricket. Pairs bat for a fixed number of balls, an out costs runs and not your turn, and small children get their share of the strike. It runs in the browser with no server, and saves the game there after every tap.

It's written in Stet, whose pages are experimental. It has been tried only in Chromium.

    stet run --watch    # serves the page, and prints its address (needs Node 22.15 or later)
    stet test           # runs the tests
    stet prove          # proves the claims
    stet release        # writes the site to site/dist

## Using it

1. **Pick the sides.** Start with the example family, or put in your own. Drag people into batting order, and press a pencil for someone's allowances: guaranteed balls, free misses, double runs, and what an out costs them.
2. **Tap each ball** as runs, a wide or an out. The page says who bowls and who faces next. Undo goes back as far as the first ball, even after a reload. On a keyboard, use 0 to 6, W, X and U.
3. **When someone goes in for dinner,** press Leaves, under Players. People can also return, join late or change sides there.
4. **Settle the dispute.** Turns has the pairs to come and who's owed a bowl, Scores has everyone's card and the working for the total, and Balls has every delivery. The last ten results are kept.

## The rules that it keeps

### Proved

These are claims about the code in site/src/rules/, and hold for any players, house rules and order of events.

- **The total equals the batters' runs, plus extras, minus dismissal penalties,** where the runs and penalties are added up from the batters' cards. Putting each run on the right batter's card is only tested.
- **A wide never uses up a child's guaranteed balls,** whoever it's bowled to. After a wide to a child, the same child faces again, and the pair's turn is no shorter.
- **An innings never runs out on a child.** No ball and no change of players ends it while a child on the batting side is here and still owed balls. Only the scorer can, by End this innings.
- **The first innings never runs out on someone who hasn't been in.** No ball and no change of players ends it while anyone who's here on the batting side has yet to be in the middle, at either end, for a delivery. Only End this innings can. That the chase gets the same turns is only tested.
- **Nobody is passed over for a turn that hasn't begun.** When its first ball is ready to be bowled, nobody who's waiting on the side has had less time in the middle than either batter. That leaves out a child's catch-up turn. Telling which turns those are, counting the time and breaking ties are only tested.
- **Rearranging leaves completed play untouched.** Every ball stays as it was recorded when someone leaves, returns, joins, changes sides or gets a new allowance, and when the bowler or the strike is changed. Anyone who's here can leave, until the game is over.
- **Nobody bowls to themselves,** or to their own partner. Everyone in the middle is still here, and the batters belong to the side that's in.

The proofs know a player by name. That no two players have the same name is only tested.

### Only tested

That's everything that the page draws, saving, Undo, the target and the result, and these rules, which the brief left open.

- **Uneven sides** get the same number of turns, enough for everyone on the larger side. The next in is whoever has had the least time in the middle. Someone who plays for both sides comes last in each order, and the last one left on a side bats alone.
- **A turn begins with its first delivery,** even a wide. Until then, in either innings, its pair is chosen from whoever is on the side now, including anyone who has just returned, joined or changed sides. If that gives the same two, they keep their ends, and the bowler stays if still allowed to bowl. Once a turn has begun, nobody loses their place to someone who arrives.
- **The strike** changes for odd runs and at the end of an over. Someone who is out gives up the strike.
- **A child** is anyone with guaranteed balls. They take the strike, and keep it even if they're out, once the rest of the turn is theirs. If their balls don't fit, the turn runs on, and a child who's still owed balls after the last turn gets a catch-up turn, which the other side doesn't get. Either can give their side more balls than the other.
- **A free miss** is an out that's let off, and counts as a ball faced. Free misses and guaranteed balls are for each innings.
- **A wide to a grown-up** uses one of the pair's balls, unless the house rules say otherwise.
- **The next bowler** is whoever has bowled least, but not for two overs running if there's a choice. Someone is *owed a bowl* if they'll end this over more than half an over behind the busiest fielder. If no fielder can bowl, the batting side lends someone, and failing that, play waits.
- **A latecomer to the first side gets a turn, if it's still batting.** If its turns would run out while someone who's here on that side hasn't been in the middle, both sides get one more of the usual length, as often as that's needed. It's the same whether they came late, came back or changed sides, and for a child too. Turns and Balls left show it as soon as they arrive. If they go again before that turn begins, neither side gets it.
- **A side that grows** during the first innings earns both sides the turns that its new size needs, and those stay even if someone goes again. A turn that's earned during a catch-up turn comes after it.
- **The chase's turns are settled when the first innings ends.** End this innings leaves it every turn that was planned, even a latecomer's that hadn't begun. The chase never earns a turn for a grown-up, who bats only if a place is left.
- **The chase goes to its last ball,** since an out can take runs back. A total can be below zero.
- There can be up to 22 players, with names of up to 14 letters. Names and house rules are fixed once a game starts.

## The code

- site/src/rules/ has the rules, with no vars or views. Start at game.stet, and then rotation.stet.
- site/src/evening.stet has the state. A game is saved as its setup and the scorer's taps, and is replayed from those. So a new version that changes the rotation would also change a game that's under way.
- site/src/views/ has the views, each beside its styles and its page tests. Their sentences are mostly in site/src/words.stet.

It uses Stet's look, data table, sortable board, dialogs, menus, tabs, toasts, shortcuts, avatars and icons. Two parts were left out. extra/undo keeps its history in memory, and here Undo has to outlast a reload. Tooltips need a pointer or a keyboard, and the scorer is holding a phone, so the keys carry their own hints.
