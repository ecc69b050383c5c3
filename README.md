# Backyard Cricket Scorer

A ball-by-ball scorer for family cricket. Pairs bat for a fixed number of balls, an out costs runs and not your turn, and small children get their share of the strike. It runs in the browser with no server, and saves the game there after every tap.

It's written in Stet, whose pages are experimental. It has been tried only in Chromium.

    stet run --watch    # serves the page, and prints its address (needs Node 22.15 or later)
    stet test           # runs the tests
    stet prove          # proves the claims
    stet release        # writes the site to site/dist

## Using it

1. **Pick the sides.** Start with the example family, or put in your own. Drag people into batting order, and press a pencil for someone's allowances: guaranteed balls, free misses, double runs, and what an out costs them.
2. **Tap each ball** as runs, a wide or an out. The page says who bowls and who faces next. Undo stays in one place, at the top of the screen, and goes back as far as the first ball, even after a reload. On a keyboard, use 0 to 6, W, X and U.
3. **When someone goes in for dinner,** press Leaves, under Players. People can also return, join late or change sides there.
4. **Settle the dispute.** Turns has the pairs to come and who's owed a bowl, Scores has everyone's card and the working for the total, and Balls has every delivery. The last ten results are kept.
5. **Put a ball right.** Under Balls, press Correct beside any delivery of either innings, until the game is put away. Choose what it should have been, and the page shows what that will change before you say yes.
6. **Send someone in.** Under Turns, press Change batter, and choose who comes out and who goes in. It works in either innings, while play is on and someone is waiting. If that would alter Balls left, the page says so before you press Send in.

## The rules that it keeps

### Proved

These hold for any players, house rules and order of events. All but the last two are claims about the code in site/src/rules/.

A *child* is anyone with guaranteed balls. A *usual turn* is one that both sides get, and its *usual balls* are those that the house rules give a pair. If a child is still owed balls after those, the turn *runs on*, or they get a *catch-up turn* at the end. A turn *begins* with its first delivery. The *chase* is the second innings.

**The score**

- **The total equals the batters' runs, plus extras, minus dismissal penalties,** where the runs and penalties are added up from the batters' cards. That's so after any corrections too.
- **A tap is worth what was agreed.** Runs are doubled only for a batter who has that allowance. A wide gives the house's extras, which are never doubled. An out is let off while that batter has a free miss left in the innings, and then costs them nothing, the house penalty or twice that, as their allowance says.
- **A ball is recorded against the turn, batters and bowler who were in the middle,** and changes nobody's side, allowances or presence. While play is on, the only ball that's refused is running out a partner who isn't there.
- **Each card has its own player's figures.** Everyone who has been in has one batting card, and everyone who has bowled has one bowling card. A run out goes on the partner's card, and isn't the bowler's wicket. A free miss counts as a ball faced, and a wide doesn't.
- **The target is one more than the first side's total.** There's a result when the chase has ended, and no sooner. The higher total wins by the difference, and equal totals tie.

**Fair turns**

- **A wide never uses up a child's guaranteed balls,** whoever it's bowled to, and even if it comes from a correction. After a wide is tapped for a child, the same child faces again, and the pair's turn is no shorter. A wide to a grown-up uses one of the pair's balls, unless the house rules say otherwise.
- **An innings never runs out on a child.** None begins closed, and no ball, change of players or correction ends one while a child on the batting side is here and still owed balls. Only the scorer can, by End this innings.
- **The first innings never runs out on someone who hasn't been in.** Unless the scorer ends it, it goes on until everyone who's here on the batting side has been in the middle for a delivery. Either end counts, so they may not get to face one.
- **Both sides get the same number of usual turns,** with none cut short, unless the scorer ends an innings. Each round has a turn for every two on the larger side. More are added only in the first innings, when a side grows or someone hasn't been in. That everyone bats in each round, or in the chase, isn't proved, and isn't always so once players or batters have been changed (see REVIEWS.md).
- **Only a change of sides takes back a grown side's turn.** After one in the first innings, just enough turns are planned to cover those that the game started with, those that have begun, and those that the larger side now needs. A latecomer's turn comes on top of those. Leaving, or any other change, takes no planned turn away.
- **The chase gets as many usual balls as the first side used,** even after End this innings, or one turn if that was none. Only its last turn can be short, and it has them all unless the scorer ends it.
- **The chase never gets more balls than the first side used,** except for a child who's still owed them, or when the first side used none.
- **A side gets extra balls only for a child.** Any ball beyond its usual ones is bowled to a child who's still owed one. The other side doesn't get those, so the sides' balls can differ.
- **Filling a gap adds no balls while a usual turn is still to come, but only part of that is proved.** Once a turn has begun, nobody joins the batter who's left if that would make it longer, whether the page or the scorer chooses them. That batter stays alone only if nobody who's waiting fits. A latecomer's turn counts as one to come. A side can still gain balls in three ways: a child goes in before the turn begins, or goes in with nobody left in the middle, or is taken out and then needs a catch-up turn (see REVIEWS.md).
- **Nobody is passed over for a usual turn.** When it's about to begin, nobody who's waiting on the side has been in the middle for fewer usual balls than a batter whom the page picked, or for as many and fewer added ones. Breaking other ties by the batting order, and telling a usual turn from a catch-up turn, are only tested.
- **A first bat comes before a bat for both sides.** Nobody who batted in the first innings starts a usual turn of the chase while someone on that side is still waiting for their first bat of the game, unless the scorer picked them. Who fills a gap partway through a turn is only tested.
- **Within a pair's turn, the strike changes for odd runs and at the end of an over,** and someone who is out doesn't face next. But a child who needs all the rest of the turn faces it, even after an out, if their partner is owed nothing. This goes by the ball as it was first tapped, and no ball changes the pair. Who faces at the start of a turn, or after someone comes or goes, is only tested.

**Comings and goings**

- **Rearranging leaves completed play untouched.** Every ball stays as it was recorded when someone leaves, returns, joins, changes sides or gets a new allowance, and when the bowler or the strike is changed. So it does when an innings is ended or the chase starts, and no ball is added to an innings that has closed.
- **A change alters only the player that it names.** Whoever leaves is gone, and everyone else keeps their side, allowances, presence and place in the order. Anyone can leave and come back, until the game is over. That the other changes are accepted when they should be is only tested.
- **Nobody bowls to themselves,** or to their own partner. Everyone in the middle is still here, and the batters belong to the side that's in.
- **Play waits only for people:** when the batting side has nobody here, or nobody here bowls apart from the batters who are in.

**Changing a batter**

- **It alters no ball that has been bowled, and no score,** in either innings, and nobody's side, allowances or presence.
- **Only someone who's waiting on that side goes in,** for someone who's in, while play is on. The turn is the same, and the other batter stays. The new one takes the end of the one who came out, unless a child needs the strike.
- **Either of a pair can be changed for anyone who's waiting, if the turn has room.** Someone who's owed no balls has room while the turn has usual balls left. A child who's owed some has room before it begins, and after that if the new pair's owed balls fit in all that's left of it, with any that it's running on for. That Turns shows the same figure is only tested. So is whether any other change is allowed, such as a lone batter's, and that the reason which the page gives for a refusal is true.
- **The scorer's pair stands until a usual turn's first delivery.** Each of the two is in whenever they're here and on the side, and any other place goes by the usual rules. Which end that place is at is only tested.
- **In a turn where no batter was changed, the page picks the pair,** by the rules under Fair turns. The scorer's choice never carries over to another turn or innings.

**Corrections**

- **A correction never changes who bowled, faced or partnered any ball,** or its turn or over. It changes no other ball's runs, extras or penalty, except by making an out a free miss or a free miss an out.
- **Every ball is worth what its latest call was worth when it was bowled,** by the allowances that its batter had then, even if they've changed since or the batter has left. Free misses go to a batter's earliest dismissals in the innings, each by the allowance of its own time.
- **A correction is refused in just three cases.** The ball has that call already. Or it's a run out, and there was no partner. Or it puts in or takes out a wide that's bowled again, once that over or turn has ended or the turn has no usual balls left. A refused correction changes nothing, and any other is noted at the point when it was made.
- **Only a wide that's bowled again alters the count of balls.** Putting one in gives that ball back to the innings, the turn and the batter, and taking one out uses it up. That the next bowler comes on, if this ends the over, is only tested.
- **A pair who are partway through a turn keep their ends,** unless a child now needs the strike. That they do before a turn's first ball, or while play is held up, is only tested.
- **A correction never reopens an innings,** or changes the chase's usual length once the first innings has ended. Correcting the first innings changes nothing in the chase but its target, and so its result.

**The scorebook**

- **The game is the scorer's taps, replayed in order.** Each tap moves the game on by just that step, and one that's refused isn't written down. Undo takes back the last tap. It first drops any taps at the end of an older save that are now refused, and that it drops no others is only tested.
- **The page asks first.** End this innings, putting a game away and Remove everyone each wait for a yes. That the yes is dropped, if another tab has saved something since the question, is only tested.
- **No correction is written without a check** that what's saved hasn't changed. That the check goes back to when Correct was pressed, and notices another tab's save, is only tested.

### Where the proofs stop

- They know a player by name, so the rules about one player need the names to differ. Saving a player, joining and every other step of a game are proved to keep them so. The example family, dragging and removing aren't covered, and a save that's been edited by hand isn't checked for it. Two players with one name there are treated as one.
- They're about calls that return. That nothing panics or hangs is only tested.
- They end at the scorebook. That each key writes the right tap, that the browser saves it, and that the page draws what the rules worked out are only tested.
- The claims about asking and checking first rely on Stet's experimental model of a page.

### Checked at run time

The limits on runs, allowances and house rules are checked as a save is read. If one is broken, the page says so and starts afresh.

### Only tested

That's everything that the page draws, saving, the turns to come and Balls left, the awards, past results, and the rest of these rules and limits. The pairs, the bowler and the turns to come are also checked after every tap of randomly drawn games. Those have corrections and changes of batter in them, which are compared with slow models. In fixed games of that kind, each result's balls, and what Change batter says of Balls left or of a refusal, are compared with what really happens. Every run also checks 200 fixed games, and fails unless a change of players hands a child the strike at least ten times in them.

- **The next in** is whoever has been in the middle for the fewest usual balls. Balls that were added for a child only break a tie, where the one who was in for fewer goes first. Other ties go by the batting order. Someone who plays for both sides comes last in each order, even if they began to during the game, and in the chase anyone who batted for the other side comes after everyone else. The last one left on a side bats alone.
- **In an innings with no change of players or batters, nobody has two more usual turns than someone else on their side.**
- **A turn begins with its first delivery,** even a wide. Until then, in either innings, unless the scorer has picked it, its pair is chosen from whoever is on the side now, including anyone who has just returned, joined or changed sides. If that gives the same two, they keep their ends, and the bowler stays if still allowed to bowl. Once a turn has begun, nobody loses their place to someone who arrives.
- **When a batter is changed,** the turn and the over carry on. Whoever comes out keeps their runs, and waits like anyone else. If the bowler is sent in, someone else takes the ball, or play waits. The umpire and Balls announce it, and Undo takes it back as one step.
- **A pair that the scorer picks before a turn's first delivery stands for that turn,** whoever is waiting or arrives. If one of the two leaves, the page fills just that place, by its usual rules, and they get it back if they return before the first delivery. If it's a catch-up turn by then, and neither is owed balls, the one who was picked for the partner's end makes way for a child who is.
- **Changing a batter keeps to the rules about extra balls.** So a child can't be sent in partway through a turn that their balls wouldn't fit in, while a usual turn is still to come. They fit if the new pair are owed no more than Turns shows as left in that turn. Balls that are there only for a child can't be handed to someone who's owed none. And a lone batter can't be changed if they would go straight back in. The page says which of these stops a person from being chosen.
- **Change batter says what it will do to Balls left,** up or down, before Send in is pressed: "Balls left goes from 24 to 28." The change is still allowed. It says nothing if the figure would stay the same, or if either figure isn't known.
- **Someone who's taken out before their first delivery hasn't been in,** so in the first innings they're still owed a turn, as a latecomer is.
- **A child** is anyone with guaranteed balls, which are for each innings. If their balls don't fit, the turn runs on, and a child who's still owed balls after the last turn gets a catch-up turn, which the other side doesn't get. Either can give their side more balls than the other.
- **A child doesn't fill a gap** if the pair's owed balls wouldn't fit in what the turn has left without the batter who went, while a usual turn is still to come. That counts a turn that a latecomer has earned, even if it's that child. If nobody else can go in, the batter who's left finishes the turn alone. But if no usual turn is to come, or nobody is left in the middle, the child goes in when nobody else can, and the turn runs on. A second child then fills the other end only by the same rule.
- **The next bowler** is whoever has bowled least, but not for two overs running if there's a choice. In either innings, a tie goes to someone who plays for both sides, and then by the order of the players. They still bat last, and can't bowl while they're in. If every batter leaves partway through a turn, the bowler is chosen anew. Someone is *owed a bowl* if they'll end this over more than half an over behind the busiest fielder. If no fielder can bowl, the batting side lends someone, and failing that, play waits. While it waits, no next over is shown, and "No over left" shows only when the innings can be played to its end.
- **A latecomer to the first side gets a turn, if it's still batting.** If its turns would run out while someone who's here on that side hasn't been in the middle, both sides get one more of the usual length, as often as that's needed. It's the same whether they came late, came back or changed sides, and a child earns a whole turn too. Turns and Balls left show it as soon as they arrive. If they go again before that turn begins, neither side gets it. One delivery at either end counts as having been in, even when filling a gap.
- **A side that grows** during the first innings earns both sides the turns that its new size needs, and those stay even if the newcomer leaves. Someone who batted and left still counts towards their side's size, but someone who batted and crossed over counts only for their new side. A turn that's earned during a catch-up turn comes after it.
- **When someone changes sides during the first innings,** even to or from both, any turn that was added for a grown side goes again, for both sides, if it hasn't begun and the sides no longer need it. The game never has fewer turns than it started with, and anyone who hasn't been in still earns theirs, as a latecomer does.
- **The chase's length is settled when the first innings ends,** and the question before End this innings says what it will be. The chase makes no room for a late grown-up, so if more are waiting than there are places, the last in the order miss out.
- **The chase goes to its last ball,** since an out can take runs back. A total can be below zero.
- **A result gives the balls** that each side used, as in "Galahs 42 off 36 balls", whenever those differ, for any reason, or the scorer ended either innings. So do its copy and past results. The higher total still wins.
- **A wide that's bowled again can be put in or taken out only while its over and its turn are both under way,** and the turn has usual balls left, since that alters the count of balls. At other times the page says why those calls can't be chosen, and Undo can still go back there. If a correction completes the over or the turn, the next bowler or pair comes on, or the innings ends. Whoever was facing still faces in a new over, and whoever bowled the old one's last delivery rests.
- **A wide that uses up a ball can be put in or taken out at any time.** If its batter has become a child since, it still uses up the pair's ball, but not a guaranteed one. An innings that has closed stays closed, even if that leaves them owed a ball.
- **No correction is quiet.** Before the yes, the page gives the side's total before and after, any ball that gains or loses a free miss, and any new target or result. Balls numbers each side's deliveries, with the wides, and marks a corrected one with what was first tapped, until it's put back, and has a note at the point when the correction was made. The umpire announces it, and Undo takes it back as one step. A ball that only gains or loses a free miss isn't marked.
- **While a ball is being corrected,** no key scores, swaps ends or undoes. If another tab has saved since Correct was pressed, nothing is done.
- **Names show whole** under Bowling, Partner and Facing, on any screen from 360 pixels wide. They wrap, and the picture shrinks to make room, so the keypad doesn't move.
- **A saved game still opens in a new version,** and is replayed by the new rules. That can move runs to another batter, change a total or end an innings at another ball, so publish between games. A tap that's now refused counts for nothing, and Undo skips it.
- **Undo is in one place** at every stage of a game, however the page is scrolled, so pressing that spot again never scores a ball. Removing a player from the sides has no Undo.
- There can be up to 22 players, with names of up to 14 letters, counted as Unicode code points. Names and house rules are fixed once a game starts.

## The code

- site/src/rules/ has the rules, with no vars or views. Start at game.stet, and then rotation.stet and corrections.stet. equal_turns.stet has only the definitions that the claims about turns use.
- site/src/evening.stet has the state. A game is saved as its setup and the scorer's taps, and is replayed from those.
- site/src/views/ has the views, each beside its styles and its page tests. Their sentences are mostly in site/src/words.stet.

It uses Stet's look, data table, sortable board, dialogs, menus, tabs, toasts, shortcuts, avatars and icons. Two parts were left out. extra/undo keeps its history in memory, and here Undo has to outlast a reload. Tooltips need a pointer or a keyboard, and the scorer is holding a phone, so the keys carry their own hints.
