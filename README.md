# Backyard Cricket Scorer

This page scores a family's game of cricket, ball by ball, so that the evening doesn't end in a dispute. The sides can be uneven, pairs bat for a fixed number of balls, an out costs runs and not your turn, and small children get their share of the strike. It runs in the browser with no server, and saves the game there after every tap.

It's written in Stet, whose pages are experimental. It has been tried only in Chromium.

## Scoring a game

Run `stet run --watch`, which needs Node 22.15 or later, and open the address that it prints. A first visit has an example family, so you can try this at once:

1. Press **Start the game**. Uncle Raj is bowling to Mum, whose partner is Ivy, a child.
2. Tap **4**, **1**, **Wide**, **Out** and **Out**. The wide is bowled again for Ivy, and her first out is a free miss.
3. The total is now 1, with 1 out and 32 balls left. Mum is facing, and Ivy is owed 4 balls.
4. Open **Scores**, which says "5 runs + 1 extra − 5 for outs = 1".

For your own game, put in your players and house rules before you start. Drag people into batting order, and press a pencil to set someone's allowances: guaranteed balls, free misses, double runs, and what an out costs them.

During play, **Turns** has the pairs to come and who's owed a bowl, with buttons to change a batter or the bowler. **Scores** has everyone's card. Under **Players**, people leave, return, join late or change sides. **Balls** has every delivery, each with a Correct button.

| Key | What it does |
|-|-|
| 0 to 6 | Scores that many runs. |
| W | Scores a wide. |
| X | Gives the batter who's facing out. |
| R | Runs their partner out. |
| S | Swaps the batters' ends. |
| U | Undoes the last tap. |

## The rules

A *child* is anyone with guaranteed balls, which are for each innings. A *usual turn* is one that both sides get, and its *usual balls* are those that the house rules give a pair. A turn *begins* with its first delivery, even a wide. Someone has *been in* once they've been at either end for a delivery. The *chase* is the second innings.

After each list comes what's proved of it, which holds for any players, house rules and order of events. Whatever isn't called proved is only tested.

### What must always hold

1. **The total equals the batters' runs, plus extras, minus dismissal penalties,** where the runs and penalties are added up from their cards. That's so after corrections too.
2. **A wide never uses up a child's guaranteed balls,** whoever it's bowled to, even if it comes from a correction. After a wide is tapped for a child, that child faces again, and the turn is no shorter.
3. **Rearranging leaves completed play untouched.** No change of players, allowances, batter, bowler or ends alters a ball that has been bowled, nor does ending an innings or starting the chase. No ball is added to an innings that has closed.
4. **Nobody bowls to themselves,** or to their own partner. Everyone in the middle is still here, and the batters belong to the side that's in.
5. **An innings never runs out on a child.** None begins closed, and only End this innings can close one while a child on the batting side is here and still owed balls.

All five are proved.

### The score

6. **A tap is worth what was agreed.** Runs are doubled only for a batter with that allowance. A wide gives the house's extras, never doubled, and one to a grown-up uses a ball unless the house rules say otherwise. An out is let off while the batter has a free miss left in the innings, and then costs nothing, the house penalty or twice that, as their allowance says.
7. **A ball is recorded against the turn, batters and bowler who were in the middle.** While play is on, the only ball that's refused is running out a partner who isn't there.
8. **Everyone who has been in, or has bowled, has one card for it,** with just their own figures. A run out goes on the partner's card, and isn't the bowler's wicket. A free miss counts as a ball faced, and a wide doesn't.
9. **The target is one more than the first side's total.** There's a result when the chase has ended, and no sooner, since an out can take runs back. The higher total wins by the difference, and equal totals tie. A total can be below zero.
10. **A result gives the balls that each side used,** as in "Galahs 42 off 36 balls", if those differ or the scorer ended either innings. So do its copy and the last ten results, which are kept.

Rules 6 to 9 are proved.

### How many balls a side gets

11. **Both sides get the same number of usual turns,** with none cut short, unless the scorer ends an innings. Each round has a turn for every two on the larger side, and the game never has fewer turns than it started with.
12. **A side that grows during the first innings earns both sides the turns that its new size needs.** Someone who batted and left still counts towards its size, but someone who batted and crossed over counts only for their new side. Leaving takes no such turn away. Only a change of sides does, even to or from both, if the turn hasn't begun and the sides no longer need it.
13. **A latecomer to the first side gets a turn.** Unless the scorer ends it, the first innings goes on until everyone who's here on that side has been in, whether they came late, came back, changed sides or were taken out before their first delivery. Both sides get one more whole turn as often as that's needed, even for a child. Turns and Balls left show it at once, and it goes again if they leave before it begins.
14. **The chase gets as many usual balls as the first side used,** or one turn if that was none, so only its last turn can be short. The question before End this innings says how long it will be. It makes no room for a late grown-up, so the last in the order may miss out.
15. **A side gets extra balls only for a child who's still owed them.** If their balls don't fit, the turn *runs on*, and a child who's still owed some after the last turn gets a *catch-up turn*. The other side gets neither, so the sides' balls can differ. A usual turn that's earned during a catch-up turn comes after it.

Rules 11 and 12 are proved, as are the first two sentences of rule 13 and the first of rules 14 and 15.

### Who bats

16. **The next in is whoever has been in for the fewest usual balls,** and then for the fewest that were added for a child, though a catch-up turn goes first to those who are owed balls. Other ties go by the batting order. Someone who plays for both sides comes last in each order, even if they began to during the game, and in the chase anyone who batted for the other side comes after everyone else. The last one left on a side bats alone. With no change of players or batters, nobody has two more usual turns in an innings than a teammate.
17. **Until a turn begins, the page picks its pair from whoever is on the side now.** If that gives the same two, they keep their ends, and the bowler stays if still allowed to bowl. Once it has begun, nobody loses their place to someone who arrives.
18. **Filling a gap adds no balls while a usual turn is still to come,** counting one that a latecomer has earned. So once a turn has begun, a child joins the batter who's left only if the pair's owed balls fit in what it has left without the batter who went. That batter stays alone only if nobody who's waiting fits. If no usual turn is to come, or nobody is left in the middle, a child who doesn't fit goes in when nobody else can, and the turn runs on.
19. **The strike changes for odd runs and at the end of an over,** and someone who is out doesn't face next. But a child who needs all the rest of the turn faces it, even after an out, if their partner is owed nothing. This goes by the ball as it was first tapped, and no ball changes the pair within a turn.

For the pair that the page picks for a usual turn, it's proved that nobody who's waiting has been in for fewer balls, counted as in rule 16, and that nobody who batted for the other side goes ahead of someone who has yet to bat at all. In rule 18, it's proved who may join a batter, and when one stays alone. Rule 19 is proved from one ball of a turn to the next. Who fills a gap, and who faces at the start of a turn or after someone comes or goes, are only tested.

### Who bowls, and who is playing

20. **The next bowler is whoever has bowled least,** but not for two overs running if there's a choice. A tie goes to someone who plays for both sides, and then by the order of the players. If every batter leaves partway through a turn, the bowler is chosen anew. If no fielder can bowl, the batting side lends someone.
21. **Someone is owed a bowl** if they'll end this over more than half an over behind the busiest fielder. No next over is shown while play waits, and "No over left" shows only when the innings can be played to its end.
22. **Play waits only for people:** when the batting side has nobody here, or nobody here bowls apart from the batters who are in.
23. **Anyone can leave and come back, until the game is over.** A change alters only the player that it names, and everyone else keeps their side, allowances, presence and place in the order. No ball or change of batter alters any of those.
24. **There can be up to 22 players,** with names of up to 14 letters, counted as Unicode code points. Names and house rules are fixed once a game starts.

Rules 22 and 23 are proved. That joining, or any other change, is accepted when it should be is only tested.

### Changing a batter

25. **Someone who's waiting on the side can go in for either batter,** in either innings, while play is on. They take that batter's end, unless a child needs the strike. The other batter stays, and the turn and the over carry on. Whoever comes out waits like anyone else. If the bowler is sent in, someone else takes the ball, or play waits.
26. **It's refused for three reasons, and the page says which.** Partway through a turn, with a usual one to come, the new pair can't be owed more balls than Turns shows as left in it. Balls that are there only for a child can't go to someone who's owed none. And a lone batter can't be changed if they would go straight back in.
27. **A pair that the scorer picks before a turn begins stands for that turn alone,** whoever is waiting or arrives. If one of them leaves, the page fills just that place, which they get back if they return before the first delivery. If it's a catch-up turn by then, and neither is owed balls, the one who was picked for the partner's end makes way for a child who is.
28. **Change batter says what it will do to Balls left,** as in "Balls left goes from 24 to 28", and still allows it. It says nothing if the figure would stay the same, or if either figure isn't known.

It's proved that only someone who's waiting goes in, in the same turn and at the right end, and that nobody else comes out. For either of a pair, it's also proved that the change is allowed if the turn has room, and that rule 26's first reason stops it. Rule 27 is proved for usual turns, apart from which end a filled place is at. A lone batter's change, the reason that the page gives and the figure in Turns are only tested.

### Corrections

29. **Any ball of either innings can be corrected until the game is put away, except in three cases.** It has that call already. Or the call is a run out, and there was no partner. Or it puts in or takes out a wide that's bowled again, once that over or turn has ended or the turn has no usual balls left. The page then says why, and Undo can still go back there. A refused correction changes nothing.
30. **A ball is worth what its latest call was worth when it was bowled,** by the allowances that its batter had then. Free misses go to a batter's earliest dismissals in the innings, each by the allowance of its own time.
31. **A correction never changes who bowled, faced or partnered any ball,** or its turn or over. It changes no other ball's worth, except by making an out a free miss or a free miss an out.
32. **Only a wide that's bowled again alters the count of balls.** Putting one in gives that ball back to the innings, the turn and the batter, and taking one out uses it up. Any other wide still uses up the pair's ball, even if its batter has become a child since.
33. **The pair keep their ends,** even into a new over, unless a child now needs the strike. If a correction completes the over or the turn, the next bowler or pair comes on, or the innings ends. Whoever bowled the old over's last delivery rests.
34. **A correction never reopens an innings,** even if it leaves a child owed a ball, or changes the chase's usual length once the first innings has ended. Correcting the first innings changes nothing in the chase but its target, and so its result.
35. **No correction is quiet.** Before the yes, the page gives the side's total before and after, any ball that gains or loses a free miss, and any new target or result. Balls numbers each side's deliveries, with the wides, and marks a corrected one with what was first tapped, until it's put back. A ball that only gains or loses a free miss isn't marked.

Rules 29 to 32 and 34 are proved, apart from what rule 29 says of the page and of Undo. In rule 33, it's proved that a pair who are partway through a turn keep their ends while play is on.

### The scorebook and the page

36. **The game is the scorer's taps, replayed in order.** Each moves the game on by just that step, and one that's refused isn't written down. A correction or a change of batter is one tap, which the umpire announces and Balls notes at the point when it was made.
37. **Undo takes back the last tap,** as far back as the first, even after a reload. It stays in one place, however the page is scrolled, so pressing that spot again never scores a ball. Removing a player from the sides has no Undo.
38. **The page asks first** before End this innings, putting a game away and Remove everyone. A yes to those, or to a correction, is dropped if another tab has saved since the question. While a ball is being corrected, no key scores, swaps ends or undoes.
39. **A saved game still opens in a new version,** and is replayed by the new rules. That can change a total, or even the winner, with no notice, so publish between games. A tap that's now refused counts for nothing, and Undo skips it. If a save breaks the limits on runs, allowances or house rules, the page says so and starts afresh.
40. **Names show whole** under Bowling, Partner and Facing, on any screen from 360 pixels wide. They wrap, and the picture shrinks to make room, so the keypad doesn't move.

It's proved that the game is its taps replayed, that each correction is noted, and that Undo drops the last tap. It's also proved that the page waits for a yes, and checks the save before it writes a correction. That the check notices another tab, and that Undo skips only refused taps, are only tested. A save's limits are checked each time that it's read.

### Where the proofs stop

- They know a player by name, so they need the names to differ. Saving a player and every step of a game are proved to keep them so, but the example family, dragging, removing and a save that's been edited by hand aren't covered. Two players with one name are treated as one.
- They're about calls that return. That nothing panics or hangs is only tested.
- They end at the scorebook. The keys, saving, the turns to come, Balls left, the awards and all that the page draws are only tested. The two proofs about asking and checking first rely on Stet's experimental model of a page.

The tests also play randomly drawn games. After every tap, they compare the pairs, the bowler, the turns to come, corrections and changes of batter with slow models. In fixed games of that kind, they check what a result and Change batter say against what then happens.

## Known limits

- With only three players, the odd one out bats all through both innings, so can't bowl.
- Being owed a bowl isn't carried into the next game, so the same person can miss out each time. A lone fielder who's given the next over keeps it, even if another returns before its first ball.
- A grown-up can go a whole game without facing, and one ball at the partner's end uses up a latecomer's turn. After a change of players or batters, someone may miss a round, or their only bat in the chase.
- A side can gain balls by sending a child in before a turn begins, by taking one out who then needs a catch-up turn, or from a child who joins the chase late. That can decide the game.
- A child's wide that was mistapped on the last ball of an over or a turn can be put right only by Undo.
- Leaves asks no question. A double tap costs a batter their place, and pressing it for the child in the chase's catch-up turn can end the game.
- While play is held up, Turns shows the turn as finished.
- Saving a player's dialog that was left open undoes another tab's change to that player.
- Top score adds up both innings for someone who plays for both sides.
- Both sides can have one name, and two players' names can differ by an invisible character.
- Extreme totals and the widest names don't fit everywhere at 360 pixels, and a phone held sideways can't show who's facing and the whole keypad together.
- The page needs a connection to open or reload, though scoring carries on without one.

## The code

    stet test       # runs the tests
    stet prove      # proves the claims
    stet release    # writes the site to site/dist

- site/src/rules/ has the rules, with no vars or views. Start at game.stet. After each tap, rotation.stet fills the middle, with the batters from pairs.stet and the bowler from bowling.stet. turn_plan.stet counts the turns, wishes.stet vets the scorer's changes to the middle, and corrections.stet puts a ball right.
- site/src/rules/specs/ has the definitions that the claims about turns and the middle use. They stay apart from the code that they check, however alike they look, and so do the tests' slow models.
- site/src/evening.stet has the state, and site/src/words.stet has most of the page's sentences, with the words for every refusal.
- site/src/views/ has the views, each beside its styles and its page tests.
- site/src/test_helpers/ has what the tests share: a scorer's steps on the page, players, and randomly drawn games.

The page uses Stet's look, data table, sortable board, dialogs, menus, tabs, toasts, shortcuts, avatars and icons. Two parts were left out. extra/undo keeps its history in memory, and here Undo has to outlast a reload. Tooltips need a pointer or a keyboard, and the scorer is holding a phone, so the keys carry their own hints.
