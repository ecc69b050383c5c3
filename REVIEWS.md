# Reviews

Bugs 1 to 5 and case 15 have since been dealt with, as README.md's rules say. For cases 1, 2 and 13, Change batter now says when Balls left would move, and a result gives the balls whenever they differ. The owner has chosen to leave the cases otherwise as they are.

## 2027-01-08, at cfd1eac

I played the built page in Chromium, mostly as a phone 360 pixels wide. Below, a dot is a tap on 0, and a child has the Child allowance.

These showed no fault:

- 53 random games, with 330 changes of batter and 315 corrections, and with leaving, Undo and reloads. The totals, batters' scores, Balls and previews matched a separate model, and nobody bowled to themselves.
- Every change of batter at every ball of the example game, tried on the rules, for its effect on Balls left.
- Odd names, keys inside menus, double taps that close a dialog or change the screen, two tabs scoring in turn, a stale correction, full storage, a damaged save and an eleventh result.
- 22 players in the longest game. A ball took under 0.3 seconds, and opening Balls 0.7.

### Bugs

**1. Sending a child in before a turn's first delivery gives that side extra balls, with no warning.**

- Input: the example family, with "Each pair bats for" at 8 balls, which plans 24 for each side. Start, send Ollie in for Mum, and tap dots to the end.
- Right answer: no more than 24 balls. README.md called it proved that filling a gap adds no balls while a usual turn is to come, and that this "includes sending someone in". After one wide, the same change is refused for that reason.
- What it did: Balls left went from 24 to 28, with two usual turns to come. The Galahs had 28 balls and the Blue Wrens 24, and neither the dialog, the umpire nor the result said so. With 6-ball turns it's 24 against 18. It's also 28 if Mum and then Grandpa leave before the first ball, so that the page picks Ollie itself.
- The ticket lets the scorer pick any pair before the first delivery, so two rules collide here. The owner may prefer to keep the pair and be warned.

**2. In a game of two rounds, two children can get one turn while two grown-ups get three.**

- Input: the Galahs are Mum, Nana, Ivy and Ollie, in that order, and the last two are children. Choose 6 balls a pair and 2 rounds. Start, and tap dots to the break.
- Right answer: Ivy and Ollie bat twice. The house rules say on the page that "Everyone bats in each round."
- What it did: the turns were Mum & Nana, Ivy & Ollie, Mum & Nana, Mum & Nana. The grown-ups had 18 balls and the children 12. Order of play shows those turns, but warns only that one side gets more balls. With Child allowances on sides of three to six, I saw this only with 6-ball turns.

**3. A lone batter's replacement is refused for a reason that isn't true.**

- Input: Al, Bo, Ivy and Kit bat first against Raj and Dad, by the usual house rules. Ivy and Kit are children. Kit leaves, tap 12 dots, Bo leaves, Swap ends, tap 4 dots, Kit returns, and Al leaves. Ivy is now alone, with 8 balls left in the turn. Open Change batter.
- Right answer: Kit can go in for Ivy, or else the page gives the real reason. README.md bars a child whose balls wouldn't fit, and Kit's 6 fit in 8.
- What it did: Kit was disabled, with "Kit can't go in for Ivy now. The guaranteed balls wouldn't fit in what's left of this turn."

### For the owner to decide

I saw each of these. They follow the rules as written, or no rule covers them.

1. **Resting a child can win a side extra balls.** With Mum, Ivy (a child) and four more grown-ups, tap 7 dots and send the next grown-up in for Ivy. She isn't picked for either usual turn that's left, and gets a catch-up turn, so the side has 41 balls and not 36. Taking a child out of the last turn does the same. Nothing warns of it, and a result gives the balls only if the scorer ended an innings.
2. **A change of batter in the chase can cost someone their only bat.** With four a side, send an opener in for the fourth batter before the last turn. The fourth never bats. In the first innings, the same kind of change gives both sides a whole extra turn. The dialog mentions neither.
3. **One ball at the partner's end uses up a latecomer's turn.** Di returns with one ball left, and Turns gives her a turn of 12. Send her in for the partner, and that turn goes, though she won't face.
4. **A child's wide that was mistapped on the last ball of an over or turn can't be corrected,** so it uses up a guaranteed ball. Only Undo puts it right, along with every tap since.
5. **A double tap on Leaves costs a batter their place.** It counts as leaving and returning. After 3 dots, Grandpa is in for Mum, and the umpire says only "Mum is back."
6. **The bowler isn't always who you'd expect.** If Uncle Raj is the only fielder when an over ends, he bowls the next too, even if Dad returns before its first ball. If a side's only batter leaves and returns partway through an over, someone else finishes it.
7. **A player's dialog that's left open undoes another tab's change.** Open Grandpa's pencil, move him to the other side in a second tab, and save a new allowance in the first. He moves back, with no notice.
8. **Top score adds up both innings for someone on both sides.** Bo's 4 and 4 beat Ann's 7, as "Bo (8)", which no card shows.
9. **Names can look alike.** Both sides can have one name, which gives "Galahs 11, Galahs 5". "Mum" with a zero-width space after it is taken as a new player.
10. **Extreme figures and names don't fit 360 pixels.** With a total of −120 and 276 balls left, a target of 1153 shows as 115. Names of the greatest length in Ws, for sides and players, make the setup, Scores, Players and the result wider than the screen.

## 2027-01-08, second review, at dc57ab1

The code is the same as above, so those findings stand. I played the released page in Chromium, and looked where that review hadn't: at the bowling, at people on both sides, at the setup and at saving.

These showed no fault:

- Killing the browser just after a tap. Every ball came back, though an older score can show for a moment first.
- 180 random saves that have no change of batter, each opened in this version and in one of the two before it. The scores, cards, turns and bowlers were the same. A tab that's still on the last version can't overwrite a change of batter, and says that it couldn't save.
- 76 random games with latecomers, new sides and allowances, changes of bowler and batter, corrections and Undo. Balls left, the pairs to come and each bowler's next over came true, and nobody bowled to themselves.
- 40 drags by touch in the setup, keys inside dialogs, Caps Lock and the number pad, plain http, dark mode, a card of 21 batters, and a result's date in far time zones.

I used no real phone, other browser or screen reader.

### Bugs

**4. The odd one out, who plays for both sides, is never given a bowl.**

- Input: Al and Bo against Cy and Di, with Sam under Both sides. All are grown-ups who bowl, and the house rules are the usual ones. Play both innings, with any taps.
- Right answer: Sam bowls before anyone has a second over. The setup says of Both sides, "An odd one out can bat and bowl for each", and Sam is free to bowl for half of each innings.
- What it did: Al, Bo, Cy and Di each bowled two overs, and Sam bowled none in either innings. From the first ball, Turns showed Sam as "Owed a bowl" and "No over left". Order of play gave no warning, and Play again did the same.
- It was so for every odd number of players from 3 to 21, with equal sides, one on both and everyone bowling. The scorer can get round it by Change bowler. README.md's rule for the next bowler allows this, so that rule may have to change too.

**5. One child can't be changed for another, for a reason that isn't true.**

- Input: Ivy, Ollie, Kit and Mum, in that order, bat first against Raj and Dad. The first three are children. Choose 8 balls a pair. Start, tap one dot, open Change batter, and choose Ollie to come out.
- Right answer: Kit can go in. Turns says "In now, 11 balls left". Ivy is owed 5 and Kit 6, the same as Ollie, so their balls fit and the turn is no longer. README.md says that either of a pair can be changed if the new pair's owed balls fit in what's left.
- What it did: Kit was disabled, with "Kit can't go in for Ollie now. The guaranteed balls wouldn't fit in what's left of this turn." It's the same with 10 balls a pair. These are the words of bug 3, but here nobody has left or is batting alone.

### For the owner to decide

I saw each of these. They follow the rules as written, or no rule covers them.

11. **The same person misses their bowl in every game.** With the example family and 6-ball turns, Nana didn't bowl in any of three games running. Being owed a bowl isn't carried into the next game, and Order of play doesn't show who won't get one.
12. **A grown-up can go a whole game without facing.** With four grown-ups a side and the usual rules, tap five dots, a 1 and then dots. The second batter faces no ball, and doesn't bat again.
13. **A late grown-up gets no bat in the chase, but a late child can decide it.** With four a side, a grown-up who joins the chasers at the break is in no turn, and nothing says so. A child who joins with one ball left brings six more. That turned a loss by 4 into a win by 2, off 30 balls against 24, and the result didn't give the balls.
14. **Leaves can end the game without a question.** Press it for the child during a catch-up turn in the chase, and the result is declared. They can't return for their balls, except by Undo.
15. **Swapping two players adds a turn for both sides.** With four a side, start, and move one player each way under Players. It's four a side again, but Balls left has gone from 24 to 36, and stays there.
16. **While play is held up, Turns shows the turn as finished.** If the only bowler leaves after 3 balls of 12, the pair's row says "Had 3 balls", and no longer "In now".
17. **An old save can open with another winner, and no notice.** In the first version (4ceb3ba), I scored 8 off 12 balls, ended the innings, and had the chase tap 12 dots, two sixes and dots to the end. "Blue Wrens win by 4 runs" now opens as "Galahs win by 8 runs". README.md warns only whoever publishes the page.
18. **The page needs a connection to open.** Scoring carries on without one, but a reload, as after a phone has closed the tab, gave the browser's error page. The game was still there once the connection was back.
19. **A phone held sideways can't show who's facing and the whole keypad together.** At 740 by 360, the picture fills the screen below the scoreboard, and the keys start 640 pixels down.
