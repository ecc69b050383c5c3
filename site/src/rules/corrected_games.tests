// Corrections in randomly drawn games, against a slow model that's written from the rules' words.
import random
import ../test_helpers/drawn_games { Step, any_correction, any_game }
import ./balls { Call, Outcome }
import ./corrections { Correction }
import ./game { Game }
import ./house_rules { HouseRules }
import ./players { Allowance }

// A delivery as someone watching would remember it. `game` is as it stood just before.
data Memory { game: Game, first_call: Call, call: Call }

fn remember(edit memories: List<Memory>, step: Step) {
  match step.entry {
    :ball(call) => memories.push(Memory { game: step.before, first_call: call, call })
    :correct(correction) => memories[place_of(correction, memories)].call = correction.call
    else => {}
  }
}

fn place_of(correction: Correction, memories: [Memory]) -> Int {
  opening = memories.find_where(it => it.game.innings.side == correction.delivery.side)
  (opening else panic("that side hasn't batted")) + correction.delivery.at
}

fn Memory.pair(self) -> List<Text> { @game.stage.positions()?.pair else panic("no play") }

fn Memory.allowance_of(self, name: Str) -> Allowance {
  @game.innings.players.first_where(it => it.name == name)?.allowance else panic("not playing")
}

fn Memory.is_bowled_again(self, call: Call) -> Bool {
  is_child = @allowance_of(@pair()[0]).guaranteed_balls > 0
  call is :wide and (is_child or @game.setup.rules.rebowls_every_wide)
}

// Whose card each of an innings' deliveries goes on, and what it comes to.
fn score_by_hand(memories: [Memory], rules: HouseRules) -> List<(Text, Outcome)> {
  var let_off = List<Text>(), scored = List<(Text, Outcome)>()
  for memory in memories {
    batter = memory.pair()[if memory.call is :partner_run_out { 1 } else { 0 }]
    allowance = memory.allowance_of(batter)
    outcome: Outcome = match memory.call {
      :runs(runs) => :hit(runs, allowance.doubles_runs)
      :wide => :wide(u8(rules.wide_runs), memory.is_bowled_again(:wide))
      _ if let_off.count(name => name == batter) < allowance.free_misses => :free_miss
      _ if allowance.out_cost == :nothing => :out(0)
      _ if allowance.out_cost == :double => :out(u8(2 * rules.out_penalty))
      else => :out(u8(rules.out_penalty))
    }

    if outcome is :free_miss { let_off.push(batter) }
    scored.push((batter, outcome))
  }

  scored
}

test "every ball is worth what its latest call was then, and keeps who stood where" (seed: u32) {
  var memories = List<Memory>()
  for step in any_game(seed) {
    remember(edit memories, step)
    if step.entry is not :correct(_) { continue }
    for innings in step.after.all_innings() {
      own = memories.filter(it => it.game.innings.side == innings.side)
      expect innings.balls.map(it => (it.batter, it.outcome)) == score_by_hand(own, innings.rules)
      for at, ball in innings.balls {
        expect own[at].game.stage == :playing(ball.turn, ball.crease)
        expect (ball.over, ball.first_call) == (own[at].game.innings.over(), own[at].first_call)
      }
    }
  }
}

fn may_be_made(correction: Correction, memories: [Memory], game: Game) -> Bool {
  own = memories.filter(it => it.game.innings.side == correction.delivery.side)
  memory = own.get(correction.delivery.at) else return false
  if correction.call == memory.call { return false }
  if correction.call is :partner_run_out and memory.pair().size == 1 { return false }
  if memory.is_bowled_again(correction.call) == memory.is_bowled_again(memory.call) { return true }

  turn = memory.game.stage.positions()?.turn else panic("no play")
  counted = own.filter(it => not it.is_bowled_again(it.call))
  in_over = counted.count(it => it.game.innings.over() == memory.game.innings.over())
  in_turn = counted.count(it => it.game.stage.positions()?.turn == turn)
  correction.delivery.side == game.innings.side
    and game.stage.positions()?.turn == turn
    and in_over < game.setup.rules.balls_per_over
    and in_turn < game.innings.usual_length(turn)
}

test "a correction is refused just when the rules say, and then changes nothing" (seed: u32) {
  var memories = List<Memory>(), rng = random.new(seed)
  for step in any_game(seed) {
    remember(edit memories, step)
    correction = any_correction(edit rng, step.after)
    var game = copy step.after
    expect game.correct(correction) == may_be_made(correction, memories, step.after)
    expect (game == step.after) != may_be_made(correction, memories, step.after)
  }
}

test "a correction moves nobody, unless it alters the count or a child's balls" (seed: u32) {
  for step in any_game(seed) {
    if step.entry is not :correct(_) { continue }
    (earlier, innings) = (step.before.innings, step.after.innings)
    owes_the_same =
      innings.players.all(it => innings.balls_owed_to(it.name) == earlier.balls_owed_to(it.name))
    if step.before.stage is :closed
        or (owes_the_same and innings.balls_used() == earlier.balls_used()) {
      expect step.after.stage == step.before.stage
    }

    if step.before.stage is :closed or earlier.is_chase {
      expect step.after.all_innings()[0].balls_for_chase()
        == step.before.all_innings()[0].balls_for_chase()
    }
  }
}

test "putting a call back leaves every ball as it was" (seed: u32) {
  for step in any_game(seed) {
    :correct(correction) = step.entry else continue
    delivery = correction.delivery
    var game = copy step.after
    if game.correct(Correction { delivery, call: step.before.ball(delivery).call() }) {
      expect game.all_innings() == step.before.all_innings()
    } else {
      // It used up the last ball of its over or its turn.
      expect step.after.innings.balls_used() == step.before.innings.balls_used() + 1
        or step.after.stage.positions()?.turn != step.before.stage.positions()?.turn
    }
  }
}
