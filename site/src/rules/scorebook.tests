import ../test_helpers/people { adults, child }
import ./corrections { Delivery }
import ./house_rules { HouseRules }
import ./players { Allowance, Player, Side, Team }
import ./scorecard

const names: List<Text> = ["Ann", "Kit", "Jo", "Xan", "Lu", "Newcomer"]
type Who = Int where 0 <= it < 6
type Place = Int where -1 <= it < 9

type Step =
  | bowl(Call, Call, Call)
  | leave(Who)
  | come_back(Who)
  | join(Team, Allowance)
  | amend(Who, Team, Allowance, Bool)
  | give_ball(Who)
  | swap_ends
  | send_in(Who, Who)
  | correct(Side, Place, Call)

fn entries_for(step: Step) -> List<Entry> {
  change: Change = match step {
    :bowl(a, b, c) => return [:start_chase, :ball(a), :ball(b), :ball(c)]
    :leave(who) => :leave(names[who])
    :come_back(who) => :come_back(names[who])
    :join(team, allowance) => :join(Player { name: "Newcomer", team, allowance })
    :amend(who, team, allowance, bowls) =>
      :amend(Player { name: names[who], team, allowance, bowls })
    :give_ball(who) => :give_ball(names[who])
    :swap_ends => :swap_ends
    :send_in(who, out) => :send_in(names[who], names[out])
    :correct(side, at, call) =>
      return [:correct(Correction { delivery: Delivery { side, at }, call })]
  }

  [:change(change)]
}

fn new_book() -> Scorebook {
  reds = adults(:red, "Ann") + child(:red, "Kit", 3)
  blues = adults(:blue, "Xan") + child(:blue, "Lu", 2)
  rules = HouseRules { balls_per_turn: 4, balls_per_over: 3 }
  Scorebook { setup: Setup { players: reds + blues + adults(:both, "Jo"), rules } }
}

test "an entry that's refused isn't written down" {
  var book = new_book()
  expect not book.write(:start_chase) and book.write(:close_innings)
  expect not book.write(:close_innings) and not book.write(:ball(:wide))
  expect book.entries == [:close_innings]
}

test "an evening of comings and goings is saved faithfully, and can be finished" (
  steps: List<Step>,
) {
  var book = new_book()
  for entry in steps.flat_map(entries_for) {
    before = book.replay().innings
    book.write(entry)
    if entry is :change(_) {
      expect scorecard.batting(book.replay().innings) == scorecard.batting(before)
    }
  }

  expect json.decode<Scorebook>(json.encode(book)).replay() == book.replay()

  var rest = book.replay()
  for _ in 0..200 { rest.score(:runs(1)) }
  expect rest.stage is not :playing(_, _)
}

test "dropping refused entries leaves the same game, ending in one that was taken" (
  steps: List<Step>,
) {
  saved = Scorebook { ..new_book(), entries: steps.flat_map(entries_for) }
  var book = copy saved
  book.drop_refused_tail()
  expect book.replay() == saved.replay()
  last = book.entries.last() else return
  book.undo()
  expect book.write(last)
}
