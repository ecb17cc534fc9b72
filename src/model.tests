// Plays generated exercises on the server and on a plain model. The model is written from SPEC.md,
// README.md and NOTES.md, and uses none of the server's functions, so keep it that way.
import calls { Edit }
import server/scenarios { TestClient, kill, start }
import ../share/gaps { GapCount }
import ../share/gate { Condition, Load, Rule, Verdict }
import ../share/judging { Outcome }
import ../share/progress { Standing }
import ./helpers/accounts { invited }
import ./helpers/actions { as_seen, move_to, setup_of, versions_of }
import ./helpers/fixtures { empty_draft }
import ./home { Turnout }
import ./loads
import ./main { play }
import ./practice
import ./results
import ./stages
import ./yard_rules

// With only two features, loads and rules often overlap. Skips all have the same name, so two can
// be exactly alike.
data Truck { wood: Bool, steel: Bool, is_skip: Bool = false }

// None doesn't ask about that feature.
data PlainRule { wood: Bool?, steel: Bool?, verdict: Verdict }

// The manager's verdict for each kind of truck.
type Verdicts = (Verdict, Verdict, Verdict, Verdict)

// `trucks` are the loads in the order that they're added. `rounds` says how many of them were in
// play in each round, so the rest are waiting.
data Yard {
  verdicts: Verdicts,
  trucks: List<Truck>,
  rounds: List<Size>,
  rules: List<PlainRule>? = none,
}

type Trucks = List<Truck> where 1 <= it.size <= 7
type PlainRules = List<PlainRule> where it.size <= 3

fn Yard.verdict(self, truck: Truck) -> Verdict {
  match (truck.wood, truck.steel) {
    (false, false) => @verdicts.0
    (false, true) => @verdicts.1
    (true, false) => @verdicts.2
    (true, true) => @verdicts.3
  }
}

fn Yard.in_play(self) -> Size { @rounds[@rounds.size - 1] }

fn plain_verdict(rules: [PlainRule], truck: Truck) -> Verdict {
  var given = Verdict.refuse
  for rule in rules.reversed() {
    if rule.wood != (not truck.wood) and rule.steel != (not truck.steel) { given = rule.verdict }
  }

  given
}

fn Yard.mark(self, rules: [PlainRule], at: Int) -> Outcome {
  given = plain_verdict(rules, @trucks[at])
  if given == @verdict(@trucks[at]) { return :right }
  if given == :accept { :wrongly_accepted } else { :other_mistake }
}

// `shown` is the position of the load that was revealed.
data Run { rules: List<PlainRule>, shown: Int?, mark: Outcome, round: Int }

fn Yard.run(self, rules: [PlainRule], earlier: [Run]) -> Run {
  wrong = List.filled_by(@in_play(), at => Int(at)).filter(at => @mark(rules, at) != :right)
  shown = wrong.min_by(at => {
    (@mark(rules, at) != :wrongly_accepted, not earlier.any(run => run.shown == at), at)
  })

  Run { rules, shown, mark: shown.map(at => @mark(rules, at)) else :right, round: @rounds.size }
}

// Whether these, as the yard's rules, get the first `count` loads right.
fn Yard.agrees(self, rules: List<PlainRule>?, count: Size) -> Bool {
  checklist = rules else return true
  @trucks[..count].all(truck => plain_verdict(checklist, truck) == @verdict(truck))
}

// The exercise has two more features that no rule asks about, so each truck stands for four mixes.
fn Yard.gaps(self, runs: [Run]) -> GapCount? {
  (yards, pass) = (try @rules, try runs.last_where(run => run.shown is none))
  var count = GapCount { all: 0, wrongly_accepted: 0 }
  for wood in [false, true] {
    for steel in [false, true] {
      given = plain_verdict(pass.rules, Truck { wood, steel })
      if given == plain_verdict(yards, Truck { wood, steel }) { continue }
      count.all += 4
      if given == :accept { count.wrongly_accepted += 4 }
    }
  }

  count
}

fn plain_standing(runs: [Run], round: Int) -> Standing {
  var examples = Set<Int>(), shortest: Int? = none, passed_earlier: Int? = none
  for run in runs {
    if run.shown is some(at) {
      if shortest is none { examples.add(at) }
    } else if run.round < round {
      passed_earlier = run.round
    } else {
      passed_earlier = none
      shortest = min(shortest else run.rules.size, run.rules.size)
    }
  }

  Standing {
    status: if shortest is not none {
      :passed
    } else if runs.is_empty() {
      :not_started
    } else {
      :working
    },
    versions: runs.size,
    examples: examples.size,
    shortest,
    passed_earlier,
  }
}

// Rules that are drawn at random seldom pass. These do, with up to three more that aren't reached.
fn Yard.solution(self, spare: [PlainRule]) -> List<PlainRule> {
  each_kind = [true, false].flat_map(wood => [true, false].map(steel => {
    PlainRule { wood, steel, verdict: @verdict(Truck { wood, steel }) }
  }))

  each_kind + spare
}

// ## The same on the server

fn Yard.load(self, at: Int) -> Load {
  truck = @trucks[at]
  var features = List<gate.Feature>()
  if truck.wood { features.push("wood") }
  if truck.steel { features.push("steel") }

  // The names run backward, so that their order isn't the order of adding.
  name: Text = if truck.is_skip { "Skip" } else { "Load {99 - at}" }
  Load { name, features, verdict: @verdict(truck) }
}

fn real_rules(rules: [PlainRule]) -> gate.Checklist {
  rules.map(rule => {
    var conditions = List<Condition>()
    if rule.wood is some(is_present) { conditions.push(Condition { feature: "wood", is_present }) }
    if rule.steel is some(is_present) {
      conditions.push(Condition { feature: "steel", is_present })
    }

    Rule { conditions, verdict: rule.verdict }
  })
}

type Trainee = ann | bo

type Step =
  | try_rules(Trainee, PlainRules)
  | try_one_rule(Trainee, PlainRule)
  | pass(Trainee, spare: PlainRules)
  | run_again(Trainee)
  | add_load(Truck)
  | start_round
  | start_round_with(Truck)
  | take_back_round
  | set_yard_rules(PlainRules?)
  | set_right_yard_rules(first: PlainRule?)
  | close_or_reopen
  | crash

type Steps = List<Step> where it.size <= 24

test "the server agrees with a plain model of the rules" (
  verdicts: Verdicts,
  trucks: Trucks,
  steps: Steps,
) with scenarios {
  set_time_limit(3m)
  play(() => {
    ((manager, id), trainees) = (empty_draft(), Trainee.all.map(it => invited(it.name)))
    var yard = Yard { verdicts, trucks, rounds: [trucks.size] }
    for at in 0..yard.trucks.size { manager.send(Server.loads.add(id, yard.load(at))) }
    move_to(manager, id, :open)

    var runs = List.filled(2, List<Run>()), is_open = true
    for step in steps {
      (who, rules): (Int, List<PlainRule>) = match step {
        :try_rules(who, rules) => (Int(who), rules)
        :try_one_rule(who, rule) => (Int(who), [rule])
        :pass(who, spare) => (Int(who), yard.solution(spare))
        :run_again(who) => (Int(who), runs[Int(who)].last()?.rules else [])
        :add_load(truck) => {
          yard.add_load(manager, id, truck)
          continue
        }
        :start_round => {
          yard.start_round(manager, id, is_open)
          continue
        }
        :start_round_with(truck) => {
          yard.add_load(manager, id, truck)
          yard.start_round(manager, id, is_open)
          continue
        }
        :take_back_round => {
          yard.take_back_round(manager, id, runs)
          continue
        }
        :set_yard_rules(rules) => {
          yard.set_rules(manager, id, rules.map(it => it.list()))
          continue
        }
        :set_right_yard_rules(first) => {
          yard.set_rules(manager, id, [first].filter_map(it => it) + yard.solution([]))
          continue
        }
        :close_or_reopen => {
          is_open = not is_open
          move_to(manager, id, if is_open { :open } else { :closed })
          continue
        }
        :crash => {
          kill()
          start([])
          continue
        }
      }

      is_repeat =
        runs[who].last() is some(run) and run.rules == rules and run.round == yard.rounds.size
      may_run = is_open and not is_repeat
      reply = trainees[who].post_call(Server.practice.run(id, real_rules(rules)))
      expect reply.status() == if may_run { 200 } else { 400 }
      if may_run { runs[who].push(yard.run(rules, runs[who])) }
    }

    for who, trainee in trainees { expect_own_view(trainee, id, yard, runs[who]) }
    expect_managers_view(manager, id, yard, runs)
  })
}

fn Yard.add_load(edit self, manager: TestClient, id: Str, truck: Truck) {
  @trucks.push(truck)
  manager.send(Server.loads.add(id, @load(@trucks.size - 1)))
}

fn Yard.start_round(edit self, manager: TestClient, id: Str, is_open: Bool) {
  may_start = is_open and @trucks.size > @in_play() and @agrees(@rules, @trucks.size)
  reply = manager.post_call(Server.stages.start_round(as_seen(manager, id)))
  expect reply.status() == if may_start { 200 } else { 400 }
  if may_start { @rounds.push(@trucks.size) }
}

fn Yard.take_back_round(edit self, manager: TestClient, id: Str, all_runs: [List<Run>]) {
  round = @rounds.size
  may_take_back = round > 1 and all_runs.all(runs => runs.all(run => run.round != round))
  reply = manager.post_call(Server.stages.take_back_round(as_seen(manager, id)))
  expect reply.status() == if may_take_back { 200 } else { 400 }
  if may_take_back { @rounds.truncate(round - 1) }
}

fn Yard.set_rules(edit self, manager: TestClient, id: Str, take rules: List<PlainRule>?) {
  may_set = @agrees(rules, @in_play())
  change = Edit.of(@rules.map(it => real_rules(it)), rules.map(it => real_rules(it)))
  expect manager.post_call(Server.yard_rules.set(id, change)).status()
    == if may_set { 200 } else { 400 }
  if may_set { @rules = rules }
}

fn expect_own_view(trainee: TestClient, id: Str, yard: Yard, runs: [Run]) {
  expect versions_of(trainee, id).map(it => (it.rules, it.revealed, it.round))
    == runs.map(run => (real_rules(run.rules), run.shown.map(at => yard.load(at)), run.round))
  expect trainee.send(Server.home.cards())[0].summary
    == :own(plain_standing(runs, yard.rounds.size))
}

fn expect_managers_view(manager: TestClient, id: Str, yard: Yard, all_runs: [List<Run>]) {
  (setup, results) = (setup_of(manager, id), manager.send(Server.results.of_exercise(id)))
  saved = setup.loads
  expect setup.round == yard.rounds.size
  expect (saved + setup.waiting).map(it => it.load)
    == List.filled_by(yard.trucks.size, at => yard.load(at))
  expect results.map(it => it.name) == ["ann", "bo"]
  for at, count in yard.rounds {
    expect saved.filter(it => it.round <= at + 1).map(it => it.load)
      == List.filled_by(count, position => yard.load(position))
  }

  for who, runs in all_runs {
    expect results[who].gaps == yard.gaps(runs)
    expect results[who].standing == plain_standing(runs, yard.rounds.size)
    expect results[who].trail == runs.map(run => run.mark)
    shown = runs.filter_map(run => run.shown)
    expect Set.of(results[who].revealed_ids) == Set.of(shown.map(at => saved[at].id))
    work = manager.send(Server.results.of_trainee(id, results[who].id))
    expect work.versions.map(it => it.rules) == runs.map(run => real_rules(run.rules))
  }

  expect manager.send(Server.home.cards())[0].summary == :turnout(Turnout {
    loads: yard.in_play(),
    waiting: yard.trucks.size - yard.in_play(),
    started: all_runs.count(runs => not runs.is_empty()),
    passed: all_runs.count(
      runs => runs.any(run => run.shown is none and run.round == yard.rounds.size)
    ),
  })
}
