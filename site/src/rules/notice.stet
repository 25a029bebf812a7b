// The notice for drivers: where each train stops in each direction, and which doors stay shut.
import ./approaches { Approaches }
import ./exits { Exit }
import ./names { as_seen }
import ./plan { Name, Plan, TrainType, lay_track, platform_length }
import ./seating { Approach, Track }
import ./steps { steps_text }
import ./train { Direction, Train, list_names, no_two_doors_share_a_name }
import ./units { Millimeters }
import ./verdict { Mark, Verdict, open_doors, shut_doors }

// `shut` and `open` have the doors' names, from the front of the train to the back. A train that
// must not run has no mark.
pub data Order { train: Text, mark: Mark?, shut: List<Text>, open: List<Text> }

pub const do_not_run = "Do not run"

pub fn orders(plan: Plan, approaches: Approaches, direction: Direction) -> List<Order> {
  claim result.size == plan.train_types.size
  claim if lay_track(plan.edge, plan.track_offset) returns track {
    every i, it in plan.train_types {
      result[i] == order_for(plan, track, it, track.closest_approach(it.train), direction)
    }
  }

  track = lay_track(plan.edge, plan.track_offset)
  plan.train_types.map(it => order_for(plan, track, it, approaches.get(plan, it.train), direction))
}

fn order_for(
  plan: Plan,
  track: Track,
  it: TrainType,
  approach: Approach,
  direction: Direction,
) -> Order {
  proved require approach == track.closest_approach(it.train)
  claim never panics
  claim terminates
  claim result.train == it.name
  claim if track.clears(it.train) {
    result.mark == it.mark(track, direction)
  } else {
    result.mark is none
  }

  // Each door on the platform's side is named on the list that it belongs on, and not on the other.
  claim every door, id in it.train.platform_doors(direction) {
    (name, may_open) = (it.train.label(id, direction), plan.may_open(track, it, direction, door))
    result.open.has(name) == may_open and result.shut.has(name) == not may_open
  }

  // That leaves no room for another name, or for one to be there twice.
  claim result.open.size + result.shut.size == it.train.platform_doors(direction).size
  claim result.open.size == plan.score(track, it.train, direction, it.mark(track, direction))

  // A driver is never told both to open a door and to keep it shut.
  claim every name in result.open { not result.shut.has(name) }

  // Nor to open any door of a train that would strike.
  claim if not track.clears(it.train) { result.open.is_empty() }

  // Nor to open a door that's out of use.
  claim every id in it.train.platform_doors(direction) {
    name = it.train.label(id, direction)
    if it.train.is_out_of_use(id, direction) { result.shut.has(name) and not result.open.has(name) }
  }

  verdicts = plan.verdicts(track, it, approach, direction)
  (shut, open) = name_doors(it.train, direction, verdicts)
  mark: Mark? = if approach.is_strike() { none } else { it.mark(track, direction) }
  Order { train: it.name, mark, shut, open }
}

// The names of the doors to keep shut, and of those to open.
fn name_doors(train: Train, direction: Direction, verdicts: [Verdict]) -> (List<Text>, List<Text>) {
  proved require verdicts.map(it => it.id) == train.platform_doors(direction)
  claim never panics
  claim result.0.size == shut_doors(verdicts).size and result.1.size == open_doors(verdicts).size
  claim every it in verdicts {
    name = train.label(it.id, direction)
    result.0.has(name) == not it.is_open() and result.1.has(name) == it.is_open()
  }

  claim every name in result.1 { not result.0.has(name) }

  // Each of these doors faces the platform, so no other has its name.
  prove every it in verdicts { train.faces_platform(it.id, direction) }
  prove every i, one in verdicts {
    every j, other in verdicts {
      if train.label(one.id, direction) == train.label(other.id, direction) { i == j }
    }
  } by {
    no_two_doors_share_a_name(train, direction, one.id, other.id)
  }

  (train.labels(shut_doors(verdicts), direction), train.labels(open_doors(verdicts), direction))
}

pub fn warnings(plan: Plan, approaches: Approaches) -> List<Text> {
  // A driver finds a train's line by its name, so two lines never go out under one unremarked.
  claim every i, one in plan.train_types {
    every j, other in plan.train_types {
      if i != j and one.name == other.name { result.has(name_warning(one.name)) }
    }
  }

  claim if strike_warnings(plan, approaches) returns strikes {
    if name_warnings(plan) returns names {
      if exit_warnings(plan) returns closed { result == strikes + names + closed }
    }
  }

  strike_warnings(plan, approaches) + name_warnings(plan) + exit_warnings(plan)
}

fn strike_warnings(plan: Plan, approaches: Approaches) -> List<Text> {
  claim if lay_track(plan.edge, plan.track_offset) returns track {
    result.size == plan.train_types.count(it => track.closest_approach(it.train).gap <= 0)
      and every it in plan.train_types {
        if track.closest_approach(it.train).gap <= 0 { result.has(strike_warning(it.name)) }
      }
  }

  plan.train_types
    .filter(it => approaches.get(plan, it.train).is_strike())
    .map(it => strike_warning(it.name))
}

fn strike_warning(train: Name) -> Text {
  "{train} would strike the platform, and must not run through it."
}

// The page gives no two trains one name, but a plan from a file may.
fn name_warnings(plan: Plan) -> List<Text> {
  claim every i, it in plan.train_types {
    if plan.is_name_taken(it.name, except: i) { result.has(name_warning(it.name)) }
  }

  var found = List<Text>()
  for index, it in plan.train_types {
    invariant every i in 0..index {
      name = plan.train_types[i].name
      if plan.is_name_taken(name, except: i) { found.has(name_warning(name)) }
    }

    warning = name_warning(it.name)
    if plan.is_name_taken(it.name, except: index) and not found.has(warning) { found.push(warning) }
  }

  found
}

fn name_warning(train: Name) -> Text {
  "More than one train is called {as_seen(train)}, so a driver can't tell which line to follow."
}

fn exit_warnings(plan: Plan) -> List<Text> {
  claim if platform_length(plan.edge) returns length {
    result.size == plan.exits.count(it => not it.is_open(plan.obstacles, length))
      and every it in plan.exits {
        if not it.is_open(plan.obstacles, length) { result.has(exit_warning(it)) }
      }
  }

  closed_exits(plan, platform_length(plan.edge)).map(exit_warning)
}

// They're in order of their numbers.
fn closed_exits(plan: Plan, length: Millimeters) -> List<Exit> {
  claim result.size == plan.exits.count(it => not it.is_open(plan.obstacles, length))
  claim every it in plan.exits { result.has(it) == not it.is_open(plan.obstacles, length) }

  plan.exits.filter(it => it.is_closed(plan.obstacles, length)).sorted_by(it => it.id)
}

fn exit_warning(exit: Exit) -> Text { "{exit.name()} is closed." }

pub fn title(plan: Plan) -> Text { "{plan.name}: stopping marks and doors" }

pub fn preamble(plan: Plan) -> Text {
  "Stop with the nose within {steps_text(plan.tolerance)} of the mark, which is measured east from the "
    + "platform's west end. Cars and doors are counted from the front, so 2A is the second car's first "
    + "door on the platform's side."
}

pub fn plain_text(plan: Plan) -> Text {
  approaches = Approaches.of(plan)
  var lines = [title(plan), preamble(plan)] + warnings(plan, approaches)
  for direction in Direction.all {
    lines.extend(["", direction.label])
    for order in orders(plan, approaches, direction) {
      (shut, open) = (list_names(order.shut), list_names(order.open))
      stop = if order.mark is some(mark) { "stop at {steps_text(mark)}" } else { do_not_run }
      lines.push("{order.train}: {stop}. Keep shut: {shut}. Open: {open}.")
    }
  }

  lines.join("\n")
}

pub fn total_open(plan: Plan) -> Int {
  approaches = Approaches.of(plan)
  Direction.all.sum(direction => orders(plan, approaches, direction).sum(order => order.open.size))
}
