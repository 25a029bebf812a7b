import random
import unicode
import ./examples { half_in }
import ./generated { any_plan }

test "the notice gives the plan's own tolerance, and names each door from its own side" {
  lines = plain_text(half_in()).lines()
  expect lines[1].starts_with("Stop with the nose within 1.2 m of the mark")
  expect lines[2..].join("\n") == """

    Eastbound
    Mixed: stop at 13.0 m. Keep shut: 2A, 2B, 2C. Open: 1A, 1B.

    Westbound
    Mixed: stop at 50.0 m. Keep shut: 2A, 2B. Open: 1A, 1B.
    """
}

test "on any plan, a train's lines give a mark unless it's warned of, and then open nothing" (
  seed: u32,
) {
  set_time_limit(120s)
  var rng = random.new(seed)
  plan = any_plan(edit rng)
  lines = plain_text(plan).lines()
  for it in plan.train_types {
    own = lines.filter(line => line.starts_with("{it.name}: "))
    expect own.size == 2
    if lines.any(line => line.starts_with("{it.name} would strike")) {
      expect own.all(line => not line.contains("stop at") and line.ends_with("Open: None."))
    } else {
      expect own.all(line => line.starts_with("{it.name}: stop at "))
    }
  }
}

fn plan_with_names(names: [Text]) -> Plan {
  first = half_in().train_types[0]
  train_types = List.filled_by(names.size, id => TrainType { ..first, id, name: names[id] })
  Plan { ..half_in(), train_types }
}

fn characters_with(property: Str) -> List<Char> {
  ends = unicode.property_ranges(property) else panic("Unicode has no such property")
  var found = List<Char>()
  for run in ends.chunks(2) {
    for code in run[0]..=run[1] { found.push(Char(code)) }
  }

  found
}

test "no kind of space, and nothing that doesn't show, makes one name pass for another" {
  set_time_limit(120s)

  // Unicode doesn't list the ones that are written out here, but Chromium draws nothing for them.
  spaces = characters_with("White_Space") + ['\u{2800}']
  unseen = characters_with("Default_Ignorable_Code_Point")
    + characters_with("Cc").filter(it => not spaces.has(it))
    + ['\u{fff9}', '\u{fffa}', '\u{fffb}', '\u{fffc}']

  disguises = spaces.flat_map(it => ["Café{it}car", "{it}Café {it}car{it}"])
    + unseen.flat_map(it => ["{it} Café {it} car{it}", "Cafe{it}\u{301} c{it}ar"])
  for name in disguises {
    expect plan_with_names(["Café car"]).is_name_taken(name)
    expect not plan_with_names(["Cafécar", "Cafe car", "Café c ar"]).is_name_taken(name)
    expect name_warnings(plan_with_names([name, "Café car"]))
      == ["More than one train is called Café car, so a driver can't tell which line to follow."]
  }
}
