import random
import ./building
import ./helpers/drafting { drawn, plan_of }
import ./helpers/generators { generated_plan, with_counts }
import ./helpers/geometry { numbers }
import ./model
import ./painting { Stroke, Tool }
import ./plan { Plan }

// The rooms' counts once the floor is repainted, where the room at the top left had one of 9.
fn counts_after(before: Str, after: Str) -> List<Int?> {
  counts = counts_kept([RoomCount { square: 0, people: 9 }], drawn(before), drawn(after))
  site = building.survey(Plan { ..plan_of(drawn(after)), counts })
  site.rooms.map(room => if room.is_counted { some(Int(room.people)) } else { none })
}

test "a count follows a room that shrinks or grows, even over its neighbor's edge" {
  expect counts_after("sss", "#ss") == [9]
  expect counts_after("sss", "tss") == [none, 9]
  expect counts_after("ss#", "ssss") == [9]
  expect counts_after("sstt", "ssst") == [9, none]
  expect counts_after("sss\nsss", "s#s\nsss") == [9]
}

test "a count is dropped when its room is split, joined to another, or replaced" {
  expect counts_after("sss", "s#s") == [none, none]
  expect counts_after("sss", "sts") == [none, none, none]
  expect counts_after("s#s", "sss") == [none]
  expect counts_after("sstt", "ssss") == [none]
  expect counts_after("sss", "ttt") == [none]
  expect counts_after("ss", "") == []
}

test "a count that a file has on a wall doesn't pass to a room that's painted there" {
  expect counts_after("#ss", "sss") == [none]
}

fn rooms_of(source: Plan) -> List<List<Int>> {
  model.patches(model.tiles_of(source.floor), tile => tile is :room(_))
}

// The room that carries on an earlier one, by README.md.
fn model_heir(room: [Int], before: Plan, after: Plan) -> List<Int>? {
  unchanged = model.tiles_of(after.floor).filter((at, tile) => before.floor.tiles[at] == tile)
  [heir] =
    rooms_of(after).filter(it => it.any(at => room.has(at) and unchanged.has(at))) else return none
  for other in rooms_of(before).filter(it => it != room) {
    shared = other.filter(at => heir.has(at))
    if shared == other or shared.any(at => unchanged.has(at)) { return none }
  }

  heir
}

test "after any stroke, each count is in its room's heir or is named as dropped" (seed: u64) {
  var target = with_counts(generated_plan(seed), seed), dice = random.new(seed)
  for _ in 0..4 {
    (before, site) = (copy target, building.survey(target))
    from = Square(dice.below(9) * 72 + dice.below(14))
    painting.apply(edit target, Stroke {
      tool: Tool.all[dice.below(Tool.all.size)],
      use: if dice.chance(0.5) { :standing } else { :dining },
      from,
      to: Square(from + dice.below(4) * 72 + dice.below(5)),
    })

    var kept = List<(List<Int>, Size)>(), dropped = List<Text>()
    for room in site.rooms.filter(it => it.is_counted) {
      match model_heir(numbers(room.squares), before, target) {
        some(heir) => kept.push((heir, room.people))
        none => dropped.push(room.name)
      }
    }

    counted = building.survey(target).rooms.filter(room => room.is_counted)
    expect counted.map(room => (numbers(room.squares), room.people)) == kept.sorted()
    expect site.counts_dropped_by(target).map(room => room.name) == dropped
    expect target.counts.size == kept.size
  }
}
