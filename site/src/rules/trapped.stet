// Lists the people who have no way out, room by room and in every run.
import ./evacuation { Evacuation }
import ./inspection { Inspection }

// One room's trapped people. `blocked` is none if they're trapped whichever exits are open.
pub data Trapped { blocked: Size?, room: Size, people: Int }

pub spec fn is_listed(list: [Trapped], blocked: Size?, room: Size) -> Bool {
  any entry in list { entry.blocked == blocked and entry.room == room }
}

pub spec fn is_counted_in(entry: Trapped, run: Evacuation) -> Bool {
  entry.blocked == run.blocked
    and entry.people > 0
    and entry.people == run.headcount.trapped.count(person => person.room == entry.room)
}

pub fn find(report: Inspection) -> List<Trapped> {
  // Whoever is trapped in any run is listed, and each entry has the right count for its run.
  claim every person in report.open.headcount.trapped { is_listed(result, none, person.room) }
  claim every run in report.blocked {
    every person in run.headcount.trapped {
      is_listed(result, none, person.room) or is_listed(result, run.blocked, person.room)
    }
  }

  claim every entry in result {
    is_counted_in(entry, report.open) or any run in report.blocked { is_counted_in(entry, run) }
  }

  always = report.open.trapped_by_room()
  var list = trapped_in(report.open)
  for at, run in report.blocked {
    invariant every person in report.open.headcount.trapped { is_listed(list, none, person.room) }
    invariant every done in report.blocked[..at] {
      every person in done.headcount.trapped {
        always.has(person.room) or is_listed(list, done.blocked, person.room)
      }
    }

    invariant every entry in list {
      is_counted_in(entry, report.open) or any done in report.blocked { is_counted_in(entry, done) }
    }

    list.append(trapped_in(run).filter(entry => not always.has(entry.room)))
  }

  list
}

fn trapped_in(run: Evacuation) -> List<Trapped> {
  claim every person in run.headcount.trapped { is_listed(result, run.blocked, person.room) }
  claim every entry in result { is_counted_in(entry, run) }

  run.trapped_by_room().map((room, count) => Trapped { blocked: run.blocked, room, people: count })
}
