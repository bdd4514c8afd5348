// Sorts people and their routes by exit, to be drawn in that exit's color.
import ../rules/building { Building }
import ../rules/evacuation { Evacuation }
import ../rules/grid { Square }
import ../rules/headcount
import ./paths

// The steps that lead to one exit and are about equally busy.
pub data Stream { exit: Size, thickness: F64, path: Text }

pub fn streams(site: Building, run: Evacuation) -> List<Stream> {
  var by_look = Map<(Size, Int), Text>()
  for square, people in run.traffic {
    if people == 0 { continue }
    route = run.routes.at(square) else continue
    exit = site.exit_regions.index_at(route.end) else continue
    weight = F64(people).sqrt().to_int_clamped(1, 18)
    by_look.get_or_insert((exit, weight), "").add(paths.line([square, route.next]))
  }

  by_look.map(((exit, weight), path) => Stream { exit, thickness: F64(weight) * 0.4, path })
}

// Where the people stand who leave by each exit.
pub fn crowds(site: Building, run: Evacuation) -> List<List<Square>> {
  var by_exit = List.filled(site.exits.size, List<Square>())
  for person in site.occupants {
    exit = headcount.exit_from(person.square, run.routes, site.exit_regions) else continue
    by_exit[exit].push(person.square)
  }

  by_exit
}
