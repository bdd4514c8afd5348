// The proof that the traffic on a place's last squares counts each of its people once.
part of crossings

pub spec fn are_the_last(last: [Square], squares: [Square], found: Routes) -> Bool {
  last.all_distinct(square => square)
    and every square: Square { last.has(square) == is_last(square, squares, found) }
}

proof fn passes_one_last(start: Square, last: [Square], squares: [Square], found: Routes) {
  require are_the_last(last, squares, found)
  claim last.count(square => found.passes(start, square))
    == if any square in squares { found.passes(start, square) } { 1 } else { 0 }
  decreases found.at(start)?.length else 0

  if found.at(start) is some(route) and route.length > 0 {
    passes_one_last(route.next, last, squares, found)
    routes.passing_gets_nearer(found, route.next, start)
  }
}

pub proof fn counts_each_once(
  people: [Occupant],
  last: [Square],
  squares: [Square],
  found: Routes,
) {
  require are_the_last(last, squares, found)
  claim people.count(person => goes_through(person, squares, found))
    == last.sum(square => people.count(person => found.passes(person.square, square)))

  if people.last() is some(person) {
    counts_each_once(people[..people.size - 1], last, squares, found)
    passes_one_last(person.square, last, squares, found)
    adds_the_last_person(people, last, found)
  }
}

proof fn adds_the_last_person(people: [Occupant], squares: [Square], found: Routes) {
  require people.size > 0

  spec (others, person) = (people[..people.size - 1], people[people.size - 1])
  claim squares.sum(square => people.count(it => found.passes(it.square, square)))
    == squares.sum(square => others.count(it => found.passes(it.square, square)))
      + squares.count(square => found.passes(person.square, square))

  if squares.size > 0 {
    adds_the_last_person(people, squares[..squares.size - 1], found)
  }
}
