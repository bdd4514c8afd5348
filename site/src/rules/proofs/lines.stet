// The proof that a square is on just one line in each direction.
part of lines

proof fn a_line_has_its_links(
  site: Building,
  line: [Square],
  direction: Direction,
  from: Square,
  to: Square,
) {
  require is_line(site, line, direction) and leads_on(site, from, to, direction)
  claim line.has(from) == line.has(to)
}

proof fn lines_dont_overlap(site: Building, a: [Square], b: [Square], direction: Direction) {
  require is_line(site, a, direction) and is_line(site, b, direction) and b.has(a[0])
  claim a == b

  prove every i in 0..min(a.size, b.size) { a[i] == b[i] }
}
