test "every link joins the junction that it starts from to a neighbor" {
  var links = Set<Link>()
  for row in 0..rows {
    for column in 0..columns {
      junction = Junction { column, row }
      if link_east_of(junction) is some(link) {
        expect near_end(link) == junction and far_end(link) == Junction { column: column + 1, row }
        links.add(link)
      }

      if link_south_of(junction) is some(link) {
        expect near_end(link) == junction and far_end(link) == Junction { column, row: row + 1 }
        links.add(link)
      }
    }
  }

  expect links.size == link_count
}

test "a lane knows its link and its side" (link: Link, side: Direction) {
  lane = lane_on(link, side)
  expect link_of(lane) == link and side_of(lane) == side
}

expect link_name(0) == "Alder St, 1st-2nd"
expect link_name(link_count - 1) == "9th Ave, Fir-Grove"
expect Junction { column: 2, row: 4 }.name() == "Elm St at 3rd Ave"
