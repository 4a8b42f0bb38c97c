import ./helpers { open_roads }

test "a move is judged by where the crews end up" {
  crews = [Crew(1, :quarry)]
  proposal = propose(open_roads, crews, [Move { crew: 1, to: :market }], 0) else panic("it helps")
  expect proposal.outlook.without == 11_300
  expect proposal.outlook.with_moves == covered(open_roads, [Crew(1, :market)])
}

test "a move that covers no more isn't proposed" {
  crews = [Crew(1, :market), Crew(2, :quarry)]
  moves: List<Move> = each(
    [],
    [Move { crew: 1, to: :market }],
    [Move { crew: 1, to: :long_acre }],
    [Move { crew: 1, to: :quarry }, Move { crew: 2, to: :market }],
  )
  expect propose(open_roads, crews, moves, 0) is none
}

test "a gap that another crew is already on its way to isn't filled twice" {
  crews = [Crew { ..Crew(1, :quarry), post: :market }, Crew(2, :long_acre)]
  expect propose(open_roads, crews, [Move { crew: 2, to: :market }], 0) is none
}

test "a move that would leave fewer covered than are now isn't proposed" {
  passing_through = Crew { ..Crew(1, :market), post: :observatory }
  expect covered(open_roads, [Crew(1, :quarry)]) > covered(open_roads, [Crew(1, :observatory)])
  expect propose(open_roads, [passing_through], [Move { crew: 1, to: :quarry }], 0) is none
}

test "a pair of moves isn't proposed if one of its crews is busy" {
  crews = [Crew(1, :quarry), Crew { ..Crew(2, :campus), duty: :restocking(60) }]
  expect propose(
    open_roads,
    crews,
    [Move { crew: 1, to: :market }, Move { crew: 2, to: :quarry }],
    0,
  ) is none
}
