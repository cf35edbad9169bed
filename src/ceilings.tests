import ./parser

test "a ceiling reaches back as far as the clock's last reset" {
  parsed = parser.parse("""
    machine A \{
      clock t, u
      state idle state first state second while t <= 3us
      idle -> first reset t
      first -> second
      second -> idle when u > 5us reset u
    }
    machine B \{ state watching state done watching -> done when A.u < 9us }
    """)
  ceilings = Ceilings(parsed, 3, [])
  expect ceilings.at([0, 1]) == [none, none, 5]
  expect ceilings.at([1, 1]) == [none, 3, 5]
  expect ceilings.at([1, 0]) == [none, 3, 9]

  watched = ClockTest { clock: 0, relation: :equal, time: 0 }
  expect Ceilings(parsed, 3, [watched]).at([0, 1]) == [none, 0, 5]
}

test "a ceiling reaches back along a chain of edges, in whatever order they're written" {
  edges = each("a -> b b -> c c -> d", "c -> d b -> c a -> b", "b -> c a -> b c -> d")
  parsed =
    parser.parse("machine M \{ clock t state a state b state c state d while t <= 4us {edges} }")
  expect Ceilings(parsed, 2, []).at([0]) == [none, 4]
}
