fn reaches_of(reach: Reach, min_reach: Reach?) -> List<Reach> {
  Fleet { ..initial, reach, min_reach }.reaches()
}

test reaches_of {
  32, 5    => [32, 16, 8, 5]
  32, 4    => [32, 16, 8, 4]
  32, 31   => [32, 31]
  32, 32   => [32]
  32, none => [32]
  63, 1    => [63, 31, 15, 7, 3, 1]
}
