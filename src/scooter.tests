type TooLittle = Int where 0 <= it < 34

test "any report with too little memory is read as a cramped one" (
  report: Report,
  memory: TooLittle,
) {
  // A new field of either type won't compile until it's listed here. Give it to both.
  Report { position, memory: _, pack: carried, page_size } = report
  expected = CrampedReport { position, memory, pack: carried, page_size }
  CrampedReport { position: _, memory: _, pack: _, page_size: _ } = expected

  sent = json.encode(report).replace(`"memory":` + "{report.memory}", `"memory":` + "{memory}")
  expect json.decode_strict<CrampedReport>(sent) == expected
}
