import ./extra { Extra }
import ./grid { Cell }

test "a check-in from before packs had a fit matches no fit" {
  report = scooter.Report { position: Cell { x: 0, y: 0 }, memory: 34 }
  last = CheckIn {
    at: Moment.epoch(),
    report,
    offered: "",
    extra: Extra { cells: 0, closed_cells: 0 },
  }

  known = Scooter { name: "SN-1", last_check_in: last }
  expect Filter {}.keeps(known, :current)
  expect not Filter { fit: each(Fit.all) }.keeps(known, :current)
}
