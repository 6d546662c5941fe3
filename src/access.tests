import ./check_in
import ./grid { Cell }

test "a scooter that's retired after its key was checked is refused as any retired one is" {
  viewer = Viewer { reader: private_rows.read_as("ann") }
  report = scooter.Report { position: Cell { x: 0, y: 0 }, memory: 34 }
  expect check_in.answer_from(State {}, viewer, "s1", report, Moment.epoch()) fails error.Error {
    status: 401,
    ..,
  }
}
