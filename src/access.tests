import ./check_in
import ./grid { Cell }

pub fn test_viewer(fleet_id: Str) -> Viewer { Viewer { reader: private_rows.read_as(fleet_id) } }

test "a scooter that's retired after its key was checked is refused as any retired one is" {
  viewer = test_viewer("ann")
  report = scooter.Report { position: Cell { x: 0, y: 0 }, memory: 34 }
  expect check_in.answer_from(State {}, viewer, "s1", report, Moment.epoch()) fails error.Error {
    status: 401,
    ..,
  }
}
