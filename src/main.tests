// Starts the real server for a scene. The scenes are in scenes/, by subject.
import server/scenarios

pub fn with_server(scene: fn()) {
  scenarios.run(main, settings: ["OFFICE_NAME=office", "OFFICE_PASSWORD=office password"], scene)
}
