// Ships that are the same on both sides, damage and all, so that nothing makes them lean one way.
import ./flooding { Settings, flood }
import ./samples
import ./ship_file

test "a barge that is holed in both wings lolls as far as her lost buoyancy says" {
  breaches = `
    , "breaches": [
      {"name": "starboard gash", "into": "starboard", "hole": {"x": [48, 52], "y": [-10, -10], "z": [0, 1]}},
      {"name": "port gash", "into": "port", "hole": {"x": [48, 52], "y": [10, 10], "z": [0, 1]}}]
    `

  ship = ship_file.parse(samples.barge_file(breaches).replace("[50, 0, 7]", "[50, 0, 8.7]"))
  run = flood(ship, Settings {})

  // She displaces 10,000 m³, and each wing takes 20 × 4 m of her waterplane, 8 m off the middle.
  draft = 10_000.0 / (100 * 20 - 2 * 20 * 4)
  radius = (100.0 * 8000 / 12 - 2 * (20.0 * 64 / 12 + 80 * 64)) / 10_000
  loll = (2 * (8.7 - draft / 2 - radius) / radius).sqrt().atan()
  expect run.frames[0].heel == 0
  expect run.last().position.attitude.heel.to_degrees().is_near(loll.to_degrees(), 0.01)
}
