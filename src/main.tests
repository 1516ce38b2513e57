// Runs the real main on a simulated machine. The tests in end_to_end/ do so too, by subject.
import server/scenarios
import ./history { Ending, FirstLimit, People, Steps, Twins }

// Runs `scene` on a machine that has the program and these files.
pub fn with_program(files: [(Str, [u8])], scene: fn()) {
  scenarios.run(main, autostart: false, files: files, scene)
}

test "any history of commands matches a model" (
  people: People,
  twins: Twins,
  limit: FirstLimit,
  ending: Ending?,
  steps: Steps,
) with scenarios {
  set_time_limit(120s)
  with_program([], () => history.check(people, twins, limit, ending, steps))
}
