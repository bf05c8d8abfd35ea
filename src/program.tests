// Runs the real main on a simulated machine, for the tests of the whole program.
import server/scenarios
import ./main

pub fn with_program(scene: fn()) { scenarios.run(main.main, autostart: false, scene) }
