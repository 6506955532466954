// Only this module can name main. The tests of the commands are in tests/commands/.
import server/scenarios

// Runs a scene on a simulated machine, where `run_command` runs the real main.
pub fn on_machine(scene: fn()) { scenarios.run(main, autostart: false, scene) }
