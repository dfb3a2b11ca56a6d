// The tests of the whole command are in command/, with a file for each subject.
import server/scenarios

// Runs a scene on a simulated machine that has the real main, and these files.
pub fn in_shop(shop: [(Str, [u8])], scene: fn()) {
  scenarios.run(main, autostart: false, files: shop, scene)
}
