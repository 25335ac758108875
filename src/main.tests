// The tests in command/ share these helpers, which run the real main on a simulated machine.
import server/scenarios { write_file }

pub fn with_tool(scene: fn()) { scenarios.run(main, autostart: false, scene) }

pub fn write_story(text: Str) { write_file("story.txt", text) }
