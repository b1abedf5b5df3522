// These tests run the real main on a simulated machine.
import server/scenarios { CommandResult, read_file_bytes, run_command }

fn with_tool(scene: fn()) { scenarios.run(main, autostart: false, scene) }

test "sample saves the dog" with scenarios {
  with_tool(() => {
    expect run_command("sample dog.pgm") == CommandResult {}
    saved = read_file_bytes("dog.pgm") else panic("nothing was saved")
    expect saved.starts_with("P5\n500 500\n255\n") and saved.size == 15 + 500 * 500
  })
}
