// The tests of the command line. Like those in end_to_end/, which has a file for each other
// subject, they run the real main on a simulated machine.
import server/scenarios { run_command }
import ./end_to_end/machine { files_in, output_of }
import ./end_to_end/stores { with_four_steps, with_village }

pub fn on_new_machine(scene: fn()) { scenarios.run(main, autostart: false, scene) }

test "forget's help describes --through" with scenarios {
  with_village(() => { expect output_of("forget --help").contains("--through N") })
}

test "an option that takes a value is refused if it's repeated, even with the same value"
    with scenarios {
  (aim, lens) = ("--from 0,0,0 --toward 1,0,0", "--fov 50 --aspect 2 --near 1 --far 9")
  with_four_steps(() => {
    before = files_in("map")
    for (command, option, values) in [
      ("forget map --through 1", "--through", ["1", "4"]),
      ("undo map --through 1", "--through", ["1", "4"]),
      ("redo map --through=1", "--through", ["1", "4"]),
      ("move --by 1,0,0 map 1", "--by", ["1,0,0", "0,0,5"]),
      ("ray map {aim}", "--from", ["0,0,0", "0,0,5"]),
      ("ray map {aim}", "--toward", ["1,0,0", "0,0,5"]),
      ("view map {aim}", "--from", ["0,0,0", "0,0,5"]),
      ("view map {aim}", "--toward", ["1,0,0", "0,0,5"]),
      ("view map {aim} {lens}", "--fov", ["50", "5"]),
      ("view map {aim} {lens}", "--aspect", ["2", "5"]),
      ("view map {aim} {lens}", "--near", ["1", "5"]),
      ("view map {aim} {lens}", "--far", ["9", "5"]),
    ] {
      for repeat in values.flat_map(value => ["{option} {value}", "{option}={value}"]) {
        result = run_command("{command} {repeat}")
        expect result.exit_code == 2 and result.stderr.contains("{option} was given twice")
        expect result.stdout == "" and files_in("map") == before
      }
    }
  })
}

test "--stdin takes no value, and may be repeated" with scenarios {
  with_village(() => {
    expect output_of("move map --stdin --by 1,0,0 --stdin", "1\n").starts_with("moved 1,")
    expect output_of("remove map --stdin --stdin", "1\n").starts_with("removed 1,")
  })
}
