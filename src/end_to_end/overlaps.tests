// Commands that run at the same time on one store.
import server/scenarios { check_concurrent }
import ./errands { Errand }
import ./machine { output_of, state_queries }
import ./stores { with_four_steps, with_road }

// Each pair is slow to try. The errands that are left out take their turns just as `ray` and `undo`
// do.
type Rival = Errand where it is not :list | :check | :undo_all

test "two commands at once act as if one ran after the other" (first: Rival, second: Rival)
    with scenarios {
  set_time_limit(300s)
  with_road(() => {
    _ = output_of("move map 0 --by 0,1,0")
    _ = output_of("undo map")
    check_concurrent(
      first.arguments("map"),
      second.arguments("map"),
      reads: state_queries(),
      first_input: first.input,
      second_input: second.input,
    )
  })
}

test "forgetting old steps waits its turn beside another command" with scenarios {
  other = each("remove map 1", "undo map --through 2", "forget map --through 3", "check map")
  with_four_steps(() => check_concurrent("forget map --through 2", other, reads: state_queries()))
}
