import ../../core/watching { watch }
import ../support/model { State }
import ../support/runner

test "each form's statement becomes one dispatch of its opcode, and is entered as its depths say" {
  copies = each(1, 3)
  for form in forms() {
    script = form.script(copies)
    var state = State { variables: List.filled(script.variables.size, 0), arrays: [[], []] }
    state.arrays[Int(script.array("bits"))] = [0, 0]
    state.arrays[Int(script.array("depths"))] = [0, form.condition_count - 1, form.condition_count]

    trial = runner.trial_of(script.build(), [state])
    fused = trial.fuse()
    (_, dispatches) = watch(fused.program, state, 100)
    expect dispatches.count(dispatch => dispatch == (form.opcode, 3)) == copies

    // The last site is the end of the loop.
    expect trial.counts[fused.sites[fused.sites.size - 2].end - 1] == 1
  }
}
