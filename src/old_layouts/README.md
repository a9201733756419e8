# Old layouts of the saved history
This folder's code opens histories that earlier builds saved. You can skip it unless you're changing
a saved type. Each file is a part of the module with the same name, and has that type's `Bytes`
line.

A history is in one of these layouts. Each also has the differences that are listed below its own.

| Layout | How it differs from the next | What reads it |
|-|-|-|
| First | A trial has one last sample at the old size, and no rollout. | `TrialV1` |
| Second | A rollout has one reduced size for each date. | `RolloutV1` and `ignores_repeated_samples` |
| | A closed day doesn't know its instances, an instance has no percentile of its own, and a starved day doesn't know its first tight sample. | The defaults of `Usage.closed`, `OpenDay.own` and `Strain.first_tight` |
| Third | A service has no settings. | The default of `Service.settings` |
| Fourth | Settings have no maximum. | The default of `Settings.max_memory` |
| Fifth | Scaling down is saved as a take-back. | `ServiceV1`, `drop_false_take_backs` and `forget_unchanged_after` |
| | A kill's quarter is saved like real use, and repeated advice didn't become the newest. | The defaults of `Usage.guessed` and `Trial.last_overtook` |
| | An instance has the time of its last sample but one. | The `Bytes` line of `Instance`, which skips it |
| Sixth | The guesses about kills have an empty histogram beside them. | The `Bytes` line of `Guesses`, which skips it |
| Seventh | It's today's. | |

src/golden/ has a history in each old layout, and src/end_to_end/old_histories.tests opens them.
NOTES.md says what a user can notice about one.
