// What the judge can say of a bolt, and which of those a recipe's `hold_on` may list.
import format
import json { Json }

// If several faults apply, the verdict is the first of them.
pub type Verdict =
  | good
  | already_tight   // It was snug almost as soon as it began to turn.
  | not_seated      // It wasn't seated by the end of the rundown.
  | cross_threaded  // It bound in the thread, or took load too early to have run down.
  | stripped        // It seated, and then the torque fell away.
  | torque_low      // It ended below the torque window.
  | angle_low       // It reached the torque too soon after it seated.
  | angle_high      // It reached the torque too long after it seated.
  | torque_high     // It went above the torque window.

pub type BadVerdicts = List<Verdict>
  where are_bad_verdicts(it), "must be one or more different bad verdicts"

fn are_bad_verdicts(verdicts: [Verdict]) -> Bool {
  not verdicts.is_empty()
    and verdicts.all(
      verdict => verdict is not :good and verdicts.count(each => each == verdict) == 1
    )
}

// The only verdicts in JSON are those of a recipe's `hold_on`. The usual reader would offer `good`.
pub Verdict is Json {
  fn put_to(self, edit out: json.Out, _: format.Levels) { out.put_text(@name) }

  fn get_from<I: format.Reader of json.In>(edit input: I, _: format.Levels) -> Verdict? {
    verdict = if input.text_to_read() is some(word) { Verdict.from_name(word) } else { none }
    input.read_or_unfit(verdict, bad_verdict_advice)
  }
}

const bad_verdicts: List<Verdict> = Verdict.all.filter(verdict => verdict is not :good)

const bad_verdict_advice: Text =
  "must be one or more of {bad_verdicts.map(verdict => verdict.name).join(", ")}"
