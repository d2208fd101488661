// What the lists of the fewest statements and the fewest suppliers both draw.
import locale
import ../../share/content { TargetPercent }
import ../../share/money { Currency }
import ../../share/trial { Step }
import ./wording

pub view TrialNote(names: List<Text>, on.reset) {
  if not names.is_empty() {
    <div class="row trial">
      <p>"Trying it without {locale.list(names)}."</p>
      <button class="link" on.click={on.reset()}>"Start over"</button>
    </div>
  }
}

pub view Gain(step: Step, target: TargetPercent, currency: Currency) {
  <div class="two-lines gain">
    <b class.success={step.share_after >= target}>"to {step.share_after}%"</b>
    <small>"adds {wording.cost(step.line.cost, currency)}"</small>
  </div>
}

pub view TryWithout(step: Step, name: Str, on.leave_out) {
  if step.is_essential {
    <span class="badge">"Can't pass without it"</span>
  } else {
    <button class="small" aria-label="Try without {name}" on.click={on.leave_out()}>
      "Try without"
    </button>
  }
}
