// How a verdict and its shares are drawn.
import icons { Icon }
import ../../share/content { Percent, Split, Verdict }
import ./wording

pub table tone(verdict: Verdict) -> Literal {
  :passes                 => "success"
  :unproven               => "warning"
  :out_of_reach           => "danger"
  :no_target or :no_parts => "undecided"
}

pub view VerdictBadge(verdict: Verdict) {
  <span class="badge {tone(verdict)}"><VerdictIcon verdict={verdict}/>{verdict.label}</span>
}

pub view VerdictIcon(verdict: Verdict) {
  match verdict {
    :passes => <Icon name={icons.badge_check}/>
    :unproven => <Icon name={icons.hourglass}/>
    :out_of_reach => <Icon name={icons.circle_x}/>
    :no_target | :no_parts => <Icon name={icons.circle_dashed}/>
  }
}

// The whole bar is the assembly's cost. What's proven is solid, and what's owed is hatched.
pub view ShareBar(split: Split, target: Percent, is_large: Bool = false) {
  <div
    class="share-bar"
    class.large={is_large}
    role="img"
    aria-label="{split.proven_share()}% proven, {split.best_share()}% at best, target {wording.target(target)}"
  >
    <div class="fill owed" style.width="{split.best_share()}%"></div>
    <div class="fill proven" style.width="{split.proven_share()}%"></div>
    <div class="target-mark" class.early={target < 30} style.left="{target}%">
      if is_large { <span>"Target {wording.target(target)}"</span> }
    </div>
  </div>
}
