import icons { Icon }
import ../desk
import ../rules/allowances { Allowances }
import ../rules/marking { Outcome }

pub view OutcomeBadge(outcome: Outcome) {
  <span class="outcome is-{outcome.name}">
    match outcome {
      :exact => <Icon name={icons.check_check}/>
      :accepted => <Icon name={icons.check}/>
      :near => <Icon name={icons.equal_approximately}/>
      :incomplete => <Icon name={icons.circle_dashed}/>
      :wrong => <Icon name={icons.x}/>
      :unmarked => <Icon name={icons.minus}/>
    }
    {outcome.label}
  </span>
}

// Those that the exercise already allows are ticked.
pub view AllowanceChips(needed: Allowances) {
  <span class="needs">
    for allowance in needed.list() {
      is_on = desk.work.allowed.has(allowance)
      <span class="need" class.on={is_on}>
        if is_on { <Icon name={icons.check}/> }
        {allowance.label}
      </span>
    }
  </span>
}
