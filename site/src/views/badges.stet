import icons { Icon }
import ../desk
import ../rules/allowances { Allowances }
import ../rules/marking { Mark, Outcome }

pub view OutcomeBadge(outcome: Outcome) {
  <span class="outcome is-{outcome.name}"><OutcomeIcon outcome={outcome}/>{outcome.label}</span>
}

view OutcomeIcon(outcome: Outcome) {
  match outcome {
    :exact => <Icon name={icons.check_check}/>
    :accepted => <Icon name={icons.check}/>
    :near => <Icon name={icons.equal_approximately}/>
    :incomplete => <Icon name={icons.circle_dashed}/>
    :wrong => <Icon name={icons.x}/>
    :unmarked => <Icon name={icons.minus}/>
  }
}

// A test's number, and how one student did on it.
pub view TestBadge(mark: Mark) {
  number = desk.work.number_of(mark.test_id) else return

  <span
    class="test-badge is-{mark.outcome.name}"
    role="img"
    aria-label="Test {number}: {mark.outcome.label}"
    title="Test {number}: {mark.outcome.label}"
  >
    "{number}"<OutcomeIcon outcome={mark.outcome}/>
  </span>
}

// Those that the exercise already allows are ticked.
pub view AllowanceChips(needed: Allowances) {
  <span class="needs">
    for allowance in needed.list() {
      is_on = desk.work.allowed.has(allowance)
      <span class="need" class.on={is_on}>
        if is_on { <Icon name={icons.check}/> }
        {allowance.label}
      </span>
    }
  </span>
}
