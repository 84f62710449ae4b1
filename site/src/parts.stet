// Small pieces that several screens draw.
import icons { Icon }
import widgets/dialog
import ../../share/terms { CycleDay, Period }
import ../../src/free_periods { Offer }

// Each day of the cycle has its own color everywhere, so that a shift is easy to see.
pub view DayBadge(number: CycleDay) {
  <span class="day-badge cycle-{number}">"Day {number}"</span>
}

// What follows a period's checkbox, so that the warning is part of its name.
pub view OfferedPeriod(period: Period, offers: List<Offer>) {
  <span>
    "Period {period}"
    if offers.first_where(offer => offer.period == period)?.busy_with is some(title) {
      " " <small class="warning">"You have {title}"</small>
    }
  </span>
}

pub view TitledDialog(title: Str, subtitle: Str, on.close, children: view()) {
  <dialog.Dialog aria-label={title} class="titled" on.close={on.close()}>
    <div class="stack">
      <hgroup><h2>{title}</h2><p>{subtitle}</p></hgroup>
      children()
    </div>
    // This comes last, so that the dialog's first field gets the focus.
    <button class="ghost icon dismiss" aria-label="Close" on.click={on.close()}>
      <Icon name={icons.x}/>
    </button>
  </dialog.Dialog>
}
