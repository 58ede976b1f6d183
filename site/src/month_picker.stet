// Steps from month to month, for a screen that has the month in its address.
import icons { Icon }
import time

pub view MonthPicker(month: time.YearMonth, on.pick: time.YearMonth) {
  fn step(months: Int) {
    if month.plus_months(months) is some(next) { on.pick(next) }
  }

  <div class="row month-picker">
    <button class="icon" aria-label="Previous month" on.click={step(-1)}>
      <Icon name={icons.chevron_left}/>
    </button>
    <strong>{month_name(month)}</strong>
    <button class="icon" aria-label="Next month" on.click={step(1)}>
      <Icon name={icons.chevron_right}/>
    </button>
  </div>
}

pub fn month_name(month: time.YearMonth) -> Text {
  "{time.month_names[month.month - 1]} {month.year}"
}
