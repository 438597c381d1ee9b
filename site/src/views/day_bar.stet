// Chooses the kind of day and how often staff restock, and sums up what comes of them.
import ../planner
import ../rules/forecast { Restocking }
import ../rules/layout
import ../rules/product { Day }
import ./words

pub view DayBar() {
  <div class="day-bar">
    <div class="setting">
      <span aria-hidden="true">"Kind of day"</span>
      <div class="segmented" role="group" aria-label="Kind of day">
        for day in Day.all {
          <button aria-pressed={day == planner.day} on.click={planner.choose_day(day)}>
            {day.label}
          </button>
        }
      </div>
    </div>
    <label class="setting">
      <span>"Staff restock"</span>
      <select
        value={planner.plan.shop.restocking}
        on.change={planner.change(plan => plan.shop.restocking = value)}
      >
        for restocking in Restocking.all {
          <option value={restocking.name}>{restocking.label}</option>
        }
      </select>
    </label>
    <Totals/>
  </div>
}

view Totals() {
  live sell_outs = planner.displays.count(it => it.sells_out())
  live missed = planner.trading.per_day(planner.displays.sum(it => it.loss))
  live off_sale = layout.profit_off_sale(planner.plan, planner.day)

  <dl class="totals">
    <div>
      <dt>"Units on show"</dt><dd>{planner.displays.sum(it => it.capacity()).with_commas()}</dd>
    </div>
    <div>
      <dt>"Selling out"</dt>
      <dd class.bad={@sell_outs > 0}>"{@sell_outs} of {planner.displays.size}"</dd>
    </div>
    <div><dt>"Profit missed a day"</dt><dd class.bad={@missed > 0}>{words.money(@missed)}</dd></div>
    <div>
      <dt>"Profit off sale a day"</dt><dd class.bad={@off_sale > 0}>{words.money(@off_sale)}</dd>
    </div>
  </dl>
}
