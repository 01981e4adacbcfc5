// What a new meeting would cost in each of several weeks, and in all.
import calls
import fields
import icons { Icon }
import time { Date }
import extra/data_table
import ../../share/terms { Currency, Money }
import ../../share/timing { Timing, Weeks }
import ../../share/wording { cost_difference, day_name, weekly_days }
import ../../src/day { Format }
import ../../src/quotes
import ../../src/weekly_quotes { Total, Week }
import ./shared_fee { SharedFee }

pub view WeeksPanel(timing: Timing, format: Format, weeks: Weeks, currency: Currency) {
  live latest = Server.quotes.propose_weeks(timing, format, weeks)
  live kept = calls.keep_previous(@latest)

  <div class="stack weeks" class.stale={@latest is none}>
    if @latest.failure is some(error) {
      <p class="alert danger">{error.message}</p>
    } else if @kept.value is some(proposal) {
      <div class="stack" role="status">
        if proposal.total is some(total) {
          <InAll total={total} weeks={proposal.weeks.size} currency={currency}/>
        } else {
          refused = proposal.weeks.filter(week => week.answer is :refused(_)).map(week => week.date)
          <p class="alert danger">
            "This time can't be had on {weekly_days(refused)}, so none of the weeks would be added."
          </p>
        }
      </div>
      <WeekTable rows={proposal.weeks.map(row_of)} currency={currency}/>
    }
  </div>
}

view InAll(total: Total, weeks: Int, currency: Currency) {
  <p class="total">
    <b class.success={total.extra_cost <= 0}>{cost_difference(total.extra_cost, currency)}</b>
    " in all, for {weeks} weeks"
  </p>
  if total.cover_lost > 0 {
    <p class="alert warning">
      <Icon name={icons.triangle_alert}/>
      "{total.cover_lost.with_noun("other meeting", "other meetings")} would lose cover in all."
    </p>
  }
}

data WeekRow {
  date: Date,
  extra_cost: Money? = none,
  shares_a_fee: Bool = false,
  refusal: Text = "",
}

WeekRow is fields.Fields

fn row_of(week: Week) -> WeekRow {
  match week.answer {
    :quoted(quote) => WeekRow {
      date: week.date,
      extra_cost: quote.extra_cost,
      shares_a_fee: quote.shares_a_fee,
    }
    :refused(reason) => WeekRow { date: week.date, refusal: reason }
  }
}

view WeekTable(rows: List<WeekRow>, currency: Currency) {
  live columns = [
    data_table.column("date", "Date", sortable: false),
    data_table.column("extra_cost", "Extra cost", sortable: false, also_shows: [
      "shares_a_fee", "refusal",
    ]),
  ]

  // One page has room for the most weeks that there can be.
  live table =
    data_table.table(rows, row => "{row.date}", @columns, data_table.Query { page_size: 50 })

  <data_table.Table table={@table} label="Weeks and their costs" cards={false}>
    view cell(row, field) {
      if field == "date" {
        "{day_name(row.date)}"
      } else if row.extra_cost is some(amount) {
        if row.shares_a_fee { <SharedFee/> }
        <span class.success={amount <= 0}>{cost_difference(amount, currency)}</span>
      } else {
        <span class="danger">{row.refusal}</span>
      }
    }
  </data_table.Table>
}
