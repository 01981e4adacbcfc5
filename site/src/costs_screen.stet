// A month's stretches, to check invoices against. An interpreter sees their own, and their fees.
import avatar { Avatar }
import fields
import locale
import time { Date, TimeOfDay }
import extra/data_table
import ../../share/terms { Currency, Money }
import ../../share/wall_time { clock_at }
import ../../share/wording { day_name, hours, length, money }
import ../../src/account
import ../../src/agenda { Booked, Stretch }
import ../../src/roles { Role }
import ../../src/setup
import ./cover_status { Status, status_of, StatusBadge }
import ./layout { Pager, Shell }
import ./shared_fee { SharedFee }
import ./stretch_facts { own_charges }

view CostsScreen(date: Date? = none) at "/costs" in Shell {
  live me = await Server.account.me()
  live setup = await Server.setup.current()
  live month = await Server.agenda.month(date)
  live first = (date else @setup.now.date).with_day(1)
  live is_interpreter = @me.role is :interpreter
  live rows = if @is_interpreter { @month.flat_map(fee_rows) } else { @month.map(cost_row) }
  live earnings =
    earnings_from(@month.flat_map(it => it.booked).filter(it => it.is_mine or not @is_interpreter))
  live currency = @setup.profile.currency
  live heading = if @is_interpreter { "Your fees" } else { "Costs" }

  <title>{@heading}</title>
  <main class="flow">
    <header>
      <hgroup><h1>{@heading}</h1><p>{locale.date(@first, :month_and_year)}</p></hgroup>
      <Pager
        unit="month"
        previous="/costs?date={@first.plus_months(-1) else @first}"
        current="/costs"
        next="/costs?date={@first.plus_months(1) else @first}"
      />
    </header>
    <Totals rows={@rows} earnings={@earnings} role={@me.role} currency={@currency}/>
    <CostTable rows={@rows} is_pay={@is_interpreter} currency={@currency}/>
    if @me.role is :owner {
      <ByInterpreter everyone={@earnings} currency={@currency}/>
    }
  </main>
}

data CostRow {
  date: Date,
  start: TimeOfDay,
  hours: Text,
  team: Text,
  status: Status,
  billed_minutes: Int,
  amount: Money,
  shares_a_fee: Bool,
}

CostRow is fields.Fields

fn cost_row(stretch: Stretch) -> CostRow {
  CostRow {
    date: stretch.offer.date,
    start: clock_at(stretch.offer.span.start),
    hours: hours(stretch.offer.span),
    team: stretch.booked.map(team_label).join(", "),
    status: status_of(stretch),
    billed_minutes: stretch.billed_minutes.sum(),
    amount: stretch.cost,
    shares_a_fee: stretch.shares_a_fee,
  }
}

fn team_label(booked: Booked) -> Text {
  if not booked.spans_all { return "{booked.name} (part)" }
  if booked.counts { booked.name } else { "{booked.name} (not counted)" }
}

// A row for each of the viewer's own bookings in a stretch.
fn fee_rows(stretch: Stretch) -> List<CostRow> {
  own_charges(stretch).map(charge => CostRow {
    ..cost_row(stretch),
    start: clock_at(charge.span.start),
    hours: hours(charge.span),
    billed_minutes: charge.billed_minutes,
    amount: charge.fee,
    shares_a_fee: charge.shares_a_fee,
  })
}

// The owner's fees are everyone's, and an interpreter's are their own. A colleague is given none.
view Totals(rows: List<CostRow>, earnings: List<Earnings>, role: Role, currency: Currency) {
  <dl class="stats">
    if role is not :interpreter {
      <div><dt>"Planned cost"</dt><dd>{money(rows.sum(row => row.amount), currency)}</dd></div>
    }
    if role is not :colleague {
      <div><dt>"Booked fees"</dt><dd>{money(earnings.sum(it => it.fees), currency)}</dd></div>
      <div><dt>"Owed"</dt><dd>{money(earnings.sum(it => it.owed), currency)}</dd></div>
    }
    <div>
      <dt>
        if role is :interpreter { "Time billed" } else { "Time planned" }
      </dt>
      <dd>{length(rows.sum(row => row.billed_minutes))}</dd>
    </div>
  </dl>
  <p class="muted">
    if role is not :interpreter {
      "The planned cost counts every seat that's needed, filled or not. "
    }
    if role is not :colleague { "What's owed is the fees of bookings that are over." }
  </p>
}

// An interpreter's rows are their own pay. Anyone else's are the plan, whoever is named beside it.
view CostTable(rows: List<CostRow>, is_pay: Bool, currency: Currency) {
  live columns = [
    data_table.column("date", "Day"),
    data_table.column("start", "Time", also_shows: ["hours"]),
    data_table.column("team", "Interpreters"),
    data_table.column("status", "Cover"),
    data_table.column("billed_minutes", if is_pay { "Billed" } else { "Planned time" }),
    data_table.column("amount", if is_pay { "Amount" } else { "Planned cost" }, also_shows: [
      "shares_a_fee",
    ]),
  ]

  live table =
    data_table.table(rows, row => "{row.date} {row.start}", @columns, default_sort: "date")

  <data_table.DataTable table={@table} label="Stretches" empty="There are no stretches this month.">
    view cell(row, field) {
      match field {
        "date" => <a href="/?date={row.date}">{day_name(row.date)}</a>
        "start" => "{row.hours}"
        "status" => <StatusBadge status={row.status}/>
        "billed_minutes" => "{length(row.billed_minutes)}"
        "amount" => {
          if row.shares_a_fee { <SharedFee/> }
          "{money(row.amount, currency)}"
        }
        else => "{row.team}"
      }
    }
  </data_table.DataTable>
}

data Earnings { key id: Text, name: Text, bookings: Int = 0, fees: Money = 0, owed: Money = 0 }

// The highest comes first.
fn earnings_from(bookings: [Booked]) -> List<Earnings> {
  var by_id = Map<Text, Earnings>()
  for booked in bookings {
    charge = booked.charge else continue
    edit earnings = by_id.get_or_insert(booked.id, Earnings { id: booked.id, name: booked.name })
    earnings.bookings += 1
    earnings.fees += charge.fee
    if booked.is_over { earnings.owed += charge.fee }
  }

  by_id.values().sorted_by(earnings => -earnings.fees)
}

view ByInterpreter(everyone: List<Earnings>, currency: Currency) {
  <section>
    <h2>"By interpreter"</h2>
    <p class="muted">
      "These are the fees for the time that each is booked for. They depend on who claims what, so they can come to more or less than the planned cost."
    </p>
    <ul class="list earnings">
      for earnings in everyone {
        <li>
          <Avatar name={earnings.name}/>
          <div>
            {earnings.name}<small>{earnings.bookings.with_noun("booking", "bookings")}</small>
          </div>
          <span class="number">
            <b class="booked">{money(earnings.fees, currency)}</b><small>"booked"</small>
          </span>
          <span class="number">
            <b class="owed">{money(earnings.owed, currency)}</b><small>"owed"</small>
          </span>
        </li>
      }
    </ul>
  </section>
}
