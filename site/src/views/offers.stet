// The button that searches for a better trip, and what it finds.
import fields
import icons { Icon }
import extra/data_table { column }
import ../rules/comparison { Summary, summary_of }
import ../rules/offers { Offer, clean_trips }
import ../rules/retiming { Change, Field }
import ../rules/search { Findings }
import ../rules/shelf { Version }
import ../rules/strain { Measure }
import ../rules/units { MetersPerSecond, Seconds }
import ../state/availability
import ../state/draft
import ../state/finder
import ./format
import ./reading { Reading, table_order }

pub view FindButton() {
  <button class="find" disabled={finder.progress == :searching} on.click={finder.start()}>
    <Icon name={icons.search}/>"Find the seconds"
  </button>
}

pub view Search() {
  <div class="search" class.idle={finder.progress == :idle}>
    <div class="progress">
      <p role="status">
        match finder.progress {
          :idle => {}
          :searching => {
            <span class="spinner" aria-hidden="true"></span>
            "Searching for a clean trip…"
          }
          :done(findings) => <Outcome findings={findings}/>
          :failed_to_start => "The search couldn't be loaded. Check your connection, and try again."
        }
      </p>
      if finder.progress == :searching {
        <button class="small" autofocus on.click={finder.cancel()}>"Cancel"</button>
      }
    </div>
    if finder.progress is :done(findings) and not findings.offers.is_empty() {
      <Offers offers={findings.offers}/>
    }
  </div>
}

view Outcome(findings: Findings) {
  if not findings.offers.is_empty() {
    <strong>"Found {findings.offers.size.with_noun("offer")}. "</strong>
    "An offer is accepted with no warning, and needs every change that it lists."
    return
  }

  <strong>"No offer was found. "</strong>
  "The search can't try every trip, so one may still exist."
  if clean_trips(draft.current, availability.percent) is not none
      and draft.output is some(output)
      and findings.quickest is some(quickest) {
    needed = draft.analysis.cycle - output.to_next
    " The quickest clean cycle that it found is {format.seconds(quickest)}, and one more trip needs {format.seconds(needed)}."
  }
}

// A lone offer is the most that was found, but is better named by its gain if that's just one trip.
fn name_of(offers: [Offer], at: Int) -> Str {
  is_one_more = clean_trips(draft.current, availability.percent) == offers[at].trips - 1
  if at < offers.size - 1 or is_one_more { "One more trip" } else { "The most" }
}

view Offers(offers: List<Offer>) {
  live summaries = List.filled_by(offers.size, at => {
    summary_of(
      Version { id: at + 1, name: name_of(offers, at), study: offers[at].study },
      availability.percent,
    )
  })

  <Comparison
    summaries={
      [summary_of(Version { id: 0, name: "Your trip", study: draft.current }, availability.percent)]
        + @summaries
    }
  />
  <div class="offers">
    for at, offer in offers key at {
      name = @summaries[at].name
      <section class="offer" aria-label={name}>
        <header>
          <h3>{name}</h3>
          <button class="small" aria-label="Use this: {name}" on.click={finder.use(offer)}>
            "Use this"
          </button>
        </header>
        <ul>
          for change in offer.changes { <ChangeItem change={change}/> }
        </ul>
      </section>
    }
  </div>
}

view ChangeItem(change: Change) {
  field = change.entry.field

  // The first leg is the loading.
  leg = draft.analysis.legs.get(change.entry.at + 1) else return

  <li>
    <span>"{leg.title()} {field.name} "</span>
    <span class="values">
      "{typed(field, change.before)} → "<strong>{typed(field, change.after)}</strong>" {field.unit}"
    </span>
  </li>
}

fn typed(field: Field, value: Int) -> Text {
  if field == :speed { "{MetersPerSecond.units(value)}" } else { "{Seconds.units(value)}" }
}

type Figure = tonnes | trips | cycle | strain(Measure)
Figure is fields.Fields

data Row is fields.Fields { label: Text, figure: Figure }

const rows: List<Row> = [
  Row { label: "Tonnes per hour", figure: :tonnes },
  Row { label: "Whole trips", figure: :trips },
  Row { label: "Cycle", figure: :cycle },
] + table_order.map(measure => Row { label: measure.label, figure: :strain(measure) })

// Each trip has a column, whose field is its summary's id.
view Comparison(summaries: List<Summary>) {
  live columns = [column("label", "Figure", sortable: false)] + summaries.map(
    it => column("{it.id}", it.name, sortable: false, numeric: true, has_data: false)
  )
  live table = data_table.table(rows, row => row.label, @columns)

  <data_table.Table table={@table} label="Offers beside your trip" cards={false} class="comparison">
    view cell(row, field) {
      if summaries.first_where(it => "{it.id}" == field) is some(summary) {
        <Value figure={row.figure} summary={summary}/>
      } else {
        {row.label}
      }
    }
  </data_table.Table>
}

view Value(figure: Figure, summary: Summary) {
  match figure {
    :tonnes => <strong>{summary.tonnes.map(format.tonnes) else "Refused"}</strong>
    :trips => if summary.trips is some(trips) { "{trips}" } else { "–" }
    :cycle => "{format.seconds(summary.cycle.units)}"
    :strain(measure) => <Reading strain={summary.strain} measure={measure}/>
  }
}
