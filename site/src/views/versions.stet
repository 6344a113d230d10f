// The table of saved versions, with the most tonnes per hour first.
import icons { Icon }
import extra/data_table { column }
import ../rules/comparison { Summary }
import ../rules/strain { Measure }
import ../state/availability
import ../state/draft
import ../state/saved
import ./format
import ./reading { Reading, table_order }

// The table sorts a measure's column by this field of a summary.
fn field_of(measure: Measure) -> Text { "strain.{measure.name}.value" }

live columns = [
  column("name", "Version", cell_class: "wrap"),
  column(
    "tonnes",
    "Tonnes per hour{if availability.is_reduced { " at {availability.percent}%" } else { "" }}",
  ),
  column("gain", "Gain, t/h", numeric: true, has_data: false),
  column("trips", "Whole trips"),
  column("cycle", "Cycle"),
]
  + table_order.map(measure => column(field_of(measure), measure.label))
  + [data_table.actions_column("Actions", width: 130)]

live most_tonnes = saved.summaries.filter_map(summary => summary.tonnes).max()

pub view Versions() {
  live table = data_table.table(
    saved.summaries,
    summary => "{summary.id}",
    @columns,
    default_sort: "-tonnes,cycle",
  )

  <section id="versions" class="panel" aria-labelledby="versions-title">
    <header>
      <hgroup>
        <h2 id="versions-title">"Saved versions"</h2>
        <p>
          "Only whole trips count, so a few seconds may be worth a full skip, or nothing."
          if availability.is_reduced {
            <strong>" Every version is at {availability.percent}% availability."</strong>
          }
        </p>
      </hgroup>
      if not saved.summaries.is_empty() { <Tools/> }
    </header>
    if saved.is_unreadable {
      <p class="alert warning">
        "The versions that this browser kept couldn't be read, so these are the examples."
      </p>
    } else if saved.is_damaged {
      <p class="alert warning">
        "Some of the saved versions' data couldn't be read. These are the ones that could."
      </p>
    }
    <data_table.Table
      table={@table}
      label="Versions"
      empty="There are none. Shape a trip, and press Save version."
      class="versions"
    >
      view cell(summary, field) {
        match field {
          "name" => <Name summary={summary}/>
          "gain" => <Gain summary={summary}/>
          "tonnes" => <Tonnage summary={summary}/>
          "cycle" => "{summary.cycle} s"
          "actions" => <Buttons summary={summary}/>
          else => if table_order.first_where(it => field_of(it) == field) is some(measure) {
            <Reading strain={summary.strain} measure={measure}/>
          } else {
            "{@table.cell_text(summary, field)}"
          }
        }
      }
    </data_table.Table>
    if saved.summaries.size > 10 { <data_table.Footer table={@table}/> }
  </section>
}

view Tools() {
  <label class="row">
    "Compare with"
    <select value={saved.baseline?.id} on.change={saved.compare_with(value)}>
      <option value="">"Nothing"</option>
      for summary in saved.summaries { <option value="{summary.id}">{summary.name}</option> }
    </select>
  </label>
}

// A gain that comes from a looser limit or a larger skip shouldn't pass for better timing.
view Name(summary: Summary) {
  live usual = saved.baseline?.study else draft.current

  <strong class="name">{summary.name}</strong>
  if saved.shelf.find(summary.id) is some(version) {
    if version.study.shaft != @usual.shaft {
      <span class="badge">"Other shaft or limits"</span>
    }
    if version.study.hoist != @usual.hoist { <span class="badge">"Other hoist"</span> }
  }
}

view Gain(summary: Summary) {
  if summary.tonnes is some(tonnes) and saved.baseline_output is some(baseline) {
    {format.change(F64(tonnes - baseline.tonnes))}
  }
}

view Tonnage(summary: Summary) {
  if summary.tonnes is some(tonnes) and @most_tonnes is some(most) {
    <span class="tonnage">
      <span class="bar">
        if tonnes > 0 {
          <span style.width="{(100.0 * F64(tonnes) / F64(most)).round_to(1)}%"></span>
        }
      </span>
      <strong>{format.tonnes(tonnes)}</strong>
    </span>
  } else {
    <span class="danger">"Refused"</span>
  }
}

view Buttons(summary: Summary) {
  live is_open = saved.shelf.find(summary.id)?.study == draft.current

  <span class="buttons">
    <button
      class="small"
      aria-label="Open {summary.name}"
      disabled={@is_open}
      on.click={saved.open(summary.id)}
    >
      if @is_open { "Shown" } else { "Open" }
    </button>
    <button
      class="ghost icon small"
      aria-label="Delete {summary.name}"
      data-tip="Delete"
      on.click={saved.delete(summary.id)}
    >
      <Icon name={icons.trash_2}/>
    </button>
  </span>
}
