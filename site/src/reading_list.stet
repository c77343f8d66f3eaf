// A van's history of readings.
import calls
import locale
import extra/data_table
import widgets/dialog
import ../../src/odometer { ReadingKind }
import ../../src/readings { ListedReading }
import ../../src/returns { FinalReading }
import ../../src/vans { VanDetail }
import ./hire_forms { HandoverDialog }
import ./tables { PagedTable }
import ./words

pub view ReadingList(detail: VanDetail, history: List<ListedReading>) {
  live columns = [
    tables.short_column("date", "Date"),
    tables.short_column("kind", "Kind"),
    tables.column("author", "Entered by"),
    tables.top_column("miles", "Reading"),
  ]
  live table = data_table.table(history, reading => reading.id, @columns)
  var is_correcting = false

  <section>
    <header>
      <h2>"Readings"</h2>
      if detail.may.manage {
        <button class="small" on.click={@is_correcting = true}>"Correct the handover"</button>
      }
      if detail.may.strike_latest { <StrikeButton detail={detail}/> }
      if detail.may.strike_final and detail.final is some(final) {
        <StrikeFinalButton id={detail.summary.id} final={final}/>
      }
    </header>
    <PagedTable table={@table} label="Readings">
      view cell(reading, field) {
        match field {
          "date" => "{locale.date(reading.date)}"
          "kind" if reading.is_struck => <span class="badge danger">"Struck out"</span>
          "kind" => "{label(reading.kind)}"
          "miles" if reading.is_struck => <del>{reading.miles.with_commas()}</del>
          "miles" => "{reading.miles.with_commas()}"
          else => "{@table.cell_text(reading, field)}"
        }
      }
    </PagedTable>
  </section>
  if @is_correcting {
    <HandoverDialog
      van={detail.summary}
      handover={detail.handover}
      on.close={@is_correcting = false}
    />
  }
}

table label(kind: ReadingKind) -> Str {
  :handover  => "Start of hire"
  :routine   => "On the road"
  :hand_back => "Handed back"
  :final     => "Final, confirmed"
}

view StrikeButton(detail: VanDetail) {
  live decision = calls.deciding_on(detail.latest)

  <button
    class="small"
    on.click={
      question = "Strike out {detail.latest.miles.with_commas()}?"
      effect = "It stays in the list, but no longer counts. Only do this if it was a mistake."
      if await dialog.confirm(
        question,
        detail: effect,
        accept: "Strike out",
        is_destructive: true,
      ) {
        await Server.readings.strike_latest(detail.summary.id, @decision.seen)
      }
    }
  >
    "Strike out the latest"
  </button>
}

view StrikeFinalButton(id: Str, final: FinalReading) {
  live decision = calls.deciding_on(final)

  <button
    class="small"
    on.click={
      effect = "The charge of {words.pounds(final.charge)} is withdrawn, and the hire is open "
        + "until the van is checked in again. The reading stays in the list."
      if await dialog.confirm(
        "Strike out {final.miles.with_commas()}?",
        detail: effect,
        accept: "Strike out",
        is_destructive: true,
      ) {
        await Server.returns.strike_final(id, @decision.seen)
      }
    }
  >
    "Strike out the final reading"
  </button>
}
