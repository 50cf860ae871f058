// The list that has a row for every burst, and foretells how the walk ends.
import fields
import extra/data_table
import ./foresight
import ./game
import ./mid_drag
import ./wording

// A row's cells read the rest for themselves, so that the table isn't rebuilt as the clock runs.
data Row { index: Int }
Row is fields.Fields

pub view BurstList() {
  live count = game.walk.mission.forecast.bursts.size
  live rows = List.filled_by(@count, index => Row { index })
  live columns = [
    data_table.column("burst", "Burst", sortable: false, has_data: false),
    data_table.column("shade", "In shade", sortable: false, cell_class: "wrap", has_data: false),
    data_table.column("dose", "Dose", sortable: false, numeric: true, has_data: false),
  ]
  live table = data_table.table(@rows, row => "{row.index}", @columns)

  <section class="storm" aria-label="The whole storm" aria-busy={foresight.finish is none}>
    <data_table.Table table={@table} label="Bursts" cards={false}>
      view cell(row, field) {
        match field {
          "burst" => <Title index={row.index}/>
          "shade" => <Shade index={row.index}/>
          else => <Dose index={row.index}/>
        }
      }
    </data_table.Table>
    <Finish/>
  </section>
}

// Its button covers the whole row.
view Title(index: Int) {
  live listed = game.walk.mission.forecast.bursts.get(index)
  live is_over = foresight.reports.get(index) is some(:over(_))
  live is_next = @listed is some(burst) and burst == foresight.shelter?.burst

  burst = @listed else return

  <mid_drag.Button
    lifts={:any_pointer}
    class="plain row-link when"
    class.next={@is_next}
    aria-pressed={game.picked == burst}
    disabled={@is_over}
    on.act={game.pick(burst)}
  >
    <b>"{index + 1}"</b>
    " {wording.onset(burst)} "
    <span class="muted">"for {wording.length(burst)}"</span>
  </mid_drag.Button>
}

view Shade(index: Int) {
  live report = foresight.reports.get(index)
  live sites = game.walk.sites().filter(site => site.status != :fixed)

  <span class="sites">
    if @report is some(:foretold(prospect, change)) {
      if change is some(cost) {
        <span class="change">
          <b class.gained={not cost.gained.is_empty()}>"+{cost.gained.size}"</b>" "
          <b class.lost={not cost.lost.is_empty()}>"−{cost.lost.size}"</b>
        </span>" "
      }
      for site in @sites key site.name {
        if change?.gained.has(site.hold) == true {
          <ins class="site gained">"+{site.name}"</ins>" "
        } else if change?.lost.has(site.hold) == true {
          <del class="site lost">"−{site.name}"</del>" "
        } else if prospect.safe.has(site.hold) {
          <span class="site">{site.name}</span>" "
        }
      }
    }
  </span>
}

view Dose(index: Int) {
  report = foresight.reports.get(index) else return

  match report {
    :over(dose) => <span class="cost over">{wording.dose(dose)}</span>
    :waiting => <span class="cost waiting">"Waiting…"</span>
    :foretold(prospect, _) => <span class="cost" class.harmful={(prospect.dose else 0) > 0}>
      {prospect.dose.map(dose => wording.dose(dose)) else "—"}
    </span>
  }
}

view Finish() {
  if foresight.finish is some(finish) {
    <p class="finish" class.harmful={finish.ending != :home}>{wording.finish(finish)}</p>
  } else {
    <p class="finish waiting">"Waiting for the forecast…"</p>
  }
}
