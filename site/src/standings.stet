// The standings, with a scale that shows each average place against the twins' gap.
import fields
import extra/data_table
import ../../share/plan { Sheet }
import ../../src/judging { Mark }
import ../../src/results { Count, Standing }
import ./result_wording { standings_caption }
import ./wording { about, average, id_prefix, isolated, ordinal, signed, table_name }

data Row {
  place: Int,
  label: Text,
  overshoot: Int,
  width: Int,
  spacing: Int,
  total: Int,
  mark: Mark,
}

Row is fields.Fields

fn Row.new(standing: Standing) -> Row {
  Row {
    place: standing.place,
    label: standing.label,
    overshoot: standing.settings.overshoot,
    width: standing.settings.width,
    spacing: standing.settings.spacing,
    total: standing.place_total,
    mark: standing.mark,
  }
}

pub view Standings(sheet: Sheet, count: Count) {
  live columns = [
    data_table.column("label", "Version"),
    data_table.column("place", "Place"),
    data_table.column("overshoot", "Overshoot", numeric: true),
    data_table.column("width", "Width", numeric: true),
    data_table.column("spacing", "Spacing", numeric: true),
    data_table.column("total", "Average place"),
  ]
  live rows = count.standings.map(standing => Row(standing))
  live table = data_table.table(@rows, row => row.label, @columns, default_sort: "place")

  <figure class="plate" id="{id_prefix(sheet)}standings">
    <data_table.Table table={@table} label={about(sheet, "Standings")} class="standings">
      view cell(row, field) {
        match field {
          "label" => {
            <div class="version">
              <b>{isolated(row.label)}</b>
              match row.mark {
                :unmarked => {}
                :too_close => { " " <span class="badge primary">"Too close to see"</span> }
                :could_be_luck => { " " <span class="badge warning">"Could be luck"</span> }
              }
            </div>
          }
          "place" => "{ordinal(row.place)}"
          "overshoot" => "{row.overshoot}"
          "width" => "{row.width}%"
          "spacing" => "{signed(row.spacing)}"
          else => <Scale count={count} total={row.total}/>
        }
      }
    </data_table.Table>
    <figcaption>
      <span class="figure-number">{table_name(sheet)}</span>
      <small class="muted">{standings_caption(count)}</small>
    </figcaption>
  </figure>
}

// The scale runs from first place to last.
view Scale(count: Count, total: Int) {
  live best = count.standings[0].place_total
  live band_start = percent_along(count, @best)
  live band_end = percent_along(count, @best + count.gap_total)

  <div class="average">
    <div class="scale" aria-hidden="true">
      <div class="band" style.left="{@band_start}%" style.width="{@band_end - @band_start}%"></div>
      for _place in 0..count.standings.size { <div class="tick"></div> }
      <div class="mark" style.left="{percent_along(count, total)}%"></div>
    </div>
    {average(total, count.voters)}
  </div>
}

fn percent_along(count: Count, total: Int) -> F64 {
  span = count.voters * (count.standings.size - 1)
  F64(100 * min(total - count.voters, span)) / F64(span)
}
