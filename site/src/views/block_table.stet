// A row for each block, which can be sorted by any of its figures.
import fields
import icons { Icon }
import extra/data_table
import ../player
import ../rules/buds { Condition }
import ../rules/clock { duration_text }
import ../rules/equipment { Activity }
import ../rules/estate { Block }
import ../rules/track { Track }
import ../rules/units { degrees_text, difference_text }
import ../selection
import ./strip { Strip }
import ./wording

data BlockRow {
  block: Block,
  limit: Int,
  condition: Condition,
  buds: Int?,
  margin: Int?,
  buds_order: Int,
  margin_order: Int,
  inversion: Int?,
  is_fan_starved: Bool,
  activity: Activity,
  danger: Int,
  unknown: Int,
  saved: Int,
}

BlockRow is fields.Fields

// The table would put a blank last, after the safest block. So a silent one sorts as the coldest.
fn silent_first(figure: Int?) -> Int { figure else Int.min_value() }

fn row_for(track: Track) -> BlockRow {
  (sample, stage) = (track.current(), track.block.stage)
  buds: Int? = sample.reading?.buds
  margin = sample.reading.map(reading => stage.margin(reading.buds))
  BlockRow {
    block: track.block,
    limit: stage.limit,
    condition: sample.condition,
    buds,
    margin,
    buds_order: silent_first(buds),
    margin_order: silent_first(margin),
    inversion: sample.reading.map(reading => reading.inversion()),
    is_fan_starved: track.block.equipment == :fan
      and sample.reading is some(reading)
      and reading.has_weak_inversion(),
    activity: sample.activity,
    danger: track.minutes(:danger),
    unknown: track.minutes(:unknown),
    saved: track.saved_minutes(),
  }
}

const columns = [
  data_table.column("block", "Block"),
  data_table.column("limit", "Limit"),
  data_table.column("buds_order", "Buds"),
  data_table.column("margin_order", "Margin"),
  data_table.column("inversion", "Inversion"),
  data_table.column("activity", "Equipment"),
  data_table.column("night", "The night so far", cell_class: "night", has_data: false),
  data_table.column("danger", "Danger", cell_class: "time"),
  data_table.column("unknown", "Silent", cell_class: "time"),
  data_table.column("saved", "Saved", cell_class: "time"),
]

table hint(field: Str) -> Str? {
  "limit"        => "Damage begins at this temperature, for buds at this stage"
  "buds_order"   => "The temperature among the buds, in °C"
  "margin_order" => "How far the buds are above or below their own limit"
  "inversion"    => "How much warmer it is at fan height. Under 1.5°, a fan can do little"
  "danger"       => "Time at or below the limit"
  "unknown"      => "Time with no reading, which never counts as safe"
  "saved"        => "Time that equipment kept the buds above their limit while the open air wasn't"
  else           => none
}

pub view BlockTable() {
  live rows = player.snapshot.tracks.map(row_for)
  live table = data_table.table(@rows, row => row.block.name, columns, default_sort: "block")

  <section class="panel blocks">
    <data_table.Table table={@table} label="Blocks" cards={false}>
      view header(index, column) {
        <data_table.Header
          table={@table}
          index={index}
          column={column}
          data-tip={hint(column.field)}
        />
      }
      view row(index, row) {
        block = row.record.block
        <data_table.TableRow
          table={@table}
          index={index}
          row={row}
          cell={Cell}
          data-block={block.name}
          class="is-{row.record.condition.name}"
          class.chosen={selection.block == block}
        />
      }
    </data_table.Table>
  </section>
}

view Cell(row: BlockRow, field: Text) {
  match field {
    "block" => {
      <button class="plain name row-link" on.click={selection.select_block(row.block)}>
        <b>{row.block.code}</b> " {row.block.title} " <small>{row.block.variety}</small>
      </button>
    }
    "limit" => {
      <small>"{row.block.stage.label} "</small> {degrees_text(row.limit)}
    }
    "buds_order" => <strong>{row.buds.map(degrees_text) else "?"}</strong>
    "margin_order" => <span class="margin">{row.margin.map(difference_text) else "Silent"}</span>
    "inversion" => <Inversion strength={row.inversion} is_weak={row.is_fan_starved}/>
    "activity" => <Machine block={row.block} activity={row.activity}/>
    "danger" => <Time minutes={row.danger} tone={:danger}/>
    "unknown" => <Time minutes={row.unknown} tone={:unknown}/>
    "saved" => <Time minutes={row.saved} tone={:safe}/>
    else => <Strip track={player.snapshot.track(row.block)}/>
  }
}

view Inversion(strength: Int?, is_weak: Bool) {
  <span class="inversion" class.weak={is_weak}>
    {strength.map(difference_text) else "?"}
    <span class="bar"><i style.width="{((strength else 0) * 100 / 60).clamp(0, 100)}%"></i></span>
  </span>
}

view Machine(block: Block, activity: Activity) {
  <span class="machine machine-{activity.name}">
    match block.equipment {
      :fan => <Icon name={icons.fan}/>
      :sprinklers => <Icon name={icons.droplets}/>
      :nothing => <Icon name={icons.minus}/>
    }
    {wording.activity_text(block.equipment, activity)}
  </span>
}

view Time(minutes: Int, tone: Condition) {
  if minutes == 0 {
    <small>"–"</small>
  } else {
    <span class="toned is-{tone.name}">{duration_text(minutes)}</span>
  }
}
