// What happened at each stop of a tour that has ended.
import fields
import extra/data_table
import ./game
import ./names
import ./rules/notebook { Notebook }
import ./rules/tour { Tour }

// The counts are none for a stop that wasn't reached.
data Entry { planet: Text, moons: Size?, scans: Size?, misses: Size? }
pub Entry is fields.Fields

fn entries(tour: Tour) -> List<Entry> {
  notebooks = tour.stops_won.map(stop => stop.survey.notes) + [game.survey.notes]
  game.id.skies().map(sky => {
    notes: read Notebook? = notebooks.get(sky.stop())
    Entry {
      planet: names.planet(sky),
      moons: notes?.moons.size,
      scans: notes?.scans.size,
      misses: notes?.misses.size,
    }
  })
}

pub view TourLog(tour: Tour) {
  live columns = [
    data_table.column("planet", "Stop", sortable: false),
    data_table.column("moons", "Moons", sortable: false),
    data_table.column("scans", "Scans", sortable: false),
    data_table.column("misses", "Misses", sortable: false),
  ]
  live log = data_table.table(entries(tour), entry => entry.planet, @columns)

  <data_table.Table id="log" table={@log} label="Log of the tour" cards={false}>
    view row(index, row) {
      if row.record.scans is none {
        <tr class="unreached"><td>{row.record.planet}</td><td colspan="3">"Not reached"</td></tr>
      } else {
        <data_table.TableRow table={@log} index={index} row={row}/>
      }
    }
  </data_table.Table>
}
