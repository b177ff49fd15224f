// The crew sheet's table of the anchors that the day's design uses, and where each one is.
import fields
import extra/data_table
import ../../state/studio
import ../../words { meters }
import ../paging { one_page }

data AnchorRow { name: Text, height: Int, x: Int, y: Int }
AnchorRow is fields.Fields

pub view AnchorTable() {
  var query = one_page
  live rows = studio.plan.anchors.keys()
    .filter(id => studio.plan.is_in_use(id, studio.day))
    .map(id => {
      anchor = studio.plan.anchor(id)
      AnchorRow {
        name: studio.plan.anchor_name(id),
        height: anchor.height,
        x: anchor.spot.x,
        y: anchor.spot.y,
      }
    })

  live columns = [
    data_table.column("name", "Anchor"),
    data_table.column("height", "Height"),
    data_table.column("x", "From west"),
    data_table.column("y", "From north"),
  ]
  live table = data_table.table(@rows, row => row.name, @columns, @query, on.query: @query = value)

  <data_table.Table
    table={@table}
    label="Anchors"
    class="anchors"
    cards={false}
    empty="No anchors are in use."
  >
    view cell(row, field) {
      match field {
        "height" => "{meters(row.height)}"
        "x" => "{meters(row.x)}"
        "y" => "{meters(row.y)}"
        else => <b>{row.name}</b>
      }
    }
  </data_table.Table>
}
