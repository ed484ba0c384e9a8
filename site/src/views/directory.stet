// The screen that lists every block, for checking the finder or learning the district.
import extra/data_table { DataTable }
import ../rules/listings

pub view Directory() {
  live columns = [
    data_table.column("street", "Street"),
    data_table.column("town", "Town", filter: true),
    data_table.column("first", "From", numeric: true),
    data_table.column("last", "To", numeric: true),
    data_table.column("between", "Between", sortable: false),
    data_table.column("local_names", "Locals say", sortable: false),
  ]
  live blocks =
    data_table.table(listings.all, listing => listing.id(), @columns, default_sort: "street")

  <section class="panel">
    <h2>"Every block in Wendmouth"</h2>
    <p class="muted">
      "The finder only offers doors on these blocks. Odd and even numbers both count."
    </p>
    <DataTable table={@blocks} label="Blocks"/>
  </section>
}
