// The depot's list of the businesses that hire from it.
import extra/data_table
import ../../src/businesses
import ../../src/fleets
import ./layout { Shell }
import ./tables
import ./words

view CustomersScreen() at "/customers" in Shell {
  live customers = await Server.fleets.list()
  live columns = [
    tables.column("name", "Customer"),
    tables.short_column("totals.vans", "Vans on hire"),
    tables.short_column("totals.vans_over", "Heading over"),
    tables.short_column("totals.charge", "Projected charges", searchable: false),
  ]
  live table = data_table.table(@customers, customer => customer.business_id, @columns)

  <title>"Customers"</title>
  <header><h1>"Customers"</h1><NewCustomerForm/></header>
  <data_table.DataTable table={@table} label="Customers" empty="Add your first customer above.">
    view cell(customer, field) {
      match field {
        "name" => <a class="row-link" href="/customers/{customer.business_id}">{customer.name}</a>
        "totals.charge" => "{words.pounds(customer.totals.charge)}"
        else => "{@table.cell_text(customer, field)}"
      }
    }
  </data_table.DataTable>
}

view NewCustomerForm() {
  <form
    class="row"
    on.submit={
      _ = await Server.businesses.add(form)
      form.reset()
    }
  >
    <div><input name="name" aria-label="Business name" placeholder="Business name" required/></div>
    <button class="primary">"Add customer"</button>
  </form>
}
