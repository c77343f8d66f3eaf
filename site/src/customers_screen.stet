// The depot's list of the businesses that hire from it.
import extra/data_table
import ../../src/businesses
import ./layout { Shell }

view CustomersScreen() at "/customers" in Shell {
  live customers = await Server.businesses.list()
  live columns = [data_table.column("name", "Customer")]
  live table = data_table.table(@customers, customer => customer.id, @columns)

  <title>"Customers"</title>
  <header><h1>"Customers"</h1><NewCustomerForm/></header>
  <data_table.DataTable table={@table} label="Customers" empty="Add your first customer above.">
    view cell(customer, _field) {
      <a class="row-link" href="/customers/{customer.id}">{customer.name}</a>
    }
  </data_table.DataTable>
}

view NewCustomerForm() {
  <form
    class="row"
    on.submit={
      _ = await Server.businesses.add(form)
      form.reset()
    }
  >
    <div><input name="name" aria-label="Business name" placeholder="Business name" required/></div>
    <button class="primary">"Add customer"</button>
  </form>
}
