// A driver's own lines of the issued statements.
import ../../src/statements
import ./bill_table { BillTable }
import ./layout { Shell }

view ChargesScreen() at "/charges" in Shell {
  live lines = await Server.statements.mine()

  <title>"My charges"</title>
  <header>
    <hgroup>
      <h1>"My charges"</h1>
      <p>"What each statement has charged or refunded for your private miles."</p>
    </hgroup>
  </header>
  <BillTable
    lines={@lines}
    label="My charges"
    empty="You haven't been charged for any miles."
    without="driver"
  />
}
