// A trip's own address, which leads to its sheet. Only the server knows which that is, since it
// depends on the trips around it.
import router
import ../../src/sheets
import ./layout { Shell }

view TripLink(id: Text) at "/trips/{id}" in Shell {
  live place = await Server.sheets.find_trip(id)

  task go_to_sheet { router.replace("/cars/{@place.car_id}/{@place.month}") }

  <title>"Opening the sheet"</title>
}
