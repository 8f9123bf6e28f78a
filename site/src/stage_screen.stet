// A show's main screen.
import ./green_room { GreenRoom }
import ./show_layout { ShowLayout }
import ../../src/shows

view StageScreen(id: Text) at "/shows/{id}" in ShowLayout {
  live show = await Server.shows.playbill(id)

  <GreenRoom show={@show}/>
}
