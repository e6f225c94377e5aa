import icons { Icon }
import ./aircraft { model_name, passenger_limit }
import ./ui/headline { Headline, Notices }
import ./ui/details { Details }
import ./ui/seat_map { SeatMap }
import ./ui/wish_panel { WishPanel }

view Page() {
  <div class="app">
    <header class="top dark">
      <h1><Icon name={icons.plane}/>"Cabin Refit"</h1>
      <p class="muted wide-only">"{model_name} · up to {passenger_limit} passengers"</p>
    </header>
    <div class="wishes"><WishPanel/></div>
    <main>
      <Headline/>
      <SeatMap/>
      <Notices/>
      <Details/>
    </main>
  </div>
}
