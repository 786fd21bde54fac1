// Every maker.
import ../../src/makers
import ./layout { PageLayout }

view MakersScreen() at "/makers" in PageLayout {
  live everyone = await Server.makers.list()

  <title>"Makers"</title>
  <h1>"Makers"</h1>
  if @everyone.is_empty() { <p class="empty">"No makers have been listed yet."</p> }
  <ul class="list">
    for maker in @everyone { <li>{maker.name}</li> }
  </ul>
}
