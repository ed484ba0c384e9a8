import icons { Icon }
import ./views/finder { Finder }

view Page() {
  <header>
    <span class="logo"><Icon name={icons.ear}/></span>
    <hgroup>
      <h1>"Half-Heard Street Finder"</h1>
      <p>"Dispatcher training for the made-up district of Wendmouth"</p>
    </hgroup>
  </header>
  <main><Finder/></main>
}
