import icons { Icon }
import widgets/dialog
import widgets/tabs
import ./rules/scoring
import ./views/directory { Directory }
import ./views/finder { Finder }
import ./views/practice { Practice }
import ./views/practice_state

// No crew is sent to an address or a corner that may be in another town, unless the trainee has
// said to go on.
claim before practice_state.send_crew(spot, inquiry) {
  inquiry.namesakes_in_play(spot).is_empty() or dialog.confirm returned true
}

claim never uses scoring.judge except [practice_state.send_crew]

table Screen | label: Str {
  finder     | "Finder"
  practice   | "Practice calls"
  directory  | "Directory"
}

var screen = Screen.finder

view Page() {
  <header>
    <span class="logo"><Icon name={icons.ear}/></span>
    <hgroup>
      <h1>"Half-Heard Street Finder"</h1>
      <p>"Dispatcher training for the made-up district of Wendmouth"</p>
    </hgroup>
    <tabs.Tabs
      id="screens"
      aria-label="Screens"
      items={Screen.all}
      selected={@screen}
      on.select={@screen = value}
    >
      view label(choice) { {choice.label} }
    </tabs.Tabs>
  </header>
  <main>
    <tabs.Panel id="screens">
      match @screen {
        :finder => <Finder/>
        :practice => <Practice/>
        :directory => <Directory/>
      }
    </tabs.Panel>
  </main>
  <dialog.ConfirmDialog/>
}
