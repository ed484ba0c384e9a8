// The screen for looking up any address.
import ../rules/inquiry { Typed, inquire }
import ./district_map { DistrictMap }
import ./fields { Fields }
import ./place_list { PlaceList }

var typed = Typed { number: "forty", street: "Birch Street", cross: "Mill" }
live current = inquire(@typed, [])

pub view Finder() {
  <div class="desk">
    <section class="panel across" aria-label="What you heard">
      <Fields search={@current} on.type={@typed = value}/>
    </section>
    <div class="leads"><PlaceList search={@current}/></div>
    <DistrictMap search={@current}/>
  </div>
}
