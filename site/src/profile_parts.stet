// How a profile is shown to other people.
import icons { Icon }
import ../../share/profile { Profile, Seeking }

table wish(seeking: Seeking) -> Str {
  :playdates => "Playdates"
  :company   => "Adult company"
  :both      => "Playdates and adult company"
}

pub view ProfileFacts(profile: Profile) {
  <ul class="facts">
    if not profile.area.is_blank() { <li><Icon name={icons.map_pin}/>{profile.area}</li> }
    if not profile.children.is_blank() {
      <li><Icon name={icons.baby}/>"Children's ages: {profile.children}"</li>
    }
    <li><Icon name={icons.search}/>{wish(profile.seeking)}</li>
  </ul>
  if not profile.about.is_blank() { <p>{profile.about}</p> }
}
