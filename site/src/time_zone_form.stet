// Where a leader chooses the group's time zone.
import editing { Draft }
import widgets/combobox
import widgets/toasts
import ../../src/time_zone

fn option(zone: Str) -> combobox.Option { combobox.Option { value: zone, label: zone } }

pub view TimeZoneForm(current: Text?) {
  var draft = Draft.of(current)
  var words = ""
  live found = Server.time_zone.search(@words)

  <form
    class="row zone-form"
    edits={edit @draft}
    key={1}
    on.submit={
      await Server.time_zone.choose(form)
      toasts.show("The time zone is saved.", kind: :success)
    }
  >
    <div>
      <combobox.SelectField
        value={edit @draft}
        aria-label="Time zone"
        required
        options={@found.map(zones => zones.map(zone => option(zone)))}
        saved={current.map(zone => option(zone))}
        no_options="Try a large city near you."
        on.search={@words = value}
      />
    </div>
    <button>"Save time zone"</button>
  </form>
}
