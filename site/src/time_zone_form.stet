// Where a leader chooses the group's time zone.
import widgets/combobox
import widgets/toasts
import ../../src/time_zone

fn option(zone: Str) -> combobox.Option { combobox.Option { value: zone, label: zone } }

pub view TimeZoneForm(current: Str) {
  var words = ""
  live found = Server.time_zone.search(@words)

  <form
    class="row"
    on.submit={
      await Server.time_zone.choose(form)
      toasts.show("The time zone is saved.", kind: :success)
    }
  >
    <div>
      <combobox.SearchableSelect
        name="zone"
        aria-label="Time zone"
        required
        options={@found.map(zones => zones.map(zone => option(zone)))}
        initial={option(current)}
        no_options="Try a large city near you."
        on.search={@words = value}
      />
    </div>
    <button>"Save time zone"</button>
  </form>
}
