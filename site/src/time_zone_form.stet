// Where a manager says which time zone the workplace is in.
import editing { Draft }
import locale
import text_search
import widgets/combobox { Option, SelectField }
import widgets/toasts
import ../../src/workplace

pub view TimeZoneForm(saved: Text?) {
  live names = Server.workplace.time_zones()
  live suggested = saved else locale.zone_name() else "UTC"
  var draft = Draft.of(saved).preset((edit zone) => zone.set(@suggested))
  var typed = ""
  live options = @names.map(all => matching(all, @typed))

  <form
    class="card"
    edits={edit @draft}
    key="time-zone"
    on.submit={
      await Server.workplace.set_time_zone(form)
      toasts.show("The time zone is saved.", kind: :success)
    }
  >
    <h2>"Where is your workplace?"</h2>
    <p class="muted">"Everyone types and reads hours in this time zone, wherever they are."</p>
    <div>
      <SelectField
        value={edit @draft}
        aria-label="Time zone"
        required
        options={@options}
        saved={option_for(@suggested)}
        on.search={@typed = value}
      />
    </div>
    <footer><button class.primary={saved is none}>"Save time zone"</button></footer>
  </form>
}

fn option_for(name: Str) -> Option { Option { value: name, label: name.replace("_", " ") } }

fn matching(names: [Text], typed: Str) -> List<Option> {
  var options = names.map(name => option_for(name))
  options.retain(option => text_search.contains(option.label, typed))
  options.truncate(50)
  options
}
