// Where a worker posts a shift that they can't make.
import router
import time { Date, TimeOfDay }
import ../../src/shifts
import ../../src/workplace
import ./layout { Field, Shell }

view PostScreen() at "/post" in Shell {
  live zone = await Server.workplace.time_zone()
  live today = await Server.workplace.today()

  <title>"Post a shift"</title>
  <div class="stack slim">
    <hgroup>
      <h1>"Post a shift"</h1>
      <p>"Coworkers offer the hours they can take. It stays yours until a manager approves."</p>
    </hgroup>
    <PostForm zone={@zone else "UTC"} today={@today}/>
  </div>
}

view PostForm(zone: Str, today: Date) {
  var starts = ""
  var ends = ""

  <form
    class="card"
    on.submit={
      id = await Server.shifts.post(form)
      router.push("/shifts/{id}")
    }
  >
    <Field label="Job" name="job" placeholder="Front counter" required autofocus/>
    <div class="fields">
      <Field label="Day" name="day" type="date" min="{today}" required/>
      <Field label="Starts" name="starts" type="time" required on.input={@starts = value}/>
      <Field label="Ends" name="ends" type="time" required on.input={@ends = value}/>
    </div>
    <p class="muted" role="status">
      "Times are in {zone.replace("_", " ")}. "
      if is_overnight(@starts, @ends) { <strong>"This shift ends the next day."</strong> }
    </p>
    <div>
      <label>
        "Note for your coworkers (optional)"
        <textarea name="note" placeholder="The delivery comes at noon."></textarea>
      </label>
    </div>
    <div>
      <label>
        "Private reason, for managers only (optional)"
        <input name="reason" autocomplete="off" data-never-store=""/>
      </label>
    </div>
    <footer>
      <button type="button" on.click={router.push("/")}>"Cancel"</button>
      <button class="primary">"Post shift"</button>
    </footer>
  </form>
}

fn is_overnight(starts: Str, ends: Str) -> Bool {
  TimeOfDay.parse(starts) is some(from) and TimeOfDay.parse(ends) is some(until) and until <= from
}
